import ./helpers { play_week }
import ./island { District }

fn lay(edit game: Game, place_in_hand: Int, district: District = :smug) -> Bool {
  game.lay(Move { card: game.briefing().hand[place_in_hand], district })
}

test "a card can be laid once, and a week has room for three" {
  var game = Game(1, :crake)
  expect lay(edit game, 0) and not lay(edit game, 0, :gull)
  expect lay(edit game, 1) and not game.end_week()
  expect lay(edit game, 2) and not lay(edit game, 3)
  expect game.take_back(2)
  expect lay(edit game, 3)
  expect game.plan.map(move => Int(move.card.number)) == [0, 4, 6]
  expect game.end_week() and not game.end_week()
  expect game.briefing().week() == 2
}

test "a card that was played last week can't be laid or taken back" {
  var game = Game(1, :crake)
  card = game.briefing().hand[0]
  play_week(edit game, [:smug, :smug, :smug])
  expect not game.take_back(card.number)
  expect not game.lay(Move { card, district: :gull })
  expect game.briefing().moves.size == 3
}

test "where you go this week can't change where the mayor goes" (
  deal: Deal,
  mayor: Mayor,
  a: [District; 3],
  b: [District; 3],
) {
  var one = Game(deal, mayor)
  play_week(edit one, [:grumble, :crumpet, :gull])
  var other = copy one
  play_week(edit one, a)
  play_week(edit other, b)
  expect one.campaign.briefing(:rival).moves == other.campaign.briefing(:rival).moves
}

test "boxes open one at a time from the smallest, and only on election night" {
  var game = Game(1, :crake)
  for _ in 0..5 {
    expect not game.open_box() and not game.finish() and game.boxes_opened == 0
    play_week(edit game, [:grumble, :crumpet, :gull])
  }

  expect game.stage() == :election_night and game.opened().is_empty()
  expect not lay(edit game, 0)
  expect game.open_box() and game.open_box()
  expect game.opened().map(contest => contest.district) == [:nubbin, :soggy]
  expect game.finish() and not game.finish()
  expect game.stage() == :morning_after and game.opened().size == 7
}
