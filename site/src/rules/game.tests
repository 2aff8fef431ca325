import codec
import json
import sha256
import ./helpers { play_week }
import ./island { District }
import ./referee { Election }

fn lay(edit game: Game, place_in_hand: Int, district: District = :smug) -> Bool {
  game.lay(Move { card: game.briefing().hand[place_in_hand], district })
}

test "a card can be laid once, and a week has room for three" {
  var game = Game(1, :crake)
  expect lay(edit game, 0) and not lay(edit game, 0, :gull)
  expect lay(edit game, 1) and not game.end_week()
  expect lay(edit game, 2) and not lay(edit game, 3)
  expect game.take_back(2)
  expect lay(edit game, 3)
  expect game.plan.map(move => Int(move.card.number)) == [0, 4, 6]
  expect game.end_week() and not game.end_week()
  expect game.briefing().week() == 2
}

test "a card that was played last week can't be laid or taken back" {
  var game = Game(1, :crake)
  card = game.briefing().hand[0]
  play_week(edit game, [:smug, :smug, :smug])
  expect not game.take_back(card.number)
  expect not game.lay(Move { card, district: :gull })
  expect game.briefing().moves.size == 3
}

fn favors_laid(game: Game) -> List<CardFavor?> { game.plan.map(move => move.favor) }

test "a favor goes on a card that's laid out, and can be moved, taken off or freed" {
  var game = Game(1, :crake)
  expect not game.put_favor(:band, 0) and not game.take_off_favor()
  expect not game.lay(Move { card: game.briefing().hand[0], district: :smug, favor: :band })
  expect lay(edit game, 0) and lay(edit game, 1) and game.put_favor(:band, 0)
  expect not game.put_favor(:hush_up, 0) and not game.put_favor(:hush_up, 2)
  expect game.put_favor(:band, 2) and favors_laid(game) == [none, :band]
  expect game.take_off_favor() and game.put_favor(:hush_up, 0)
  expect favors_laid(game) == [:hush_up, none]
  expect game.take_back(0) and lay(edit game, 0) and favors_laid(game) == [none, none]
  expect game.put_favor(:band, 0)
}

test "a favor is spent when its week ends" {
  var game = Game(1, :crake)
  expect lay(edit game, 0) and lay(edit game, 1) and lay(edit game, 2)
  expect game.put_favor(:band, 2) and game.end_week() and lay(edit game, 0)
  expect game.briefing().obstacle(:band, game.plan) is some(:spent(1))
  expect not game.put_favor(:band, 6) and not game.take_off_favor()
  expect not game.put_favor(:hush_up, 0) and game.put_favor(:hush_up, 6)
}

test "the private poll needs a week to itself, after the first, and is taken once" {
  var game = Game(1, :crake)
  expect not game.take_private_poll()
  play_week(edit game, [:smug, :smug, :smug])
  expect lay(edit game, 0) and game.put_favor(:band, 6) and not game.take_private_poll()
  expect game.take_off_favor() and game.take_private_poll() and not game.take_private_poll()
  expect not game.take_off_favor()
    and not game.put_favor(:band, 6)
    and not game.put_favor(:hush_up, 6)
  seen = game.briefing().private_poll
  expect game.take_back(6)
  play_week(edit game, [:smug, :smug, :smug])
  expect not game.take_private_poll() and game.briefing().private_poll == seen
  expect lay(edit game, 0) and game.put_favor(:band, 12)
}

test "it's too late for a private poll once the last week has been played" {
  var game = played_at_random(1, :crake, 0, uses_favors: false)
  expect not game.take_private_poll()
}

test "starting the week over frees its cards and their favor, but not one from an earlier week" {
  var game = Game(1, :vane)
  expect lay(edit game, 0) and lay(edit game, 1) and lay(edit game, 2)
  expect game.put_favor(:hush_up, 0) and game.end_week()
  at_first = copy game
  expect lay(edit game, 0) and lay(edit game, 1) and game.put_favor(:band, 6)
  expect game.start_week_over() and game == at_first
  expect game.start_week_over() and game == at_first
  expect lay(edit game, 0) and not game.put_favor(:hush_up, 6) and game.put_favor(:band, 6)
}

test "starting the week over doesn't give back the private poll, or make room for another favor" {
  var game = Game(1, :crake)
  play_week(edit game, [:smug, :smug, :smug])
  expect lay(edit game, 0) and game.take_private_poll()
  seen = game.briefing().private_poll
  expect game.start_week_over() and game.plan.is_empty() and game.briefing().private_poll == seen
  expect lay(edit game, 0) and not game.put_favor(:band, 6) and not game.take_private_poll()
}

test "a game with plans that were tried and cleared ends as one without them" (
  deal: Deal,
  mayor: Mayor,
  trials: [([District; 3], CardFavor); 5],
) {
  var plain = Game(deal, mayor), tried = Game(deal, mayor)
  for (districts, favor) in trials {
    for i, district in districts { expect lay(edit tried, 4 - i, district: district) }
    expect tried.put_favor(favor, tried.plan[0].card.number) and tried.start_week_over()
    play_week(edit plain, [:grumble, :crumpet, :gull])
    play_week(edit tried, [:grumble, :crumpet, :gull])
  }

  expect not tried.start_week_over() and tried == plain
}

test "where you go this week can't change where the mayor goes" (
  deal: Deal,
  mayor: Mayor,
  a: [District; 3],
  b: [District; 3],
) {
  var one = Game(deal, mayor)
  play_week(edit one, [:grumble, :crumpet, :gull])
  var other = copy one
  play_week(edit one, a)
  play_week(edit other, b)
  expect one.campaign.briefing(:rival).moves == other.campaign.briefing(:rival).moves
}

test "the mayor doesn't learn of your private poll, or of a band that no poll shows" (
  deal: Deal,
  mayor: Mayor,
) {
  var plain = Game(deal, mayor), favored = Game(deal, mayor)
  play_week(edit plain, [:smug, :smug, :smug])
  for place in 0..3 { expect lay(edit favored, place) }
  expect favored.put_favor(:band, 0) and favored.end_week() and favored.take_private_poll()
  for _ in 2..=5 {
    play_week(edit plain, [:grumble, :crumpet, :gull])
    play_week(edit favored, [:grumble, :crumpet, :gull])
    expect plain.campaign.briefing(:rival) == favored.campaign.briefing(:rival)
  }
}

test "boxes open one at a time from the smallest, and only on election night" {
  var game = Game(1, :crake)
  for _ in 0..5 {
    expect not game.open_box() and not game.finish() and game.boxes_opened == 0
    play_week(edit game, [:grumble, :crumpet, :gull])
  }

  expect game.stage() == :election_night and game.opened().is_empty()
  expect not lay(edit game, 0)
  expect game.open_box() and game.open_box()
  expect game.opened().map(contest => contest.district) == [:nubbin, :soggy]
  expect game.finish() and not game.finish()
  expect game.stage() == :morning_after and game.opened().size == 7
}

// Tries a favor, whether or not it's allowed.
fn try_a_favor(edit game: Game, card_number: Int, edit rng: random.Rng) {
  _ = match rng.below(4) {
    0 => game.put_favor(:band, card_number)
    1 => game.put_favor(:hush_up, card_number)
    2 => game.take_private_poll()
    else => game.take_off_favor()
  }
}

// Plays any three cards anywhere each week, and saves and reloads the game after every move.
fn played_at_random(deal: Deal, mayor: Mayor, seed: Int, uses_favors: Bool = true) -> Game {
  var rng = random.new(seed), game = Game(deal, mayor)
  while game.stage() == :campaigning {
    card = game.briefing().hand[rng.below(5)]
    if uses_favors and rng.below(4) == 0 {
      try_a_favor(edit game, card.number, edit rng)
    } else if game.plan.size == 3 {
      if not game.end_week() { panic("the week was refused") }
    } else if not game.take_back(card.number) {
      move = Move { card, district: District.all[rng.below(7)] }
      if not game.lay(move) { panic("the card was refused") }
    }

    reloaded = json.try_decode<Game>(json.encode(game)) else panic("the save was refused")
    if reloaded != game { panic("the save came back changed") }
  }

  game
}

fn election_of(game: Game) -> Election {
  Election {
    loved: District.all.map(district => game.briefing().soft_spots.of(district)),
    moves: Both { you: game.briefing().moves, rival: game.campaign.briefing(:rival).moves },
  }
}

test "a whole game agrees with a plain referee" (deal: Deal, mayor: Mayor, seed: Int) {
  var game = played_at_random(deal, mayor, seed)
  election = election_of(game)
  var won = Both { you: 0, rival: 0 }
  for district in District.all {
    expect game.open_box()
    contest = game.opened().last() else panic("a box is open")
    expect contest.district == district and contest.winner() == election.winner_in(district)
    for side in Side.all {
      expect contest.plays.of(side).map(play => (Int(play.card.number), play.week, Int(play.force)))
        == election.visits(side, district).map(visit => (visit.number, visit.week, visit.force))
      expect contest.wasted(side).map(play => Int(play.card.number))
        == election.wasted(side, district)
    }

    if contest.winner() == :you { won.you += district.seats } else { won.rival += district.seats }
    expect game.winner() == Side.all.first_where(side => won.of(side) >= 18)
  }

  loser: Side = if election.seats(:you) < 18 { :you } else { :rival }
  expect game.near_miss()?.position == election.last_chance(loser)
}

test "every poll agrees with the referee, and only the private one sees a hushed card" (
  deal: Deal,
  mayor: Mayor,
  seed: Int,
) {
  game = played_at_random(deal, mayor, seed)
  expect poll_errors(game).all(error => error is none or error is some(-5..=5))
  poll = game.briefing().private_poll else return
  for district in District.all {
    visits = election_of(game).visits(:rival, district)
    expect poll.total(district) == visits.filter(it => it.week < poll.week).sum(it => it.force)
  }
}

// How far each poll was out, or none where a figure of 0 may hide that.
fn poll_errors(game: Game) -> List<Int?> {
  election = election_of(game)
  var errors = List<Int?>()
  for i, poll in game.briefing().polls {
    for side in Side.all {
      for district in District.all {
        truth = election.visits(side, district)
          .filter(it => it.week <= i + 1 and not it.is_hushed)
          .sum(it => it.force)
        figure = poll.figure(side, district)
        errors.push(if figure == 0 { none } else { figure - truth })
      }
    }
  }

  errors
}

test "the polls' errors come from the deal alone, so they can't tip anyone off" (
  deal: Deal,
  mayors: [Mayor; 2],
  seed: u32,
) {
  one = poll_errors(played_at_random(deal, mayors[0], seed))
  other = poll_errors(played_at_random(deal, mayors[1], Int(seed) + 1))
  for i, error in one {
    expect error is none or other[i] is none or error == other[i]
  }
}

test "a poll's errors are fresh each week, or its changes would be exact" {
  errors = poll_errors(played_at_random(each(1..=5), :crake, 0))
  for week in 1..5 {
    pairs = List.filled_by(14, i => (errors[14 * (week - 1) + i], errors[14 * week + i]))
    expect pairs.any(((before, now)) => before is not none and now is not none and before != now)
  }
}

// The digest was taken before there were favors. It covers every card, move and poll.
test "games against Plumb with no favors go as they always have" {
  saves =
    List.filled_by(40, i => json.encode(played_at_random(4242 + i, :plumb, i, uses_favors: false)))
  expect codec.hex(sha256.sha256(saves.join("")))
    == "0911533da92d4a3114b0e0bfb1e91b4db45881399383a287cd8b21ddf1746953"
}
