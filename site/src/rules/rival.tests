import ./campaign { Campaign }
import ./contest
import ./deck { Stunt }
import ./force { Play, freshness }
import ./helpers { all_love }
import ./sides { Both }

// Ways for a challenger to play.
type Style = aimless | big_three | like(Mayor)

fn Style.plan(self, briefing: Briefing, edit rng: random.Rng) -> List<Move> {
  match self {
    :aimless =>
      rng.sample(briefing.hand, 3).map(card => Move { card, district: District.all[rng.below(7)] })
    :big_three => spread_over([:smug, :wallow, :crumpet, :grumble], briefing)
    :like(mayor) => mayor.plan(mirrored(briefing), edit rng)
  }
}

// Sends the best card to the weakest of the targets, and pays no attention to the polls.
fn spread_over(targets: [District], briefing: Briefing) -> List<Move> {
  var plan = List<Move>()
  for _ in 0..3 {
    earlier = briefing.moves + plan
    plays = score(earlier, briefing.soft_spots)
    district = targets.min_by(it => support(plays, it)) else panic("there are targets")
    options = briefing.hand
      .filter(card => plan.all(move => move.card != card))
      .map(card => Move { card, district })
    plan.push(
      options.max_by(move => force(move, earlier, briefing.soft_spots)) else panic("no cards")
    )
  }

  plan
}

// Swaps the sides in the polls, so that a mayor can play as the challenger.
fn mirrored(briefing: Briefing) -> Briefing {
  polls = briefing.polls.map(poll => Poll(Both {
    you: District.all.map(district => poll.figure(:rival, district)),
    rival: District.all.map(district => poll.figure(:you, district)),
  }))

  Briefing { ..briefing, polls }
}

fn played_out(mayor: Mayor, style: Style, seed: Int) -> Campaign {
  var rng = random.new(seed)
  var campaign = Campaign(edit rng)
  for _ in 0..5 {
    yours = style.plan(campaign.briefing(:you), edit rng)
    theirs = mayor.plan(campaign.briefing(:rival), edit rng)
    if not campaign.play_week(Both { you: yours, rival: theirs }, edit rng) {
      panic("a plan was refused")
    }
  }

  campaign
}

fn mayor_wins(mayor: Mayor, style: Style, seed: Int) -> Bool {
  campaign = played_out(mayor, style, seed)
  contest.seats(campaign.count() else panic("the campaign is over"), :rival) >= 18
}

fn wins_in(games: Int, mayor: Mayor, style: Style) -> Int {
  var wins = 0
  for seed in 0..games {
    if mayor_wins(mayor, style, seed) { wins += 1 }
  }

  wins
}

test "every mayor's plan is accepted in every week" (mayor: Mayor, style: Style, seed: Int) {
  expect mayor_wins(mayor, style, seed) returns _
}

test "every mayor usually beats a challenger who ignores the polls" {
  for mayor in Mayor.all {
    expect wins_in(100, mayor, :aimless) >= 90
    expect wins_in(100, mayor, :big_three) >= 80
  }
}

test "the mayors get harder, and each can be beaten" {
  wins = Mayor.all.map(mayor => wins_in(200, mayor, :like(:vane)))
  expect wins[0] + 20 < wins[1] and wins[1] + 20 < wins[2] and wins[2] < 140
}

// The cards that the mayor put a favor on, in a hundred campaigns.
fn favored(mayor: Mayor, favor: Favor) -> List<Play> {
  briefings = List.filled_by(100, seed => played_out(mayor, :like(:crake), seed).briefing(:rival))
  briefings.flat_map(it => score(it.moves, it.soft_spots)).filter(play => play.favor == favor)
}

test "Crake has the band, Vane the hush-up too, and neither lets one go to waste" {
  expect Mayor.all.map(mayor => favored(mayor, :band).size) == [0, 100, 100]
  expect Mayor.all.map(mayor => favored(mayor, :hush_up).size) == [0, 0, 100]
}

test "Vane hushes a strong card while there's still a poll to fool, but not always in one week" {
  hushed = favored(:vane, :hush_up)
  expect hushed.all(play => play.week < 5) and Set.of(hushed.map(play => play.week)).size >= 3
  expect hushed.sum(play => play.force) >= 12 * hushed.size
}

test "a mayor's band always goes on a card that would have been stale" (
  mayor: Mayor,
  style: Style,
  seed: Int,
) {
  moves = played_out(mayor, style, seed).briefing(:rival).moves
  for i, move in moves {
    expect move.favor is not some(:band) or freshness(move, moves[..i]) < 4
  }
}

fn cards(stunts: [Stunt]) -> List<Card> {
  List.filled_by(stunts.size, i => Card { number: 2 * i + 1, stunt: stunts[i] })
}

// It's the last week. The mayor is far ahead in each of the `safe` districts and nothing elsewhere,
// and the polls give the challenger these figures.
fn last_week(safe: [District], figures: List<Int>) -> Briefing {
  won = cards([:handshake, :handshake, :pie, :pie, :baby, :baby])
  Briefing {
    soft_spots: all_love(:pie),
    hand: cards([:handshake, :handshake, :pie, :handshake, :handshake]),
    moves: safe.flat_map(district => won.map(card => Move { card, district })),
    polls: List.filled(4, Poll(Both { you: figures, rival: List.filled(7, 0) })),
  }
}

fn first_stop(mayor: Mayor, briefing: Briefing, seed: Int) -> District {
  var rng = random.new(seed)
  mayor.plan(briefing, edit rng)[0].district
}

test "the mayor goes to the district that would swing the majority, large or small" (seed: Int) {
  // The mayor is sure of 17 seats and the challenger of 16, so the Nubbin's 2 decide it.
  expect first_stop(:vane, last_week([:soggy, :wallow, :grumble], [6, 0, 60, 60, 0, 60, 0]), seed)
    == :nubbin

  // The mayor is sure of 13. Gull's End is as close as Mount Smug, but is a seat too small.
  expect first_stop(:vane, last_week([:wallow, :crumpet], [60, 60, 6, 6, 0, 0, 60]), seed) == :smug
}

test "even the most whimsical mayor favors the swing district" {
  briefing = last_week([:soggy, :wallow, :grumble], [6, 0, 60, 60, 0, 60, 0])
  stops = List.filled_by(100, seed => first_stop(:plumb, briefing, seed))
  expect stops.count(district => district == :nubbin) >= 85
}

// A last week for each way that six districts could be settled and leave the seventh to decide.
fn cliffhangers(decider: District) -> List<Briefing> {
  var briefings = List<Briefing>()
  for split in 0..128 {
    safe = District.all.filter(district => (split >> Int(district)) & 1 == 1)
    seats = safe.sum(district => district.seats)
    if safe.has(decider) or seats >= 18 or seats + decider.seats < 18 { continue }
    figures = District.all.map(it => if it == decider or safe.has(it) { 0 } else { 60 })
    briefings.push(last_week(safe, figures))
  }

  briefings
}

test "every mayor favors the deciding district, whichever it is and however the rest have gone" {
  decider = each(District.all)
  briefings = cliffhangers(decider)
  for mayor in Mayor.all {
    stops = List.filled_by(10 * briefings.size, i => first_stop(mayor, briefings[i / 10], i))
    expect stops.size >= 10
    expect stops.count(stop => stop == decider) * 100 >= stops.size * 90
  }
}

test "a mayor's favor goes to the district that would swing the majority" (seed: Int) {
  // The Nubbin decides it. The mayor has 18 there, from two pies, and the challenger polls 24.
  var briefing = last_week([:soggy, :wallow, :grumble], [24, 0, 60, 60, 0, 60, 0])
  briefing.moves += cards([:pie, :pie]).map(card => Move { card, district: :nubbin })
  var rng = random.new(seed)
  banded = Mayor.vane.plan(briefing, edit rng).filter(move => move.favor is some(:band))
  expect banded.map(move => (move.card.stunt, move.district)) == [(Stunt.pie, District.nubbin)]

  // A week earlier, and with the band gone, it's the hush-up's turn.
  briefing.polls.truncate(3)
  briefing.moves[0].favor = :band
  hushed = Mayor.vane.plan(briefing, edit rng).filter(move => move.favor is some(:hush_up))
  expect hushed.map(move => move.district) == [District.nubbin]
}

test "only the hoarder keeps babies back in the first week" {
  hand = cards([:baby, :baby, :handshake, :pie, :handshake])
  briefing = Briefing { soft_spots: all_love(:baby), hand, moves: [], polls: [] }
  var rng = random.new(1)
  kissed =
    Mayor.all.map(mayor => mayor.plan(briefing, edit rng).count(move => move.card.stunt == :baby))
  expect kissed == [2, 2, 0]
}
