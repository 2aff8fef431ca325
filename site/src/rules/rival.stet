// How the sitting mayor campaigns. All that a mayor is given is a briefing and some dice.
import random
import ./briefing { Briefing, campaign_weeks }
import ./deck { Card }
import ./favor { CardFavor, Favor, card_favors }
import ./force { Move, cards_per_week, force, score, support }
import ./island { District, total_seats }
import ./odds
import ./poll { Poll }

// `whim` is how much of a move's worth may be overlooked at random, which keeps a mayor from being
// predictable. One who `reads_the_room` allows for soft spots and stale stunts, and one who
// `hoards_babies` saves them for the last two weeks.
pub table Mayor | whim: F64 | reads_the_room: Bool | hoards_babies: Bool {
  plumb         | 1.0       | false                | false
  crake         | 0.8       | true                 | false
  vane          | 0.15      | true                 | true
}

pub fn Mayor.has(self, favor: Favor) -> Bool {
  (self, favor) is (:crake, :band) | (:vane, :band | :hush_up)
}

pub spec fn Mayor.has_favors_of(self, moves: [Move]) -> Bool {
  every move in moves {
    if move.favor is some(favor) { @has(favor) }
  }
}

// About what a week's three cards are worth.
const weekly_force = 21.0

// A favor, and which of the week's cards it goes on, counting from 0.
data Placement { favor: CardFavor, place: Int }

// Tries the week with each favor on each of its cards, and keeps the one that gains most over what
// the favor is being held for. Every try has the same dice, so that a gain is the favor's own.
pub fn Mayor.plan(self, briefing: Briefing, edit rng: random.Rng) -> List<Move> {
  claim is_playable(result, briefing) and briefing.allows_favors(result)
  claim @has_favors_of(result)

  dice = copy rng
  plain = @pick_cards(briefing, edit rng)
  var best = copy plain, best_gain = 0.0
  for favor in card_favors {
    if not @has(favor) or briefing.obstacle(favor, []) is not none { continue }
    for place in 0..cards_per_week {
      var rolling = copy dice
      plan = @pick_cards(briefing, edit rolling, placement: Placement { favor, place })

      // A band gains what it adds, and a hush-up gains what the challenger won't see coming.
      without = if favor == :band { copy plain } else { plan.filter(move => move.favor is none) }
      gain = prospects(briefing, plan)
        - prospects(briefing, without)
        - asking_price(favor, briefing.week())
      if gain > best_gain { (best, best_gain) = (plan, gain) }
    }
  }

  best
}

// How much of a chance of a majority a favor has to be worth, for a mayor to spend it in a week.
// It's nothing in the favor's last useful week, since there's no later one to hold it for.
table asking_price(favor: CardFavor, week: Int) -> F64 {
  :band         | ..=3 => 0.16
  :band         | 4    => 0.12
  :band         | _    => 0.0
  :hush_up      | ..=3 => 0.15
  :hush_up      | 4    => 0.0
  // In week 5 only the exit poll is left to fool, so this asks more than any card can gain.
  :hush_up      | _    => 1.0
  :private_poll | _    => never
}

// The chance of a majority after these cards.
fn prospects(briefing: Briefing, plan: [Move]) -> F64 {
  leads = expected_leads(briefing, briefing.moves + plan)
  odds.chance_of_majority(leads.map(lead => odds.chance_to_carry(lead, doubt_in(briefing.week()))))
}

// The doubt that's left in the last week. It's as much as a poll can be out.
const least_doubt = 5.0

// What each week that's still to come adds. It's about a week's force, shared among the districts.
const doubt_per_week = 3.0

// How far off a district's expected lead may turn out to be at the count, in points of force. A
// lead of just this much counts as an 85% chance, so the same lead looks safer as the weeks go by.
fn doubt_in(week: Int) -> F64 { least_doubt + doubt_per_week * F64(campaign_weeks - week) }

spec fn is_playable(plan: [Move], briefing: Briefing) -> Bool {
  if briefing.hand.size >= 3 and briefing.hand.all_distinct(card => card.number) {
    plan.size == 3
      and plan.all_distinct(move => move.card.number)
      and every move in plan { briefing.hand.has(move.card) }
  } else {
    true
  }
}

// Picks the week's cards one at a time, each for how much it adds to the chance of a majority.
fn Mayor.pick_cards(
  self,
  briefing: Briefing,
  edit rng: random.Rng,
  placement: Placement? = none,
) -> List<Move> {
  claim is_playable(result, briefing)
  claim every i, move in result {
    move.favor is none or (i == placement?.place and move.favor == placement?.favor)
  }

  var plan = List<Move>()
  for i in 0..cards_per_week {
    favor = if placement?.place == i { placement?.favor } else { none }
    move = @best_move(briefing, plan, favor, edit rng) else break
    plan.push(move)
  }

  plan
}

fn Mayor.best_move(
  self,
  briefing: Briefing,
  plan: [Move],
  favor: CardFavor?,
  edit rng: random.Rng,
) -> Move? {
  claim if result is some(move) {
    @willing_to_play(briefing, plan).has(move.card) and move.favor == favor
  }

  claim (result is none) == @willing_to_play(briefing, plan).is_empty()

  earlier = briefing.moves + plan
  leads = expected_leads(briefing, earlier)
  doubt = doubt_in(briefing.week())
  chances = leads.map(lead => odds.chance_to_carry(lead, doubt))
  cards = @willing_to_play(briefing, plan)

  var options = List<(F64, Move)>()
  for i, district in District.all {
    appeal = odds.swing(district, chances) * (1.0 - @whim * rng.float())
    for card in cards {
      move = Move { card, district, favor }
      boost = F64(@expected_force(move, earlier, briefing))
      options.push((appeal * (odds.chance_to_carry(leads[i] + boost, doubt) - chances[i]), move))
    }
  }

  options.max_by(option => option.0)?.1
}

fn Mayor.willing_to_play(self, briefing: Briefing, plan: [Move]) -> List<Card> {
  claim every card in result {
    briefing.hand.has(card) and every move in plan { move.card != card }
  }

  claim if briefing.hand.size > plan.size and briefing.hand.all_distinct(card => card.number) {
    not result.is_empty()
  }

  proof if briefing.hand.all_distinct(card => card.number) and every card in briefing.hand {
    any move in plan { move.card == card }
  } {
    pigeonhole(briefing.hand, card => card.number, plan.map(move => move.card.number))
  }

  cards = briefing.hand.filter(card => plan.all(move => move.card != card))
  others = cards.filter(card => card.stunt != :baby)
  is_early = briefing.week() < campaign_weeks - 1
  if @hoards_babies and is_early and not others.is_empty() { others } else { cards }
}

fn Mayor.expected_force(self, move: Move, earlier: [Move], briefing: Briefing) -> Int {
  if @reads_the_room { force(move, earlier, briefing.soft_spots) } else { move.card.stunt.force }
}

// How far ahead the mayor expects to finish in each district, if the challenger's cards for this
// week are spread by seats, and the weeks after that cancel out.
fn expected_leads(briefing: Briefing, moves: [Move]) -> List<F64> {
  plays = score(moves, briefing.soft_spots)
  District.all.map(district => {
    unseen = weekly_force * F64(district.seats) / F64(total_seats)
    F64(support(plays, district)) - challenger_support(briefing.polls, district) - unseen
  })
}

// Support never falls, so a figure that drops is noise, and is averaged with what came before.
fn challenger_support(polls: [Poll], district: District) -> F64 {
  var estimate = 0.0
  for poll in polls {
    figure = F64(poll.figure(:you, district))
    estimate = max(figure, (estimate + figure) / 2.0)
  }

  estimate
}
