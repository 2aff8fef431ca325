// How the sitting mayor campaigns. All that a mayor is given is a briefing and some dice.
import random
import ./briefing { Briefing, campaign_weeks }
import ./deck { Card }
import ./force { Move, cards_per_week, force, score, support }
import ./island { District, total_seats }
import ./odds
import ./poll { Poll }

// `whim` is how much of a move's worth may be overlooked at random, which keeps a mayor from being
// predictable. One who `reads_the_room` allows for soft spots and stale stunts, and one who
// `hoards_babies` saves them for the last two weeks.
pub table Mayor | whim: F64 | reads_the_room: Bool | hoards_babies: Bool {
  plumb         | 1.0       | false                | false
  crake         | 0.8       | true                 | false
  vane          | 0.15      | true                 | true
}

// About what a week's three cards are worth.
const weekly_force = 21.0

// Picks the week's cards one at a time, each for how much it adds to the chance of a majority.
pub fn Mayor.plan(self, briefing: Briefing, edit rng: random.Rng) -> List<Move> {
  claim if briefing.hand.size >= 3 and briefing.hand.all_distinct(card => card.number) {
    result.size == 3
      and result.all_distinct(move => move.card.number)
      and every move in result { briefing.hand.has(move.card) }
  }

  var plan = List<Move>()
  for _ in 0..cards_per_week { plan.push(@best_move(briefing, plan, edit rng) else break) }

  plan
}

fn Mayor.best_move(self, briefing: Briefing, plan: [Move], edit rng: random.Rng) -> Move? {
  claim if result is some(move) { @willing_to_play(briefing, plan).has(move.card) }
  claim (result is none) == @willing_to_play(briefing, plan).is_empty()

  earlier = briefing.moves + plan
  leads = expected_leads(briefing, earlier)
  doubt = 5.0 + 3.0 * F64(campaign_weeks - briefing.week())
  chances = leads.map(lead => odds.chance_to_carry(lead, doubt))
  cards = @willing_to_play(briefing, plan)

  var options = List<(F64, Move)>()
  for i, district in District.all {
    appeal = odds.swing(district, chances) * (1.0 - @whim * rng.float())
    for card in cards {
      move = Move { card, district }
      boost = F64(@expected_force(move, earlier, briefing))
      options.push((appeal * (odds.chance_to_carry(leads[i] + boost, doubt) - chances[i]), move))
    }
  }

  options.max_by(option => option.0)?.1
}

fn Mayor.willing_to_play(self, briefing: Briefing, plan: [Move]) -> List<Card> {
  claim every card in result {
    briefing.hand.has(card) and every move in plan { move.card != card }
  }

  claim if briefing.hand.size > plan.size and briefing.hand.all_distinct(card => card.number) {
    not result.is_empty()
  }

  proof if briefing.hand.all_distinct(card => card.number) and every card in briefing.hand {
    any move in plan { move.card == card }
  } {
    pigeonhole(briefing.hand, card => card.number, plan.map(move => move.card.number))
  }

  cards = briefing.hand.filter(card => plan.all(move => move.card != card))
  others = cards.filter(card => card.stunt != :baby)
  is_early = briefing.week() < campaign_weeks - 1
  if @hoards_babies and is_early and not others.is_empty() { others } else { cards }
}

fn Mayor.expected_force(self, move: Move, earlier: [Move], briefing: Briefing) -> Int {
  if @reads_the_room { force(move, earlier, briefing.soft_spots) } else { move.card.stunt.force }
}

// How far ahead the mayor expects to finish in each district, if the challenger's cards for this
// week are spread by seats, and the weeks after that cancel out.
fn expected_leads(briefing: Briefing, moves: [Move]) -> List<F64> {
  plays = score(moves, briefing.soft_spots)
  District.all.map(district => {
    unseen = weekly_force * F64(district.seats) / F64(total_seats)
    F64(support(plays, district)) - challenger_support(briefing.polls, district) - unseen
  })
}

// Support never falls, so a figure that drops is noise, and is averaged with what came before.
fn challenger_support(polls: [Poll], district: District) -> F64 {
  var estimate = 0.0
  for poll in polls {
    figure = F64(poll.figure(:you, district))
    estimate = max(figure, (estimate + figure) / 2.0)
  }

  estimate
}
