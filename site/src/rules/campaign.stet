// A campaign from the shuffle to the last week. Its deck and its moves are private, so the only
// ways to learn of them are a candidate's own briefing, and the count once it's over.
import json { Json }
import random
import ./briefing { Briefing, campaign_weeks }
import ./contest { Contest, contests }
import ./deck { Card, CardNumber, Deck, deck_size, drawer, is_theirs }
import ./force { Move, Play, SoftSpots, cards_per_week, score, score_both, support }
import ./hindsight { NearMiss }
import ./island { District }
import ./poll { Poll, PrivatePoll }
import ./sides { Both, Side }

part proofs/campaign, theorems/campaign

pub const hand_size = 5

pub type Campaign {
  deck: Deck,
  soft_spots: SoftSpots,
  moves: Both<List<Move>>,
  pub readonly polls: List<Poll>,
  // Only the challenger can take one.
  private_poll_week: Int? = none,
}
  claim @polls.size <= campaign_weeks
  claim @moves.you.size == @polls.size * cards_per_week
  claim @moves.rival.size == @polls.size * cards_per_week
  claim are_different(@moves.you) and are_different(@moves.rival)

  // allow(slow-guard): A candidate has at most 15 moves.
  claim keeps_favor_limits(@moves.you) and keeps_favor_limits(@moves.rival)

  // The private poll has a week to itself, from the second on.
  claim if @private_poll_week is some(week) {
    2 <= week <= min(@polls.size + 1, campaign_weeks)
      and every i, move in @moves.you { move.favor is none or i / cards_per_week + 1 != week }
  }

  // Each card had been drawn by the week that it was played in.
  claim every i, move in @moves.you { is_drawn(move.card, :you, @deck, i / cards_per_week) }
  claim every i, move in @moves.rival { is_drawn(move.card, :rival, @deck, i / cards_per_week) }

  // Each poll is within its margin of the totals at the end of its week, less any hushed card.
  claim every i, poll in @polls {
    played = (i + 1) * cards_per_week
    poll.is_fair_to(:you, score(@moves.you[..played], @soft_spots))
      and poll.is_fair_to(:rival, score(@moves.rival[..played], @soft_spots))
  }

pub Campaign is Json

// How many cards have left the deck after some weeks. Both hands are topped up every week.
pub fn cards_drawn(weeks_done: Size) -> Int {
  min(2 * (hand_size + weeks_done * cards_per_week), deck_size)
}

// The deck lasts until the final week, and not a card longer.
claim 2 * (hand_size + (campaign_weeks - 1) * cards_per_week) == deck_size

fn is_drawn(card: Card, side: Side, deck: Deck, weeks_done: Size) -> Bool {
  card == deck.card(card.number)
    and drawer(card.number) == side
    and card.number < cards_drawn(weeks_done)
}

// Whether no two of the moves use the same card.
pub fn are_different(moves: [Move]) -> Bool {
  claim result == moves.all_distinct(move => move.card.number)

  for later in 0..moves.size {
    for earlier in 0..later {
      if moves[earlier].card.number == moves[later].card.number { return false }
    }
  }

  true
}

// No favor is on two of a candidate's cards, and no two are on cards of the same week.
spec fn keeps_favor_limits(moves: [Move]) -> Bool {
  every later in 0..moves.size {
    every earlier in 0..later {
      if moves[earlier].favor is some(a) and moves[later].favor is some(b) {
        a != b and earlier / 3 != later / 3
      }
    }
  }
}

pub fn Campaign.new(edit rng: random.Rng) -> Campaign {
  Campaign {
    deck: Deck.shuffled(edit rng),
    soft_spots: SoftSpots.shuffled(edit rng),
    moves: Both { you: [], rival: [] },
    polls: [],
  }
}

pub fn Campaign.is_dealt_like(self, other: Campaign) -> Bool {
  @deck == other.deck and @soft_spots == other.soft_spots
}

pub fn Campaign.is_over(self) -> Bool { @polls.size == campaign_weeks }

// The cards that a candidate has drawn and hasn't played.
fn Campaign.hand(self, side: Side) -> List<Card> {
  claim every card in result {
    is_drawn(card, side, @deck, @polls.size)
      and every move in @moves.of(side) { move.card.number != card.number }
  }

  // A hand is five different cards, until the deck runs out.
  claim result.size == (if @is_over() { 2 } else { 5 })
  claim result.all_distinct(card => card.number)
  claim result == unplayed(side, @moves.of(side), @polls.size).map(number => @deck.card(number))

  proof held_or_played(side, @moves.of(side), cards_drawn(@polls.size), _ => true)
  proof half_are_theirs(side, cards_drawn(@polls.size))
  unplayed(side, @moves.of(side), @polls.size).map(number => @deck.card(number))
}

spec fn is_held(number: Int, side: Side, moves: [Move]) -> Bool {
  is_theirs(number, side) and every move in moves { move.card.number != number }
}

fn unplayed(side: Side, moves: [Move], weeks_done: Size) -> List<CardNumber> {
  claim result == range_list(0, cards_drawn(weeks_done)).filter(n => is_held(n, side, moves))
  claim every number in result {
    drawer(number) == side
      and number < cards_drawn(weeks_done)
      and every move in moves { move.card.number != number }
  }

  var numbers = List<CardNumber>()
  for number in 0..cards_drawn(weeks_done) {
    is_played = moves.any(move => move.card.number == number)
    if drawer(number) == side and not is_played { numbers.push(number) }
  }

  numbers
}

fn Campaign.private_poll(self) -> PrivatePoll? {
  claim result?.week == @private_poll_week
  claim if result is some(poll) {
    every district: District {
      poll.total(district)
        == support(score(@moves.rival[..3 * poll.week - 3], @soft_spots), district)
    }
  }

  week = try @private_poll_week
  plays = score(@moves.rival[..(week - 1) * cards_per_week], @soft_spots)
  PrivatePoll { week, totals: District.all.map(district => support(plays, district)) }
}

// Returns false in the first week, after the last, or if it's been taken already.
pub fn Campaign.take_private_poll(edit self) -> Bool {
  claim result == (1 <= @polls.size <= 4 and old @private_poll_week is none)
  claim if not result { identical(self, old self) }
  claim if result {
    identical(self, Campaign { ..old self, private_poll_week: @polls.size + 1 })
  }

  if @polls.is_empty() or @is_over() or @private_poll_week is not none { return false }
  @private_poll_week = @polls.size + 1
  true
}

pub fn Campaign.briefing(self, side: Side) -> Briefing {
  claim identical(result.soft_spots, @soft_spots) and identical(result.polls, @polls)
  claim identical(result.moves, @moves.of(side)) and identical(result.hand, @hand(side))
  claim if side == :you {
    identical(result.private_poll, @private_poll())
  } else {
    result.private_poll is none
  }

  Briefing {
    soft_spots: @soft_spots,
    hand: @hand(side),
    moves: @moves.of(side),
    polls: @polls,
    private_poll: if side == :you { @private_poll() } else { none },
  }
}

// Whether these are three different cards from the candidate's hand, within the limits on favors.
fn Campaign.is_full_week(self, side: Side, plan: [Move]) -> Bool {
  hand = @hand(side)
  plan.size == cards_per_week
    and are_different(plan)
    and plan.all(move => hand.has(move.card))
    and @briefing(side).allows_favors(plan)
}

// Plays both candidates' cards for the week, and takes a poll. Returns false, and changes nothing,
// if the campaign is over or either plan breaks the rules.
pub fn Campaign.play_week(edit self, plans: Both<List<Move>>, edit rng: random.Rng) -> Bool {
  claim result
    == (not old @is_over()
      and old @is_full_week(:you, plans.you)
      and old @is_full_week(:rival, plans.rival))
  claim if not result { identical(self, old self) }
  claim identical(@deck, old @deck) and identical(@soft_spots, old @soft_spots)
  claim @private_poll_week == old @private_poll_week
  claim if result {
    @moves.you == old @moves.you + plans.you and @moves.rival == old @moves.rival + plans.rival
  }

  claim if result {
    @polls.size == old @polls.size + 1 and @polls[..old @polls.size] == old @polls
  }

  if @is_over() { return false }
  if not @is_full_week(:you, plans.you) or not @is_full_week(:rival, plans.rival) { return false }
  moves = Both { you: @moves.you + plans.you, rival: @moves.rival + plans.rival }
  @polls.push(Poll.take(score_both(moves, @soft_spots), edit rng))
  @moves = moves
  true
}

fn Campaign.plays(self) -> Both<List<Play>> { score_both(@moves, @soft_spots) }

// Turns over every card, which can't be done until the last week has been played.
pub fn Campaign.count(self) -> List<Contest>? {
  claim (result is none) == (@polls.size < campaign_weeks)
  claim if result is some(all) {
    every contest in all {
      every side: Side {
        contest.total(side) == support(score(@moves.of(side), @soft_spots), contest.district)
      }
    }
  }

  claim if result is some(all) {
    all == contests(Both {
      you: score(@moves.you, @soft_spots),
      rival: score(@moves.rival, @soft_spots),
    })
  }

  if not @is_over() { return none }
  contests(@plays())
}

pub fn Campaign.near_miss(self, loser: Side) -> NearMiss? {
  claim if @polls.size < campaign_weeks { result is none }
  claim if @polls.size == campaign_weeks {
    result == hindsight.near_miss(@moves, @soft_spots, loser)
  }

  if @is_over() { hindsight.near_miss(@moves, @soft_spots, loser) } else { none }
}
