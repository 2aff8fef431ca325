// Everything that one candidate knows. The rival plans from a briefing, and until election night
// the page draws from one too.
import ./deck { Card, Stunt }
import ./favor { Favor }
import ./force { Move, SoftSpots, cards_per_week }
import ./poll { Poll }

pub const campaign_weeks = 5

pub data Briefing { soft_spots: SoftSpots, hand: List<Card>, moves: List<Move>, polls: List<Poll> }

// A poll comes out at the end of every week.
pub fn Briefing.week(self) -> Int { @polls.size + 1 }

// How many of a stunt the candidate hasn't played, whether they're in the hand or in the deck.
pub fn Briefing.unplayed(self, stunt: Stunt) -> Int {
  stunt.share - @moves.count(move => move.card.stunt == stunt)
}

pub fn Briefing.undrawn(self, stunt: Stunt) -> Int {
  @unplayed(stunt) - @hand.count(card => card.stunt == stunt)
}

// The week in which a favor was used for good. One that's on a card that's only laid out isn't yet.
pub fn Briefing.spent_in(self, favor: Favor) -> Int? {
  claim (result is none) == every move in @moves { move.favor != favor }

  (try @moves.find_where(move => move.favor == favor)) / cards_per_week + 1
}

pub type Obstacle = spent(week: Int) | one_a_week(Favor)

// Why a favor can't be used now, with these cards laid out. This is none if it can.
pub fn Briefing.obstacle(self, favor: Favor, plan: [Move]) -> Obstacle? {
  claim (result is none) == @may_use(favor, plan)

  if @spent_in(favor) is some(week) { return :spent(week) }
  for move in plan {
    if move.favor is some(other) and other != favor { return :one_a_week(other) }
  }

  none
}

pub spec fn Briefing.may_use(self, favor: Favor, plan: [Move]) -> Bool {
  is_unspent = every move in @moves { move.favor != favor }
  is_alone = every move in plan { move.favor is none or move.favor == favor }
  is_unspent and is_alone
}

// Whether this week's cards have at most one favor between them, which the candidate may use.
pub fn Briefing.allows_favors(self, plan: [Move]) -> Bool {
  claim result == every i, move in plan {
    if move.favor is some(favor) {
      @may_use(favor, []) and every j in 0..i { plan[j].favor is none }
    }
  }

  for i, move in plan {
    favor = move.favor else continue
    if @obstacle(favor, []) is not none { return false }
    for j in 0..i {
      if plan[j].favor is not none { return false }
    }
  }

  true
}
