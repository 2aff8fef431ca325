// Everything that one candidate knows. The rival plans from a briefing, and until election night
// the page draws from one too.
import ./deck { Card, Stunt }
import ./favor { Favor }
import ./force { Move, Play, SoftSpots, score_next, week_of }
import ./poll { Poll, PrivatePoll }

pub const campaign_weeks = 5

pub data Briefing {
  soft_spots: SoftSpots,
  hand: List<Card>,
  moves: List<Move>,
  polls: List<Poll>,
  private_poll: PrivatePoll? = none,
}

// A poll comes out at the end of every week.
pub fn Briefing.week(self) -> Int { @polls.size + 1 }

// How many of a stunt the candidate hasn't played, whether they're in the hand or in the deck.
pub fn Briefing.unplayed(self, stunt: Stunt) -> Int {
  stunt.share - @moves.count(move => move.card.stunt == stunt)
}

pub fn Briefing.undrawn(self, stunt: Stunt) -> Int {
  @unplayed(stunt) - @hand.count(card => card.stunt == stunt)
}

// What a move would come to, if it followed these cards this week.
pub fn Briefing.preview(self, move: Move, laid: [Move]) -> Play {
  score_next(move, @moves + laid, @soft_spots)
}

// The private poll, if it was taken this week.
pub fn Briefing.fresh_private_poll(self) -> PrivatePoll? {
  if @private_poll?.week == @week() { @private_poll } else { none }
}

spec fn Briefing.is_unspent(self, favor: Favor) -> Bool {
  if favor == :private_poll { return @private_poll is none }
  every move in @moves { move.favor != favor }
}

// The week in which a favor was used for good. One that's on a card that's only laid out isn't yet.
pub fn Briefing.spent_in(self, favor: Favor) -> Int? {
  claim (result is none) == @is_unspent(favor)

  if favor == :private_poll { return @private_poll?.week }
  week_of(try @moves.find_where(move => move.favor == favor))
}

pub type Obstacle = spent(week: Int) | one_a_week(Favor) | too_early

// Why a favor can't be used now, with these cards laid out. This is none if it can.
pub fn Briefing.obstacle(self, favor: Favor, plan: [Move]) -> Obstacle? {
  claim (result is none) == @may_use(favor, plan)

  if @spent_in(favor) is some(week) { return :spent(week) }
  if favor == :private_poll and @week() == 1 { return :too_early }
  if @fresh_private_poll() is not none { return :one_a_week(:private_poll) }
  for move in plan {
    if move.favor is some(other) and other != favor { return :one_a_week(other) }
  }

  none
}

pub spec fn Briefing.may_use(self, favor: Favor, plan: [Move]) -> Bool {
  is_alone = every move in plan { move.favor is none or move.favor == favor }
  @is_unspent(favor)
    and is_alone
    and @private_poll?.week != @week()
    and (favor != :private_poll or @week() >= 2)
}

// Whether this week's cards have at most one favor between them, which the candidate may use.
pub fn Briefing.allows_favors(self, plan: [Move]) -> Bool {
  claim result == every i, move in plan {
    if move.favor is some(favor) {
      @may_use(favor, []) and every j in 0..i { plan[j].favor is none }
    }
  }

  for i, move in plan {
    favor = move.favor else continue
    if @obstacle(favor, []) is not none { return false }
    for j in 0..i {
      if plan[j].favor is not none { return false }
    }
  }

  true
}
