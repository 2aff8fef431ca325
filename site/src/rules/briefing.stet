// Everything that one candidate knows. The rival plans from a briefing, and until election night
// the page draws from one too.
import ./deck { Card, Stunt }
import ./force { Move, SoftSpots }
import ./poll { Poll }

pub const campaign_weeks = 5

pub data Briefing { soft_spots: SoftSpots, hand: List<Card>, moves: List<Move>, polls: List<Poll> }

// A poll comes out at the end of every week.
pub fn Briefing.week(self) -> Int { @polls.size + 1 }

// How many of a stunt the candidate hasn't played, whether they're in the hand or in the deck.
pub fn Briefing.unplayed(self, stunt: Stunt) -> Int {
  stunt.share - @moves.count(move => move.card.stunt == stunt)
}

pub fn Briefing.undrawn(self, stunt: Stunt) -> Int {
  @unplayed(stunt) - @hand.count(card => card.stunt == stunt)
}
