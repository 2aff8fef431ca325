// Everything that one candidate knows. The rival plans from a briefing, and until election night
// the page draws from one too.
import ./deck { Card }
import ./force { Move, SoftSpots }
import ./poll { Poll }

pub const campaign_weeks = 5

pub data Briefing { soft_spots: SoftSpots, hand: List<Card>, moves: List<Move>, polls: List<Poll> }

// A poll comes out at the end of every week.
pub fn Briefing.week(self) -> Int { @polls.size + 1 }
