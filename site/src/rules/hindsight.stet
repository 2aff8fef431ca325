// What can be worked out once every card is face up.
import ./contest { contests, seats }
import ./force { Move, Play, SoftSpots, cards_per_week, score }
import ./island { District, majority }
import ./sides { Both, Side }

// A card that would have won the election if it had gone to another district.
pub data NearMiss { position: Int, move: Move, better: District, seats: Int }

pub fn NearMiss.week(self) -> Int { @position / cards_per_week + 1 }

// Finds the latest card that the loser could have sent elsewhere and won, with all the other cards
// left where they were.
pub fn near_miss(moves: Both<List<Move>>, soft_spots: SoftSpots, loser: Side) -> NearMiss? {
  claim if result is some(miss) {
    miss.seats >= majority
      and moves.of(loser).get(miss.position) == miss.move
      and miss.seats == seats_if_moved(moves, soft_spots, loser, miss.position, miss.better)
  }

  for position, move in reverse moves.of(loser) {
    for better in District.all {
      won = seats_if_moved(moves, soft_spots, loser, position, better)
      if won >= majority { return NearMiss { position, move, better, seats: won } }
    }
  }

  none
}

// All the cards are scored afresh, since moving one can change how stale the later ones are.
fn seats_if_moved(
  moves: Both<List<Move>>,
  soft_spots: SoftSpots,
  side: Side,
  position: Int,
  district: District,
) -> Int {
  var changed = copy moves
  edit own = if side == :you { changed.you } else { changed.rival }
  own[position].district = district
  plays = Both { you: score(changed.you, soft_spots), rival: score(changed.rival, soft_spots) }
  seats(contests(plays), side)
}

// What these plays added up to at the end of a week.
pub fn total_after(week: Int, plays: [Play]) -> Int {
  plays.filter(play => play.week <= week).sum(play => play.force)
}
