// What can be worked out once every card is face up.
import ./contest { contests, seats }
import ./force { Move, Play, SoftSpots, score, score_both, week_of }
import ./island { District, majority }
import ./sides { Both, Side }

// A card that would have won the election if it had gone to another district.
pub data NearMiss { position: Int, move: Move, better: District, seats: Int }

pub fn NearMiss.week(self) -> Int {
  claim if @position >= 0 { 3 * (result - 1) <= @position < 3 * result }

  week_of(@position)
}

// Finds the latest card that the loser could have sent elsewhere and won, with all the other cards
// left where they were. A card takes its favor with it.
pub fn near_miss(moves: Both<List<Move>>, soft_spots: SoftSpots, loser: Side) -> NearMiss? {
  claim if result is some(miss) {
    miss.seats >= 18
      and moves.of(loser).get(miss.position) == miss.move
      and miss.seats == recount(moves, soft_spots, loser, miss.position, miss.better)
  }

  // No later card would have done it, and if none is found, no card at all.
  claim every position in (result?.position else -1) + 1..moves.of(loser).size {
    every district: District { recount(moves, soft_spots, loser, position, district) < 18 }
  }

  for position, move in reverse moves.of(loser) {
    for better in District.all {
      won = seats_if_moved(moves, soft_spots, loser, position, better)
      if won >= majority { return NearMiss { position, move, better, seats: won } }
    }
  }

  none
}

// The seats that a candidate would have won if one of their cards had gone to this district.
pub spec fn recount(
  moves: Both<List<Move>>,
  soft_spots: SoftSpots,
  side: Side,
  position: Int,
  district: District,
) -> Int {
  require 0 <= position < moves.of(side).size

  own = moves.of(side)
  moved = score(own.with_item_at(position, Move { ..own[position], district }), soft_spots)
  plays = match side {
    :you => Both { you: moved, rival: score(moves.rival, soft_spots) }
    :rival => Both { you: score(moves.you, soft_spots), rival: moved }
  }

  seats(contests(plays), side)
}

// All the cards are scored afresh, since moving one can change how stale the later ones are.
fn seats_if_moved(
  moves: Both<List<Move>>,
  soft_spots: SoftSpots,
  side: Side,
  position: Int,
  district: District,
) -> Int {
  require 0 <= position < moves.of(side).size
  claim result == recount(moves, soft_spots, side, position, district)

  var changed = copy moves
  edit own = if side == :you { changed.you } else { changed.rival }
  own[position].district = district
  seats(contests(score_both(changed, soft_spots)), side)
}

// What these plays added up to at the end of a week.
pub fn total_after(week: Int, plays: [Play]) -> Int {
  plays.filter(play => play.week <= week).sum(play => play.force)
}
