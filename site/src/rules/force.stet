// How much a stunt is worth where it's played, and how it goes stale when it's repeated nearby.
import json { Json }
import random
import ./deck { Card, Stunt }
import ./favor { CardFavor }
import ./island { District, borders, district_count }
import ./sides { Both }

part proofs/force

pub const cards_per_week = 3
pub const soft_spot_bonus = 4

// Each district has a soft spot for one stunt, which changes from one campaign to the next.
pub type SoftSpots { stunts: List<Stunt> }
  claim @stunts.size == district_count

pub SoftSpots is Json

pub fn SoftSpots.new(take stunts: List<Stunt>) -> SoftSpots {
  require stunts.size == district_count

  SoftSpots { stunts }
}

pub fn SoftSpots.shuffled(edit rng: random.Rng) -> SoftSpots {
  var stunts: List<Stunt> = [:handshake, :handshake, :pie, :pie, :pie, :baby, :baby]
  rng.shuffle(edit stunts)
  SoftSpots { stunts }
}

pub fn SoftSpots.of(self, district: District) -> Stunt { @stunts[Int(district)] }

fn SoftSpots.loves(self, district: District, stunt: Stunt) -> Bool { @of(district) == stunt }

// A card that's been sent to a district, and any favor that went with it.
pub data Move { card: Card, district: District, favor: CardFavor? = none }

// The force of a move by a candidate who has done nothing like it nearby.
pub fn fresh_force(move: Move, soft_spots: SoftSpots) -> Int {
  spec printed = match move.card.stunt {
    :handshake => 4
    :pie => 8
    :baby => 12
  }

  claim result == printed + 4 * Int(soft_spots.stunts[Int(move.district)] == move.card.stunt)

  is_loved = soft_spots.loves(move.district, move.card.stunt)
  move.card.stunt.force + (if is_loved { soft_spot_bonus } else { 0 })
}

fn Move.repeats_here(self, earlier: Move) -> Bool {
  @card.stunt == earlier.card.stunt and @district == earlier.district
}

fn Move.repeats_next_door(self, earlier: Move) -> Bool {
  @card.stunt == earlier.card.stunt and borders(@district, earlier.district)
}

spec fn quarters_lost(now: District, before: District) -> Int {
  if now == before { 2 } else if borders(now, before) { 1 } else { 0 }
}

// How many quarters of its force a move keeps, after the same candidate's earlier moves. A repeat
// in the same district costs two, and one next door costs one. The last quarter is never lost.
pub fn freshness(move: Move, earlier: [Move]) -> Int {
  spec same_stunt = earlier.filter(other => other.card.stunt == move.card.stunt)
  spec lost = same_stunt.sum(other => quarters_lost(move.district, other.district))
  claim result == (if lost < 3 { 4 - lost } else { 1 })
  claim 1 <= result <= 4

  here = earlier.count(other => move.repeats_here(other))
  next_door = earlier.count(other => move.repeats_next_door(other))
  max(4 - 2 * here - next_door, 1)
}

pub fn force(move: Move, earlier: [Move], soft_spots: SoftSpots) -> Int {
  // A card always counts for something, and nothing is lost to rounding.
  claim 1 <= result <= fresh_force(move, soft_spots) <= 16
  spec has_band = move.favor is some(:band)
  claim has_band or result * 4 == fresh_force(move, soft_spots) * freshness(move, earlier)

  // It loses force exactly when the stunt has been done in the district, or in one beside it, and
  // there's no band.
  spec is_repeat = any other in earlier {
    other.card.stunt == move.card.stunt
      and (other.district == move.district or borders(move.district, other.district))
  }

  claim (result < fresh_force(move, soft_spots)) == (is_repeat and not has_band)

  if move.favor is some(:band) { return fresh_force(move, soft_spots) }
  fresh_force(move, soft_spots) / 4 * freshness(move, earlier)
}

// The least is a stale handshake, and the most is a baby where babies are loved.
pub type Worth = Int where 1 <= it <= 16

// A move, with when it was made and what it was worth.
pub data Play { card: Card, district: District, week: Int, force: Worth, favor: CardFavor? = none }

pub fn Play.is_hushed(self) -> Bool { @favor is some(:hush_up) }

// How a card goes down in its district. One that has lost any force is stale, even if it's loved.
pub type Reception = plain | loved | stale

pub fn Play.reception(self, soft_spots: SoftSpots) -> Reception {
  fresh = fresh_force(Move { card: @card, district: @district }, soft_spots)
  if @force < fresh { return :stale }
  if soft_spots.loves(@district, @card.stunt) { :loved } else { :plain }
}

// The week of the move at this place among a candidate's moves, which count from 0.
pub fn week_of(place: Int) -> Int { place / cards_per_week + 1 }

// Scores a move that comes after these, by the same candidate.
pub fn score_next(move: Move, earlier: [Move], soft_spots: SoftSpots) -> Play {
  Play {
    card: move.card,
    district: move.district,
    week: week_of(earlier.size),
    force: force(move, earlier, soft_spots),
    favor: move.favor,
  }
}

// Scores one candidate's moves, which are in the order that they were made.
pub fn score(moves: [Move], soft_spots: SoftSpots) -> List<Play> {
  claim result.size == moves.size
  claim every i, play in result { 3 * (play.week - 1) <= i < 3 * play.week }
  claim every i, play in result {
    play.card == moves[i].card
      and play.district == moves[i].district
      and play.favor == moves[i].favor
      and play.force == force(moves[i], moves[..i], soft_spots)
  }

  List.filled_by(moves.size, i => score_next(moves[i], moves[..i], soft_spots))
}

pub fn score_both(moves: Both<List<Move>>, soft_spots: SoftSpots) -> Both<List<Play>> {
  Both { you: score(moves.you, soft_spots), rival: score(moves.rival, soft_spots) }
}

// What one candidate's plays add up to in a district.
pub fn support(plays: [Play], district: District) -> Int {
  claim result == plays.sum(play => if play.district == district { Int(play.force) } else { 0 })

  plays.filter(play => play.district == district).sum(play => play.force)
}

// As much of that as the newspaper can see.
pub fn public_support(plays: [Play], district: District) -> Int {
  claim result == plays.sum(play => {
    if play.district == district and play.favor is not some(:hush_up) { Int(play.force) } else { 0 }
  })

  plays.filter(play => play.district == district and not play.is_hushed()).sum(play => play.force)
}

pub proof fn only_a_hush_up_hides(plays: [Play], district: District) {
  claim 0 <= public_support(plays, district) <= support(plays, district)
  claim public_support(plays, district) == support(plays, district)
    or any play in plays { play.is_hushed() }

  if plays.size > 0 { only_a_hush_up_hides(plays[1..], district) }
}

// Whichever cards have favors, each one that has no band is worth just what it would have been. So
// a hushed card counts in full, and no favor keeps a card from making later ones stale.
pub proof fn only_a_band_changes_force(a: [Move], b: [Move], at: Int, soft_spots: SoftSpots) {
  require a.size == b.size and 0 <= at < a.size
  require every i, move in a { move.card == b[i].card and move.district == b[i].district }
  require a[at].favor is not some(:band) and b[at].favor is not some(:band)
  claim score(a, soft_spots)[at].force == score(b, soft_spots)[at].force

  repeats_ignore_favors(a[at], b[at], a[..at], b[..at])
}
