// A slow, plain count of an election, written from the README. It calls none of the rules' code, so
// that a slip there can't be here too.
import ./deck { Stunt }
import ./force { Move }
import ./island { District }
import ./sides { Both, Side }

const next_door: List<(District, District)> = [
  (:nubbin, :crumpet), (:soggy, :wallow), (:soggy, :crumpet), (:gull, :smug), (:gull, :grumble),
  (:smug, :wallow), (:smug, :crumpet), (:smug, :grumble), (:wallow, :crumpet), (:wallow, :grumble),
]

// `loved` has each district's soft spot, from the smallest district up.
pub data Election { loved: List<Stunt>, moves: Both<List<Move>> }

pub data Visit { number: Int, week: Int, force: Int, is_hushed: Bool }

pub fn Election.visits(self, side: Side, district: District) -> List<Visit> {
  moves = if side == :you { @moves.you } else { @moves.rival }
  var visits = List<Visit>()
  for i, move in moves {
    if move.district != district { continue }
    var fresh = match move.card.stunt {
      :handshake => 4
      :pie => 8
      :baby => 12
    }

    if @loved[Int(district)] == move.card.stunt { fresh += 4 }
    var force = fresh
    for earlier in moves[..i].filter(it => it.card.stunt == move.card.stunt) {
      place = earlier.district
      if place == district { force -= fresh / 2 }
      if next_door.has((place, district)) or next_door.has((district, place)) { force -= fresh / 4 }
    }

    if move.favor is some(:band) { force = fresh }
    visits.push(Visit {
      number: move.card.number,
      week: i / 3 + 1,
      force: max(force, fresh / 4),
      is_hushed: move.favor is some(:hush_up),
    })
  }

  visits
}

fn winner_of(yours: [Visit], theirs: [Visit]) -> Side {
  lead = yours.sum(it => it.force) - theirs.sum(it => it.force)
  is_first = (yours.first()?.week else 99) < (theirs.first()?.week else 99)
  if lead > 0 or (lead == 0 and is_first) { :you } else { :rival }
}

pub fn Election.winner_in(self, district: District) -> Side {
  winner_of(@visits(:you, district), @visits(:rival, district))
}

pub fn Election.seats(self, side: Side) -> Int {
  District.all.filter(it => @winner_in(it) == side).sum(it => Int(it) + 2)
}

// The numbers of a candidate's wasted cards. Of two that are as weak, the later week's goes first.
pub fn Election.wasted(self, side: Side, district: District) -> List<Int> {
  (yours, theirs) = (@visits(:you, district), @visits(:rival, district))
  own = if side == :you { yours } else { theirs }
  if winner_of(yours, theirs) != side { return own.map(it => it.number) }

  var spared = List<Int>()
  for visit in own.sorted_by(it => (it.force, -it.week)) {
    rest = own.filter(it => it != visit and not spared.has(it.number))
    winner = if side == :you { winner_of(rest, theirs) } else { winner_of(yours, rest) }
    if winner == side { spared.push(visit.number) }
  }

  own.map(it => it.number).filter(number => spared.has(number))
}

// The place among the loser's moves of the last card that could have won from another district.
pub fn Election.last_chance(self, loser: Side) -> Int? {
  for position in reverse 0..15 {
    for district in District.all {
      var other = copy self
      edit moves = if loser == :you { other.moves.you } else { other.moves.rival }
      moves[position].district = district
      if other.seats(loser) >= 18 { return position }
    }
  }

  none
}
