// Who wins a district, and which of the cards that were played there made no difference.
import ./force { Play }
import ./island { District, majority, total_seats }
import ./sides { Both, Side }

part proofs/contest

// The cards that the two candidates played in one district, in the order that they were played.
pub data Contest { key district: District, plays: Both<List<Play>> }

pub fn Contest.new(district: District, everywhere: Both<List<Play>>) -> Contest {
  claim result.district == district
  claim result.plays.you == everywhere.you.filter(play => play.district == district)
  claim result.plays.rival == everywhere.rival.filter(play => play.district == district)

  Contest {
    district,
    plays: Both {
      you: everywhere.you.filter(play => play.district == district),
      rival: everywhere.rival.filter(play => play.district == district),
    },
  }
}

pub fn total_force(plays: [Play]) -> Int { plays.sum(play => play.force) }

pub fn Contest.total(self, side: Side) -> Int { total_force(@plays.of(side)) }

// The week of a candidate's first visit, if there was one.
pub fn Contest.arrival(self, side: Side) -> Int? { @plays.of(side).map(play => play.week).min() }

// Both candidates' cards, week by week.
pub fn Contest.in_order(self) -> List<Play> {
  claim is_permutation(result, @plays.rival + @plays.you)

  (@plays.rival + @plays.you).sorted_by(play => play.week)
}

pub type Reason = more_force | came_first | sitting_mayor
pub data Verdict { winner: Side, reason: Reason }

// The larger total wins. A tie goes to whoever came in an earlier week, or else to the mayor.
pub fn Contest.verdict(self) -> Verdict {
  spec yours = @plays.you.sum(play => play.force)
  spec theirs = @plays.rival.sum(play => play.force)
  spec you_came_first = any early in @plays.you {
    every other in @plays.rival { early.week < other.week }
  }

  spec they_came_first = any early in @plays.rival {
    every other in @plays.you { early.week < other.week }
  }

  claim (result.winner == :you) == (yours > theirs or (yours == theirs and you_came_first))
  claim (result.reason == :more_force) == (yours != theirs)
  claim (result.reason == :came_first) == (yours == theirs and (you_came_first or they_came_first))

  lead = @total(:you) - @total(:rival)
  if lead != 0 {
    return Verdict { winner: if lead > 0 { :you } else { :rival }, reason: :more_force }
  }

  if @came_first(:you) { return Verdict { winner: :you, reason: :came_first } }
  Verdict { winner: :rival, reason: if @came_first(:rival) { :came_first } else { :sitting_mayor } }
}

fn Contest.came_first(self, side: Side) -> Bool {
  week = @arrival(side) else return false
  @plays.of(side.other()).all(play => week < play.week)
}

pub fn Contest.winner(self) -> Side { @verdict().winner }

// The winner's cards that it took to win. The others are left out from the weakest up, for as long
// as the rest would still have won.
pub fn Contest.needed(self) -> List<Play> {
  claim @with_plays(@winner(), result).winner() == @winner()
  claim every play in result { @plays.of(@winner()).has(play) }
  claim every play in result { @loses_without(play, @winner(), result) }

  side = @winner()
  var kept = copy @plays.of(side)
  weakest_first = @plays.of(side).sorted_by(play => (play.force, -play.week))
  for tried, spare in weakest_first {
    invariant every play in kept {
      weakest_first[tried..].has(play) or @loses_without(play, side, kept)
    }

    rest = kept.filter(play => play != spare)
    prove every play in kept {
      if @loses_without(play, side, kept) { @loses_without(play, side, rest) }
    } by {
      fewer_cards_still_lose(self, side, kept, play, spare)
    }

    if @with_plays(side, rest).winner() == side { kept = rest }
  }

  kept
}

spec fn Contest.loses_without(self, play: Play, side: Side, plays: List<Play>) -> Bool {
  @with_plays(side, plays.filter(other => other != play)).winner() != side
}

fn Contest.with_plays(self, side: Side, plays: List<Play>) -> Contest {
  claim result.plays.of(side) == plays and result.plays.of(side.other()) == @plays.of(side.other())

  Contest {
    district: @district,
    plays: if side == :you {
      Both { you: plays, rival: @plays.rival }
    } else {
      Both { you: @plays.you, rival: plays }
    },
  }
}

// A card is wasted if it went to a lost cause, or if the district would have been won without it.
pub type Fate = needed | overkill | lost_cause

pub fn Contest.fate(self, side: Side, play: Play) -> Fate {
  claim (result == :lost_cause) == (side != @winner())
  claim (result == :needed) == (side == @winner() and @needed().has(play))

  if side != @winner() { return :lost_cause }
  if @needed().has(play) { :needed } else { :overkill }
}

pub fn Contest.wasted(self, side: Side) -> List<Play> {
  claim if side != @winner() { result == @plays.of(side) }
  claim if side == @winner() {
    result == @plays.of(side).filter(play => not @needed().has(play))
  }

  @plays.of(side).filter(play => @fate(side, play) != :needed)
}

// Every district's contest, in the order that they're counted.
pub fn contests(plays: Both<List<Play>>) -> List<Contest> {
  claim result.map(contest => contest.district) == District.all
  claim result.sum(contest => contest.district.seats) == total_seats
  claim every contest in result {
    contest.plays.you == plays.you.filter(play => play.district == contest.district)
      and contest.plays.rival == plays.rival.filter(play => play.district == contest.district)
  }

  District.all.map(district => Contest(district, plays))
}

pub fn seats(contests: [Contest], side: Side) -> Int {
  claim result == contests.filter(it => it.verdict().winner == side).sum(it => it.district.seats)

  contests.sum(contest => if contest.winner() == side { contest.district.seats } else { 0 })
}

// Every seat goes to one candidate or the other, and there's never a hung council. This holds of
// any cards, such as those of a recount in hindsight, while `Game.winner` covers only a real game.
pub proof fn someone_wins(plays: Both<List<Play>>) {
  spec yours = seats(contests(plays), :you)
  spec theirs = seats(contests(plays), :rival)
  claim yours + theirs == total_seats
  claim (yours >= majority) != (theirs >= majority)

  seats_are_shared(contests(plays))
}

// Once some of the districts have been counted, neither candidate has more seats than they'll end
// with, so only the one who wins can have a majority.
pub proof fn majorities_last(all: [Contest], counted: Int) {
  require all.sum(contest => contest.district.seats) == total_seats and 0 <= counted <= all.size
  claim seats(all, :you) + seats(all, :rival) == 35
  claim every side: Side { seats(all[..counted], side) <= seats(all, side) }

  seats_are_shared(all)
  prove identical(all, all[..counted] + all[counted..])
}
