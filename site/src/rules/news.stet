// What the newspaper makes of the polls. It knows nothing else, so it can be as wrong as they are.
import ./island { District }
import ./poll { Poll, margin_of_error }
import ./sides { Side }

// A candidate's latest figure in a district, and the one before it.
pub data Trend { district: District, before: Int, now: Int }

pub fn Trend.change(self) -> Int { @now - @before }

pub fn trend(polls: [Poll], side: Side, district: District) -> Trend {
  figures = polls.map(poll => poll.figure(side, district))
  Trend { district, before: figures.get(figures.size - 2) else 0, now: figures.last() else 0 }
}

// The candidate's largest rise, if that's more than the margin of error.
pub fn surge(polls: [Poll], side: Side) -> Trend? {
  largest = try District.all.map(district => trend(polls, side, district)).max_by(it => it.change())
  if largest.change() > margin_of_error { largest } else { none }
}
