// The arithmetic of a close race. Lists here have one item for each district, in District's order.
import ./island { District, majority, total_seats }

// The chance of carrying a district, given an expected lead and how far off that may be. This
// S-curve needs only a square root, so every browser works out the same digits.
pub fn chance_to_carry(lead: F64, doubt: F64) -> F64 {
  0.5 + 0.5 * lead / (lead * lead + doubt * doubt).sqrt()
}

// The chance that a district decides the election, which it does when the other six leave a
// candidate short of a majority by no more than its seats.
pub fn swing(district: District, chances: [F64]) -> F64 {
  spread = seat_spread(chances, leaving_out: district)
  var sum = 0.0
  for seats in majority - district.seats..majority { sum += spread[seats] }
  sum
}

pub fn chance_of_majority(chances: [F64]) -> F64 {
  var sum = 0.0
  for chance in seat_spread(chances, leaving_out: none)[majority..] { sum += chance }
  sum
}

// For each number of seats, the chance of winning just that many.
fn seat_spread(chances: [F64], leaving_out: District?) -> List<F64> {
  var spread = List.filled(total_seats + 1, 0.0)
  spread[0] = 1.0
  for district in District.all {
    if district == leaving_out { continue }
    chance = chances[Int(district)]
    for seats in reverse 0..=total_seats {
      without = if seats >= district.seats { spread[seats - district.seats] } else { 0.0 }
      spread[seats] = spread[seats] * (1.0 - chance) + without * chance
    }
  }

  spread
}
