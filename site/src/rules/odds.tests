test "a level race is a coin toss, and a lead matters less when there's more doubt" {
  expect chance_to_carry(0.0, 5.0) == 0.5
  expect chance_to_carry(3.0, 4.0) == 0.8
  expect 0.5 < chance_to_carry(3.0, 20.0) < 0.6
  expect chance_to_carry(-30.0, 4.0) < 0.01
}

test "a small district swings the election when the others are split, and a large one may not" {
  // The certain wins are 8, 6 and 3 seats, so the Nubbin's 2 would make 19.
  chances = [0.5, 1.0, 0.0, 0.0, 1.0, 0.0, 1.0]
  expect swing(:nubbin, chances) == 1.0
  expect swing(:smug, chances) == 0.5
  expect swing(:grumble, [0.0, 0.0, 0.0, 1.0, 1.0, 1.0, 0.5]) == 0.0
}

// Goes through all 128 ways that the districts could fall.
fn plain_swing(district: District, chances: [F64]) -> F64 {
  var sum = 0.0
  for outcome in 0..128 {
    var chance = 1.0, seats = 0
    for i, other in District.all {
      is_won = (outcome >> i) & 1 == 1
      chance *= if is_won { chances[i] } else { 1.0 - chances[i] }
      if is_won and other != district { seats += other.seats }
    }

    if seats < 18 and seats + district.seats >= 18 { sum += chance }
  }

  sum
}

test "the swing agrees with a count of every outcome" (district: District, levels: [u8; 7]) {
  chances = levels.map(level => F64(level) / 255.0)
  expect (swing(district, chances) - plain_swing(district, chances)).abs() < 1e-9
}

test "a majority takes eighteen seats" {
  expect chance_of_majority([0.25, 1.0, 0.0, 0.0, 1.0, 0.0, 1.0]) == 0.25
  expect chance_of_majority([0.0, 1.0, 0.0, 0.0, 0.0, 1.0, 1.0]) == 1.0
  expect chance_of_majority(List.filled(7, 0.5)) == 0.5
}
