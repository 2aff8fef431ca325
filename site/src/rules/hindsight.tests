import ./helpers { all_love, move }
import ./deck { Stunt }

// You hold 15 seats. The mayor has a pie, worth 8, in each of the districts given.
fn miss_against(theirs: [District], last: Move) -> NearMiss? {
  yours: List<Move> = [move(:pie, :grumble), move(:pie, :crumpet), move(:handshake, :grumble), last]
  moves = Both { you: yours, rival: theirs.map(district => move(:pie, district)) }
  near_miss(moves, all_love(:baby), :you)
}

test "the latest card that could have won is found, with the seats that it would have made" {
  spare = move(:pie, :grumble)
  miss = miss_against([:soggy], spare) else panic("Gull's End was empty")
  expect miss == NearMiss { position: 3, move: spare, better: :gull, seats: 19 }
  expect miss.week() == 2
}

test "a card is no near miss if its own district would be lost without it" {
  moves: Both<List<Move>> = Both { you: [move(:pie, :grumble), move(:pie, :crumpet)], rival: [] }
  expect near_miss(moves, all_love(:baby), :you) is none
}

test "the smallest district can be the only one that a card could have won" {
  // You have 17 seats and a card to spare. The mayor has two pies everywhere else but the Nubbin.
  spare = move(:handshake, :grumble)
  yours: List<Move> = [move(:pie, :grumble), move(:pie, :smug), move(:pie, :gull), spare]
  theirs = [District.soggy, :wallow, :crumpet].flat_map(it => [move(:pie, it), move(:pie, it)])
  expect near_miss(Both { you: yours, rival: theirs }, all_love(:baby), :you)
    == NearMiss { position: 3, move: spare, better: :nubbin, seats: 19 }
}

test "the mayor can have a near miss too" {
  yours: List<Move> = [move(:handshake, :grumble), move(:pie, :crumpet), move(:baby, :soggy)]
  lost = move(:pie, :nubbin)
  miss = near_miss(Both { you: yours, rival: [lost] }, all_love(:baby), :rival)

  // The pie would have tied Old Crumpet in the same week, and a tie like that is the mayor's.
  expect miss == NearMiss { position: 0, move: lost, better: :crumpet, seats: 24 }
}

test "a card that's tried elsewhere takes its band with it" {
  // You hold 15 seats, and your three pies in Gull's End make 21. So it takes a full 12 to pass the
  // mayor, who came first and has 32 there.
  earlier = [move(:baby, :grumble)]
    + List.filled(10, move(:handshake, :crumpet))
    + List.filled(3, move(:pie, :gull))
  stunts = [Stunt.pie, :baby, :handshake, :handshake, :handshake, :handshake]
  theirs = stunts.map(stunt => move(stunt, :gull)) + [move(:pie, :soggy)]
  last = move(:pie, :crumpet, favor: :band)
  expect near_miss(Both { you: earlier + [last], rival: theirs }, all_love(:pie), :you)
    == NearMiss { position: 14, move: last, better: :gull, seats: 19 }

  plain = Both { you: earlier + [move(:pie, :crumpet)], rival: theirs }
  expect near_miss(plain, all_love(:pie), :you)?.better == District.smug
}
