import ./helpers { all_love, move }

fn forces(moves: [Move], loved: Stunt = :handshake) -> List<Int> {
  score(moves, all_love(loved)).map(play => play.force)
}

test "a fresh stunt is worth 4, 8 or 12, and 4 more in a district that loves it" {
  moves = [move(:handshake, :smug), move(:pie, :smug), move(:baby, :smug)]
  expect forces(moves, loved: :handshake) == [8, 8, 12]
  expect forces(moves, loved: :pie) == [4, 12, 12]
  expect forces(moves, loved: :baby) == [4, 8, 16]
}

test "a repeat in the same district loses half, and then all but a quarter" {
  expect forces(List.filled(4, move(:pie, :smug))) == [8, 4, 2, 2]
  expect forces(List.filled(3, move(:baby, :smug)), loved: :baby) == [16, 8, 4]
}

test "each repeat next door costs a quarter, and one further off costs nothing" {
  moves = [move(:pie, :gull), move(:pie, :nubbin), move(:pie, :grumble), move(:pie, :smug)]
  expect forces(moves) == [8, 8, 6, 4]
}

test "repeats here and next door add up" {
  expect forces([move(:baby, :nubbin), move(:baby, :crumpet), move(:baby, :nubbin)]) == [12, 9, 3]
}

test "three moves make a week" {
  plays = score(List.filled(7, move(:pie, :smug)), all_love(:pie))
  expect plays.map(play => play.week) == [1, 1, 1, 2, 2, 2, 3]
}

test "a later move never changes what an earlier one was worth" (moves: List<Move>, last: Move) {
  expect forces(moves + [last])[..moves.size] == forces(moves)
}

test "support counts only the district's own plays" {
  plays = score([move(:pie, :gull), move(:baby, :smug), move(:baby, :gull)], all_love(:handshake))
  expect District.all.map(district => support(plays, district)) == [0, 0, 17, 12, 0, 0, 0]
}

test "a card with the band loses nothing, but still makes the next one stale" {
  expect forces([move(:pie, :gull), move(:pie, :smug, favor: :band), move(:pie, :wallow)])
    == [8, 8, 6]
  expect forces(
    List.filled(3, move(:baby, :smug)) + [move(:baby, :smug, favor: :band)],
    loved: :baby,
  ) == [16, 8, 4, 16]
}

test "a hushed card goes stale, makes others stale and counts, but the newspaper can't see it" {
  moves = [move(:pie, :smug), move(:pie, :smug, favor: :hush_up), move(:pie, :smug)]
  expect forces(moves) == [8, 4, 2]
  plays = score(moves, all_love(:handshake))
  expect (support(plays, :smug), public_support(plays, :smug)) == (14, 10)
}

test "a repeat is stale even where it's loved, unless it has the band" {
  moves = [
    move(:baby, :smug), move(:pie, :smug), move(:pie, :gull), move(:baby, :smug),
    move(:pie, :smug, favor: :band), move(:baby, :smug, favor: :band),
  ]
  expect score(moves, all_love(:pie)).map(play => play.reception(all_love(:pie)))
    == [:plain, :loved, :stale, :stale, :loved, :plain]
}
