import ./force { score }
import ./helpers { all_love, move }

test "a figure can be off by anything up to five, either way, but is never below zero" {
  yours = score([move(:baby, :smug)], all_love(:pie))
  theirs = score([move(:baby, :gull)], all_love(:baby))
  var rng = random.new(1)
  var polls = List<Poll>()
  for _ in 0..200 {
    polls.push(Poll.take(Both { you: yours, rival: theirs }, edit rng))
  }

  expect seen(polls, :you, :smug) == [7, 8, 9, 10, 11, 12, 13, 14, 15, 16, 17]
  expect seen(polls, :rival, :gull) == [11, 12, 13, 14, 15, 16, 17, 18, 19, 20, 21]
  expect seen(polls, :rival, :smug) == [0, 1, 2, 3, 4, 5]
}

fn seen(polls: [Poll], side: Side, district: District) -> List<Int> {
  var figures = List<Int>()
  for figure in Set.of(polls.map(poll => poll.figure(side, district))) { figures.push(figure) }
  figures.sorted()
}

test "a district whose only card is hushed polls as if nobody had come" {
  hushed = score([move(:baby, :smug, favor: :hush_up)], all_love(:pie))
  var rng = random.new(1)
  polls = List.filled_by(200, _ => Poll.take(Both { you: hushed, rival: hushed }, edit rng))
  for side in Side.all { expect seen(polls, side, :smug) == [0, 1, 2, 3, 4, 5] }
}
