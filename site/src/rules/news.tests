import ./sides { Both }

fn poll_of(rival: List<Int>) -> Poll { Poll(Both { you: List.filled(7, 0), rival }) }

test "the story is the largest rise since the last poll, and not the largest figure" {
  polls = [poll_of([0, 2, 0, 0, 0, 0, 30]), poll_of([0, 11, 0, 7, 0, 0, 33])]
  expect surge(polls[..1], :rival) == Trend { district: :grumble, before: 0, now: 30 }
  expect surge(polls, :rival) == Trend { district: :soggy, before: 2, now: 11 }
}

test "there's no story in a rise that's within the margin of error, or before the first poll" {
  expect surge([poll_of([5, 0, 0, 0, 0, 0, 0])], :rival) is none
  expect surge([poll_of([9, 0, 0, 0, 0, 0, 0])], :you) is none
  expect surge([], :rival) is none
}
