import ./helpers { all_love, move }
import ./poll { Poll, PrivatePoll }
import ./sides { Both }

fn poll_of(rival: List<Int>) -> Poll { Poll(Both { you: List.filled(7, 99), rival }) }

test "your totals, with this week's cards, are set against the mayor's latest figures" {
  briefing = Briefing {
    soft_spots: all_love(:handshake),
    hand: [],
    moves: [move(:baby, :nubbin), move(:baby, :soggy), move(:pie, :gull)],
    polls: [poll_of(List.filled(7, 50)), poll_of([6, 7, 17, 5, 6, 0, 30])],
  }

  all = outlooks(briefing, [move(:pie, :gull)])
  expect all.map(outlook => outlook.yours) == [12, 12, 12, 0, 0, 0, 0]
  expect all.map(outlook => outlook.lean())
    == [:ahead, :unsure, :unsure, :unsure, :behind, :unsure, :behind]
  expect Lean.all.map(lean => seats_leaning(all, lean)) == [2, 19, 14]
}

test "a private poll is used with no margin, in its own week alone" {
  var briefing = Briefing {
    soft_spots: all_love(:handshake),
    hand: [],
    moves: [move(:baby, :nubbin), move(:baby, :soggy), move(:baby, :gull)],
    polls: [poll_of(List.filled(7, 0))],
    private_poll: PrivatePoll { week: 2, totals: [11, 12, 13, 0, 1, 0, 0] },
  }

  expect outlooks(briefing, []).map(outlook => outlook.lean())
    == [:ahead, :unsure, :behind, :unsure, :behind, :unsure, :unsure]
  briefing.polls.push(poll_of(List.filled(7, 0)))
  expect Lean.all.map(lean => seats_leaning(outlooks(briefing, []), lean)) == [9, 26, 0]
}
