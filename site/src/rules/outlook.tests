import ./helpers { all_love, move }
import ./poll { Poll }
import ./sides { Both }

fn poll_of(rival: List<Int>) -> Poll { Poll(Both { you: List.filled(7, 99), rival }) }

test "your totals, with this week's cards, are set against the mayor's latest figures" {
  briefing = Briefing {
    soft_spots: all_love(:handshake),
    hand: [],
    moves: [move(:baby, :nubbin), move(:baby, :soggy), move(:pie, :gull)],
    polls: [poll_of(List.filled(7, 50)), poll_of([6, 7, 17, 5, 6, 0, 30])],
  }

  all = outlooks(briefing, [move(:pie, :gull)])
  expect all.map(outlook => outlook.yours) == [12, 12, 12, 0, 0, 0, 0]
  expect all.map(outlook => outlook.lean())
    == [:ahead, :unsure, :unsure, :unsure, :behind, :unsure, :behind]
  expect Lean.all.map(lean => seats_leaning(all, lean)) == [2, 19, 14]
}
