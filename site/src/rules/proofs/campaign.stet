// Lemmas that count the cards in a hand.
part of campaign

// Each card that a candidate has drawn is either in their hand or has been played, and not both.
proof fn held_or_played(side: Side, moves: [Move], drawn: Int, is_counted: fn(Int) -> Bool) {
  require moves.all_distinct(move => move.card.number)
  require every move in moves {
    is_theirs(move.card.number, side) and move.card.number < drawn
  }

  claim range_list(0, drawn).count(n => is_held(n, side, moves) and is_counted(n))
      + moves.count(move => is_counted(move.card.number))
    == range_list(0, drawn).count(n => is_theirs(n, side) and is_counted(n))

  if moves.last() is some(last) {
    earlier = moves[..moves.size - 1]
    held_or_played(side, earlier, drawn, is_counted)
    count_differs_at(
      range_list(0, drawn),
      last.card.number,
      n => is_held(n, side, moves) and is_counted(n),
      n => is_held(n, side, earlier) and is_counted(n),
    )
  }
}

proof fn half_are_theirs(side: Side, drawn: Int) {
  require drawn >= 0 and drawn % 2 == 0
  claim range_list(0, drawn).count(n => is_theirs(n, side)) == drawn / 2

  if drawn > 0 { half_are_theirs(side, drawn - 2) }
}

proof fn count_of_filter(numbers: [Int], first: fn(Int) -> Bool, second: fn(Int) -> Bool) {
  claim numbers.filter(first).count(second) == numbers.count(n => first(n) and second(n))
}
