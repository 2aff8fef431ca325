// A lemma that counts repeats.
part of force

proof fn repeats_ignore_favors(x: Move, y: Move, a: [Move], b: [Move]) {
  require x.card == y.card and x.district == y.district and a.size == b.size
  require every i, move in a { move.card == b[i].card and move.district == b[i].district }
  claim a.count(other => x.repeats_here(other)) == b.count(other => y.repeats_here(other))
  claim a.count(other => x.repeats_next_door(other)) == b.count(other => y.repeats_next_door(other))

  if a.size > 0 { repeats_ignore_favors(x, y, a[1..], b[1..]) }
}
