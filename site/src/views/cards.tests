import ../rules/deck { Stunt }

test "no two cards share a caption, whoever draws them" {
  all = Stunt.all.flat_map(stunt => List.filled_by(deck_size, number => caption(Card {
    number,
    stunt,
  })))

  expect Set.of(all).size == 3 * 34
}
