fn deck_for(seed: Int) -> Deck {
  var rng = random.new(seed)
  Deck.shuffled(edit rng)
}

fn draws(deck: Deck, side: Side) -> List<Stunt> {
  var stunts = List<Stunt>()
  for number in 0..deck_size {
    if drawer(number) == side { stunts.push(deck.card(number).stunt) }
  }

  stunts
}

test "each candidate draws eight handshakes, six pie contests and three babies" (seed: Int) {
  for side in Side.all {
    drawn = draws(deck_for(seed), side)
    expect Stunt.all.map(stunt => drawn.count(it => it == stunt)) == [8, 6, 3]
  }
}

test "the order differs between the candidates, and between deals" {
  expect draws(deck_for(1), :you) != draws(deck_for(1), :rival)
  expect draws(deck_for(1), :you) != draws(deck_for(2), :you)
}
