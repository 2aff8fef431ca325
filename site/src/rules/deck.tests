fn deck_for(seed: Int) -> Deck {
  var rng = random.new(seed)
  Deck.shuffled(edit rng)
}

fn draws(deck: Deck, side: Side) -> List<Stunt> {
  var stunts = List<Stunt>()
  for number in 0..deck_size {
    if drawer(number) == side { stunts.push(deck.card(number).stunt) }
  }

  stunts
}

test "each candidate draws eight handshakes, six pie contests and three babies" (seed: Int) {
  for side in Side.all {
    drawn = draws(deck_for(seed), side)
    expect Stunt.all.map(stunt => drawn.count(it => it == stunt)) == [8, 6, 3]
  }
}

test "the order differs between the candidates, and between deals" {
  expect draws(deck_for(1), :you) != draws(deck_for(1), :rival)
  expect draws(deck_for(1), :you) != draws(deck_for(2), :you)
}

fn is_readable(stunts: [Stunt]) -> Bool {
  names = stunts.map(stunt => `"` + stunt.name + `"`).join(",")
  json.try_decode<Deck>(`{"stunts":[` + names + "]}") is not none
}

test "a saved deck is read only if each candidate still draws that mix" (
  seed: Int,
  a: CardNumber,
  b: CardNumber,
  stunt: Stunt,
) {
  dealt = deck_for(seed).stunts
  var changed = copy dealt, swapped = copy dealt
  changed[a] = stunt
  swapped.swap(a, b)
  expect is_readable(changed) == (dealt[a] == stunt)
  expect is_readable(swapped) == (dealt[a] == dealt[b] or a % 2 == b % 2)
}
