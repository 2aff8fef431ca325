// The one deck that both candidates draw from. It's shuffled once, and then never changes.
import json { Json }
import random
import ./sides { Side }

// `share` is how many of the stunt each candidate draws in a whole campaign.
pub table Stunt | title: Str    | noun: Str     | plural: Str    | force: Int | share: Int {
  handshake     | "Shake hands" | "handshake"   | "handshakes"   | 4          | 8
  pie           | "Pie contest" | "pie contest" | "pie contests" | 8          | 6
  baby          | "Kiss a baby" | "baby kiss"   | "baby kisses"  | 12         | 3
}

claim Stunt.handshake.share == 8 and Stunt.pie.share == 6 and Stunt.baby.share == 3

pub const deck_size = 34

// A card's number is its place in the deck, counting from the top.
pub type CardNumber = Int where 0 <= it < deck_size
pub data Card { key number: CardNumber, stunt: Stunt }

// The candidates draw in turn.
pub fn drawer(number: CardNumber) -> Side {
  if number % 2 == 0 { :you } else { :rival }
}

pub type Deck { stunts: List<Stunt> }
  claim @stunts.size == deck_size
  claim is_fair_share(drawn_by(:you, @stunts)) and is_fair_share(drawn_by(:rival, @stunts))

pub Deck is Json

// All that a candidate draws in a campaign, in order.
fn drawn_by(side: Side, stunts: [Stunt]) -> List<Stunt> {
  require stunts.size == deck_size

  List.filled_by(deck_size / 2, turn => stunts[2 * turn + Int(side)])
}

fn is_fair_share(stunts: [Stunt]) -> Bool {
  Stunt.all.all(stunt => stunts.count(it => it == stunt) == stunt.share)
}

// The deck is stacked so that both candidates draw the same mix, each in an order of their own.
// Otherwise a lucky run of babies would settle most elections.
pub fn Deck.shuffled(edit rng: random.Rng) -> Deck {
  yours = shuffled_share(edit rng)
  theirs = shuffled_share(edit rng)
  Deck {
    stunts: List.filled_by(deck_size, n => if n % 2 == 0 { yours[n / 2] } else { theirs[n / 2] }),
  }
}

const one_share: List<Stunt> = Stunt.all.flat_map(stunt => List.filled(stunt.share, stunt))

fn shuffled_share(edit rng: random.Rng) -> List<Stunt> {
  claim result.size == deck_size / 2 and is_fair_share(result)

  var stunts = copy one_share
  rng.shuffle(edit stunts)
  stunts
}

pub fn Deck.card(self, number: CardNumber) -> Card { Card { number, stunt: @stunts[number] } }

// How many of a stunt a candidate draws from this part of the deck.
pub spec fn Deck.supply(self, side: Side, stunt: Stunt, from: Int, to: Int) -> Int {
  range_list(from, to).count(number => is_theirs(number, side) and @has_at(number, stunt))
}

// The challenger draws the even cards, and the mayor the odd ones.
pub spec fn is_theirs(number: Int, side: Side) -> Bool { (number % 2 == 0) == (side == :you) }

pub spec fn Deck.has_at(self, number: Int, stunt: Stunt) -> Bool { @stunts.get(number) == stunt }

pub proof fn supplies_are_equal(deck: Deck, side: Side, stunt: Stunt) {
  claim deck.supply(side, stunt, 0, deck_size) == stunt.share

  supply_so_far(deck, side, stunt, deck_size / 2)
}

proof fn supply_so_far(deck: Deck, side: Side, stunt: Stunt, turns: Int) {
  require 0 <= turns <= deck_size / 2
  claim deck.supply(side, stunt, 0, 2 * turns)
    == drawn_by(side, deck.stunts)[..turns].count(it => it == stunt)

  if turns > 0 { supply_so_far(deck, side, stunt, turns - 1) }
}
