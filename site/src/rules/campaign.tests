fn campaign_for(seed: Int) -> Campaign {
  var rng = random.new(seed)
  Campaign(edit rng)
}

fn send(cards: [Card]) -> List<Move> { cards.map(card => Move { card, district: :smug }) }

fn first_three(campaign: Campaign, side: Side) -> List<Move> { send(campaign.hand(side)[..3]) }

fn play(edit campaign: Campaign, yours: List<Move>) -> Bool {
  var rng = random.new(0)
  campaign.play_week(Both { you: yours, rival: first_three(campaign, :rival) }, edit rng)
}

fn numbers(cards: [Card]) -> List<Int> { cards.map(card => Int(card.number)) }

test "the candidates draw in turn, keep what they don't play, and top up to five" {
  var campaign = campaign_for(1)
  expect numbers(campaign.hand(:you)) == [0, 2, 4, 6, 8]
  expect numbers(campaign.hand(:rival)) == [1, 3, 5, 7, 9]
  hand = campaign.hand(:you)
  expect play(edit campaign, send([hand[4], hand[0], hand[2]]))
  expect numbers(campaign.hand(:you)) == [2, 6, 10, 12, 14]
  expect numbers(campaign.hand(:rival)) == [7, 9, 11, 13, 15]
}

test "a week has to be three different cards from your own hand" {
  var campaign = campaign_for(1)
  spent = campaign.hand(:you)[0]
  expect play(edit campaign, first_three(campaign, :you))
  [a, b, c, d, _] = campaign.hand(:you) else panic("a hand has five cards")
  forged = Card { number: c.number, stunt: if c.stunt == :baby { :pie } else { :baby } }
  for third in [a, spent, forged, campaign.hand(:rival)[0], campaign.deck.card(16)] {
    expect not play(edit campaign, send([a, b, third]))
  }

  expect not play(edit campaign, send([a, b]))
  expect not play(edit campaign, send([a, b, c, d]))
  expect play(edit campaign, send([a, b, c]))
}

test "five weeks use up the deck, and only then are the cards turned over" (seed: Int) {
  var campaign = campaign_for(seed)
  var rng = random.new(seed)
  for _ in 0..5 {
    expect campaign.count() is none
    expect campaign.hand(:you).size == 5 and campaign.hand(:rival).size == 5
    chosen = rng.sample(campaign.hand(:you), 3)
    expect play(edit campaign, send(chosen))
  }

  expect campaign.hand(:you).size == 2
  leftovers = Both { you: send(campaign.hand(:you)), rival: send(campaign.hand(:rival)) }
  expect not campaign.play_week(leftovers, edit rng)
  count = campaign.count() else panic("the campaign is over")
  expect count.map(contest => contest.plays.you.size) == [0, 0, 0, 15, 0, 0, 0]
  expect count.map(contest => contest.plays.rival.size) == [0, 0, 0, 15, 0, 0, 0]
}
