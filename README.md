# Running Out of Babies

A card game of hidden campaigns and shaky polls. You have five weeks to unseat the mayor of
St. Dither, with handshakes, pie contests and a very limited supply of babies to kiss. Election
night turns over every card, and the morning paper shows what was wasted, what the polls missed,
and whether one card would have changed it all.

    stet run --watch    # serves it at http://127.0.0.1:8080
    stet release        # writes the site to site/dist, to be served at the top of a site

It's written in Stet, whose pages are experimental. It has been tried only in Chromium, and needs
Node 22.15 or later to run or test.

## How to play

Choose one of three mayors. Each week, play three of your five cards: click a card and then a
district, or drag it there. On a keyboard, A, S, D, F and G pick a card, a district's number of
seats plays it there, Z takes it back and E ends the week.

The game is saved in the browser as you go. After an election, "Challenge a friend" copies a link
to the same deal. Your record against a mayor counts the first time that you finish each deal.

## The rules

- **Seats.** The seven districts have 2 to 8 seats, 35 in all, and 18 win.
- **One deck.** Both candidates draw in turn from the same 34 cards, which are never reshuffled.
  Each card is played at most once.
- **Force.** A handshake is worth 4, a pie contest 8 and a baby 12. Each district has a soft spot
  for one of them, which is worth 4 more there.
- **Going stale.** A stunt loses half of that for each time that you've done it in the district,
  and a quarter for each time in a district next door. It always keeps a quarter.
- **Polls.** After each week, a poll gives both candidates' totals in every district, each off by
  up to 5.
- **The count.** The larger exact total takes all of a district's seats. **A tie goes to whoever
  first played there in an earlier week, and otherwise to the sitting mayor,** who also keeps a
  district that nobody visits.
- **Waste.** All the loser's cards in a district are wasted. So are the winner's weakest ones, for
  as long as the rest, at the force that they had, would still have won.
- **The mayor** works out from the polls how likely each district is to decide the majority, and
  plays where a card adds most to that chance, give or take a whim. A mayor knows only the polls,
  the soft spots and their own cards.

The brief left three things open, which were decided like this. "A single deck" is one that both
candidates share. It's stacked so that each draws 8 handshakes, 6 pies and 3 babies, in a random
order, so that a lucky deal doesn't settle the election. And only your own stunts go stale on you,
so you always know your exact totals.

## What's proved

`stet prove` shows these for every game. They say nothing of a call that panics, as one would on
numbers far larger than a game can reach.

- No card is played twice, by one candidate or by both, and each plays only cards that they drew.
  Playing a week never changes the deck.
- A week is accepted exactly when the campaign isn't over and both plans are three different cards
  from the candidates' hands. A week that's refused changes nothing.
- A card is worth at least 1. It's worth less than when fresh exactly when its candidate has
  already done that stunt in the district or next door. How much less is only tested.
- A district's totals are the sums of the cards played there, and its winner follows from them and
  the tiebreak above. Every seat goes to someone, and exactly one candidate has a majority.
- A district's winner would still have won it with only the cards that aren't marked as wasted.
  That every card which could be spared is marked is only tested.
- Each new poll is within 5 of the truth. That polls are in fact noisy is only tested.
- The mayor's cards follow from the deal's number, which seeds the whims, and from a briefing. That
  briefing stays the same whatever you hold, wherever you've played and whatever is left in the
  deck, so long as the polls do. The same is true of your briefing, and the count gives nothing
  until the last week is over.
- When the paper names a card that would have changed the result, it has been checked by a recount
  that gives the loser a majority. Moving the card for that recount, and the search, are only
  tested.

## What's only tested

- That the mayor favors swing districts, that the three mayors get harder, and that a mayor's plan
  is always legal. The plan is also checked every week.
- That both candidates draw the same mix, and hold five cards each week.
- That districts touch on the map just where the rules say that they do.
- All that the page shows and does: totals, polls, bars, charts and headlines, clicking, tapping,
  dragging and keys, saving, links, two tabs at once, and fitting a phone.

The mayor's cards are in the browser's storage, so someone who wants to peek can.

## The code

| Where | What |
|-|-|
| site/src/rules | The rules and the mayor, with no vars or views. Start at campaign.stet |
| site/src/state.stet | The saved game, and the card that's been picked up |
| site/src/views | The screens and drawings, each with its style sheet beside it |
| saved | The layout of a saved game, which `stet accept` records |

The page uses Stet's look, data_table, dialog, toasts, tooltips, shortcuts and icons. From
extra/sortable it uses only `dragging`. Its lists and boards put rows in order, while a card here
is dropped on a shape on a map, and keeps its place in the hand until the week ends.
