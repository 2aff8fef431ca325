# Running Out of Babies

Running Out of Babies is a card game for one player, which runs in a web browser. You have five
weeks to unseat the mayor of St. Dither, with handshakes, pie contests and a very limited supply of
babies to kiss. You both play your cards face down in the island's seven districts, and only shaky
polls hint at where the other has gone. Election night turns over every card, and the morning paper
shows what was wasted, what the polls missed, and whether one card would have changed it all.

## Run it

The game is written in Stet, whose pages are experimental. You need Stet, and Node 22.15 or later.
Run this command from the top of the project.

    stet run --watch

Then try a first week.

1. Open <http://127.0.0.1:8080/?deal=4242&mayor=plumb>, and press "Start the campaign". A deal's
   number settles the shuffle, so you'll get the same cards as this example.
2. Type `F 6 S 7 A 8 E`. Each letter picks a card, and the number after it sends that card to the
   district with that many seats. The E ends the week.
3. The page now says "Week 2 of 5" and "2 babies left". The map gives you 16 in Nether Wallow, 12 in
   Old Crumpet and 8 in Port Grumble. The newspaper's headline is "Mayor sighted in Gull's End", and
   its forecast of the seats reads "Yours 13", "Too close 18" and "Mayor's 4".

To publish the game, run `stet release`, and serve site/dist at the top of a site.

## How to play

Choose one of three mayors. Barnaby Plumb is the easiest, Odette Crake is harder, and Cornelius Vane
is the hardest. Each week, play three of your five cards, and then press "End the week". To play a
card, click it and then a district, or drag it there. While you hold a card, each district shows
what it would be worth there.

"Favors", beside your hand, shows which favors you have left, says why one can't be used, and keeps
your private poll's figures. "Restart week" starts the week over without asking, and says what it
did or why it can't.

| Key | What it does |
|-|-|
| A, S, D, F, G | Each picks one of your five cards. |
| 2 to 8 | Each plays that card in the district with that many seats. |
| Z | It takes back the last card that you laid. |
| B, H | These put the band or the hush-up on your last card. Further presses move it along, and then take it off. |
| P | It asks for the private poll. |
| X | It starts the week over. |
| E | It ends the week. |

After the fifth week, the districts are counted one at a time. In the morning paper, "Challenge a
friend" copies a link to the same deal against the same mayor.

## The rules

### The election

- **Seats.** The seven districts have 2 to 8 seats each, which makes 35 in all, and 18 win.
- **The deck.** Both candidates draw in turn from the same 34 cards, which are never reshuffled, and
  each card is played at most once. The deck is stacked so that each candidate draws 8 handshakes,
  6 pies and 3 babies, in a random order.
- **Force.** A handshake is worth 4, a pie contest 8 and a baby 12. Each district has a soft spot
  for one of them, which is worth 4 more there.
- **Going stale.** A stunt loses half of that force for each time that you've done it in the
  district, and a quarter for each time in a district next door. It always keeps a quarter. Only
  your own stunts go stale on you, so you always know your exact totals.
- **Polls.** After each week, the newspaper's poll gives both candidates' totals in every district,
  each off by up to 5. The newspaper reports the largest rise of more than 5, so it may be fooled by
  its own polls.
- **The count.** The larger exact total takes all of a district's seats. **A tie goes to whoever
  first played there in an earlier week, and otherwise to the sitting mayor,** who also keeps a
  district that nobody visits.
- **Waste.** All the loser's cards in a district are wasted. So are the winner's weakest ones, for
  as long as the rest, at the force that they had, would still have won.

The brief, SPEC.md, left three of those open, and they were decided here. The deck is shared, it's
stacked so that a lucky deal doesn't settle the election, and the mayor's stunts don't spoil yours.

### Favors

You have three favors. Each can be used once a campaign, and only one in any week. The band and the
hush-up go on a card that you've laid this week. Until the week ends you can move one or take it
off, and taking its card back frees it. When the morning paper tries a card in another district, its
favor goes with it.

- **The brass band** keeps its card from losing anything to staleness. The card still counts as a
  repeat for later ones.
- **The hush-up** keeps its card's force out of the newspaper's polls for good, and that includes
  the exit poll. The card counts as usual for totals, staleness, ties and waste. The map and the
  weekly forecast use your exact totals, so they count your own hushed card. The exit poll's seats
  don't, and a second line gives them with it, or says that it changes no call.
- **The private poll** can be taken from week 2. It shows the mayor's exact totals at the end of
  last week, with any hushed card. That week, the map and the forecast use those totals with no
  margin, and call level totals too close. Afterwards you can still read them, with their week. The
  page asks before you take it, since nothing gives it back.

### Starting the week over

Starting the week over returns the cards that you've laid to their places in your hand, frees a band
or a hush-up that's on one, and puts down a card that you've picked up. You can do it as often as
you like, until the fifth week has been played. It changes nothing else, and the plans that you
cleared don't affect the mayor. **A private poll stays spent,** since you've seen its figures. It's
still the week's one favor, and the map and the forecast still go by it.

### The mayors

A mayor knows only the polls, the soft spots, and their own cards and favors. They work out from the
polls how likely each district is to decide the majority, and play where a card adds most to that
chance, give or take a whim.

Plumb has no favors, Crake has the band, and Vane has the band and the hush-up. They have the same
limits on them as you do. A mayor holds a favor until it's worth enough, or until its last useful
week, which is the fifth for the band and the fourth for the hush-up. Nothing announces a mayor's
favor before the count. So against Vane, calls made from the newspaper's poll are true only of what
it can see, and the page always warns you of that.

### Your record

A deal counts once against each mayor, the first time that you play all five weeks of it. The result
goes on your record when you leave election night, whether for the morning paper or for a new
campaign. A replay adds nothing, and nor does a campaign that you give up sooner. If you go to give
up on election night, the page tells you whether this result will still count, or the deal has
counted already.

## Saved games

The game and the record are saved in the browser as you go, and saves from earlier releases still
open. In one that's older than favors, neither side has spent any.

If another tab has moved the game on and this one hasn't heard, a press here changes nothing. The
page says so, and catches up. The same goes for agreeing to a question, if the game or the record
has changed since it appeared.

Each time that a save is loaded, it's checked against the same claims that are proved of play. Its
game is refused if any of these is true.

- Its deck or its soft spots aren't those of its deal.
- A card was played twice, or before it was drawn, or a card that's laid out isn't in your hand.
- A poll is below zero, or more than 5 from that week's total without any hushed card.
- A favor was used twice, or two in one week, or by a mayor who doesn't have it, or the private poll
  is from week 1 or a week that's still to come.
- A box is open before the last week is over, or a finished game isn't on the record.

The title screen then says so. The record is kept, unless it can't be read either. At the next save,
the text that was refused is copied to `career.replaced` in the browser's storage, or to
`career.unread` if nothing was kept.

Loading doesn't check the mayor's choices, so a mayor can be tuned without ending the games that are
under way. Nor does it check that a poll's error is the very one that the deal gives, or that the
results on the record are true.

## Windows and fonts

On election night, a district's whole count fits any window from 1024 by 650 up, at the usual font
size. The cards shrink only if they have to, and the smallest lose their captions. In a smaller
window they may scroll, and the verdict and the button stay in view. Nothing that moves takes a
press that's meant for a button.

With a browser font from 16 to 24 pixels, in a window from 390 wide, the hand, the hint and the
three buttons are whole and uncovered. With a larger font than usual the page may scroll down, but
never sideways, and a phone leaves the game's name out of the top bar during the campaign.

## Limits

- A deal can be scouted. You can give it up before week 5 is played and then start it again, or play
  it against another mayor, and you'll get the same cards and the same errors in the polls.
- The mayor's cards are in the browser's storage, so someone who wants to peek, or to cheat, can.
- Presses in two tabs within a few milliseconds may overwrite each other, since a browser has no
  lock on its storage.
- The letter keys need a Latin keyboard layout.
- The page has been tried only in Chromium.

## What's proved

`stet prove` shows the following for every deal, every mayor and every way of playing. The proofs
are about the rules in site/src/rules, and stop where the page begins. The next section says what
they leave out, under the same headings.

**The cards**

- Each candidate draws 8 handshakes, 6 pies and 3 babies, and holds five different cards each week.
  The count of what's still to come is exactly what's left for them in the deck.
- No card is played twice, by one candidate or by both, and each plays only cards that they had
  drawn by that week. A game's deck and soft spots are always those of its deal.
- You can lay a card exactly when it's in your hand, it isn't down already, and the week has room.
  Taking one back leaves the others in their districts, and in their order.
- A week ends exactly when you've laid three cards, since every mayor always finds three legal ones.
  The cards that you laid are the ones that are played. A move that's refused changes nothing.
- You can start the week over at any time until the fifth has been played, and never after. It takes
  back every card laid that week, with any favor that's on one, and changes nothing else in the game
  or the record. A plan that you've cleared leaves no trace for the mayor to go by.
- A card that's played is worth just what "Force", "Going stale" and the band say, given the rules'
  table of which districts are next door.

**The favors**

- No candidate uses a favor twice, or two in one week, and a mayor uses only those that they have.
- You can use a favor exactly when the rules above allow it. Putting one on, moving it or taking it
  off leaves your cards where they were, and no move takes back a private poll.
- A hushed card is worth what it would have been anyway, and no favor changes another card's force.
- The private poll gives the mayor's true totals at the end of the week before it was taken.

**The polls and the mayor**

- Every newspaper poll is within 5 of that week's total without any hushed card, and is never below
  zero.
- Your own totals are exact. The forecast calls a district the mayor's only if you really are below
  what the mayor had when the poll was taken. It calls one yours only if you're above that, leaving
  out any card that the mayor has hushed. In the private poll's week, every call is exact.
- The mayor goes only by the newspaper's polls, the soft spots, their own cards and favors, and the
  week's dice. Your hand, your cards, your favors and the rest of the deck make no difference unless
  they change a poll.
- The mayor's cards and favors are kept from you in the same way. Until the last week is over, you
  learn of them only through the newspaper's polls and your private poll.
- The mayor's dice come from the deal's number and the week alone. The mayor isn't given that
  number, and can't use the game's own shuffle or dice to search for it. package.stet forbids that
  at build time too. But there are only 99,999 deals, so a mayor that was written to cheat, with its
  own copy of the shuffle, could find the one that fits.

**The count**

- A district's totals are the sums of the cards played there. Its winner, and the reason given,
  follow from them and the tiebreak above.
- Someone always has 18 seats once all seven boxes are open, and an early 18 is never overturned.
- All the loser's cards in a district are marked as wasted. The winner's unmarked cards, at the
  force that they had, are enough to win by themselves, and wouldn't be with one fewer.
- When the paper names a card that would have changed the result, moving it with its favor gives
  the loser the seats that are stated, 18 or more, and no later card would have done. When it names
  none, no one card would have, in any district. Both assume that every other card stays where it
  was, though the other side might have answered the move.

**The record and the save**

- The record gains a result just when "Your record" says that it does, with the true winner, and
  nothing else in play changes it.
- Giving up adds a result exactly when the rules said beforehand that it would, and they say that a
  deal has counted only if it's on the record against that mayor.
- A start, a move or a finish is refused, and changes nothing, if the page says that it was meant
  for any game and record but the saved ones.

Starting a game, making a move, using a favor, ending a week, finishing and finding the near miss
never panic. That isn't proved of the code that works out the map's figures and the wasted cards,
whose claims hold for calls that return. Only numbers far larger than a game can reach are known to
make it panic.

## What's only tested

`stet test --scripts` tries the following on examples and on generated games, but nothing proves
them. It needs Chromium, and the scripts in site/test need Python 3.10.

**The cards**

- Districts touch on the map just where the rules' table says that they do.
- A card that you hold adds what the map offered for it, and is rightly called stale or loved.
- Starting the week over puts down a card that you've picked up.
- The shuffle varies, and no two cards share a caption.

**The favors**

- No trace of a hushed card hides within a poll's margin.
- The mayors spend their favors in swing districts, and in time.

**The polls and the mayor**

- Polls are in fact noisy. Their errors are fresh each week and come from the deal alone, so they
  carry no hint of your cards.
- The forecast doesn't leave a clear lead as "too close" outside the private poll's week, and it
  adds its calls up into the right seats. The exit poll's calls leave out your own hushed card.
- The mayor sends cards to swing districts, and the three mayors get harder.

**The count**

- It's the winner's weakest cards that are marked as wasted first.
- The night's "That's a majority" and the morning's headline, which the page works out for itself,
  agree with the count.
- Whole games agree with a plain referee, which was written from the rules above and shares no logic
  with the game.

**The record and the save**

- A save that play has reached always loads, and its record comes back. The record outlasts a game
  that's refused.
- The question about giving up has the right words for what will happen.
- An answer is meant for the game and the record that stood when its question appeared.

**The page**

- Each press reaches the right rule, and the answer is drawn rightly. That covers totals, polls,
  bars, charts and headlines, as well as clicking, tapping, dragging and keys, saving, links, two
  tabs at once, and the example at the top of this file.
- Every screen fits a phone, and does what "Windows and fonts" says. That's tried only with the
  typefaces that the tests' Chromium has.

## The code

A file's tests and its style sheet are beside it, under the same name. Tests that span several files
are named for their subject, such as two_tabs.tests. Before a change lands, it has to pass
`stet prove --thorough` and `stet test --thorough --scripts`.

| Where | What's there |
|-|-|
| site/src/rules | The rules and the mayor, with no vars or views. Start at campaign.stet. |
| site/src/rules/theorems | What's proved of a whole campaign, such as that nobody can peek. |
| site/src/rules/proofs | The lemmas that the rules' claims need. |
| site/src/rules/referee.tests | The plain referee. Keep it apart from the code that it checks. |
| site/src/rules/saves | Two saves from the first release, which have to keep loading. A game has to match its deal, so a change to the shuffle would refuse every saved game, and these would catch that. |
| site/src/state.stet | The saved game and record, and the one function that changes them. |
| site/src/week.stet | Laying out the week's cards and favors. |
| site/src/navigation.stet | Starting a game, and going to and from the title screen. |
| site/src/links.stet | Links to a deal. |
| site/src/questions.stet | The two questions that the page asks, with their wording. |
| site/src/views | The screens and the drawings. |
| site/style.css | The colors, a card's size, and the list of layouts. |
| site/src/page_helpers.tests, site/src/rules/helpers.tests | The helpers that tests share. |
| site/test | Scripts for what a page test can't try, such as a large font or a press in the middle of an animation. |
| saved | The layout of a saved game, which `stet accept` records. |

The page uses Stet's look, data_table, dialog, menus, toasts, tooltips, shortcuts and icons. From
extra/sortable it uses only `dragging`. Its lists and boards put rows in order, while a card here
is dropped on a shape on a map, and keeps its place in the hand until the week ends.
