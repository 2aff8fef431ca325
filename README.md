# Running Out of Babies

A card game of hidden campaigns and shaky polls. You have five weeks to unseat the mayor of
St. Dither, with handshakes, pie contests and a very limited supply of babies to kiss. Election
night turns over every card, and the morning paper shows what was wasted, what the polls missed,
and whether one card would have changed it all.

    stet run --watch    # serves it at http://127.0.0.1:8080
    stet release        # writes the site to site/dist, to be served at the top of a site

It's written in Stet, whose pages are experimental. It has been tried only in Chromium, and needs
Node 22.15 or later to run or test. The scripts in site/test need Python 3.10 too.

## How to play

Choose one of three mayors. Each week, play three of your five cards: click a card and then a
district, or drag it there. On a keyboard, A, S, D, F and G pick a card, a district's number of
seats plays it there, Z takes it back and E ends the week.

"Favors", beside the hand, shows which are left, says why one can't be used, and keeps the private
poll's figures. B and H put the band or the hush-up on your last card, and further presses move it
along and then take it off. P asks for the private poll.

"Restart week", or X, starts the week over without asking, and says what it did or why it can't.

On election night, a district's whole count fits any window from 1024 by 650 up, at the usual font
size. The cards shrink only if they have to, and the smallest lose their captions. In a smaller
window they may scroll, and the verdict and the button stay in view. Nothing that moves takes a
press that's meant for a button.

With a browser font from 16 to 24 pixels, in a window from 390 wide, the hand, the hint and the
three buttons are whole and uncovered. With a larger font than usual the page may scroll down, but
never sideways, and a phone leaves the game's name out of the bar during the campaign.

The game is saved in the browser as you go. After an election, "Challenge a friend" copies a link
to the same deal. Your record against a mayor counts the first time that you play all five weeks of
each deal, even if you leave the count for a new campaign. If another tab has moved the game on and
this one hasn't heard, a press here changes nothing: the page says so, and catches up. The same goes
for agreeing to a question, if the game or the record has changed since it appeared.

## The rules

- **Seats.** The seven districts have 2 to 8 seats, 35 in all, and 18 win.
- **One deck.** Both candidates draw in turn from the same 34 cards, which are never reshuffled.
  Each card is played at most once.
- **Force.** A handshake is worth 4, a pie contest 8 and a baby 12. Each district has a soft spot
  for one of them, which is worth 4 more there.
- **Going stale.** A stunt loses half of that for each time that you've done it in the district,
  and a quarter for each time in a district next door. It always keeps a quarter.
- **Polls.** After each week, a poll gives both candidates' totals in every district, each off by
  up to 5. It leaves out any card that's been hushed up. The newspaper reports the largest rise of
  more than 5, so it may be fooled by its own polls.
- **The count.** The larger exact total takes all of a district's seats. **A tie goes to whoever
  first played there in an earlier week, and otherwise to the sitting mayor,** who also keeps a
  district that nobody visits.
- **Waste.** All the loser's cards in a district are wasted. So are the winner's weakest ones, for
  as long as the rest, at the force that they had, would still have won.
- **The mayor** works out from the polls how likely each district is to decide the majority, and
  plays where a card adds most to that chance, give or take a whim. A mayor knows only the polls,
  the soft spots and their own cards and favors.
- **Starting the week over** returns the cards that you've laid to their places in your hand, frees
  a band or a hush-up that's on one, and puts down a card that you've picked up. You can do it as
  often as you like, until the fifth week has been played. It never changes a week that has ended,
  anyone's draws, the polls or the record, and plans that you cleared don't affect the mayor.
  **It doesn't give back a private poll,** since you've seen the figures. That's still the week's
  one favor, and the map and the forecast still go by it.
- **Giving up** before the fifth week is played doesn't count on your record. A deal counts once
  against each mayor. On election night, the question says whether this result will still count, or
  the deal has counted already.

You have three **favors**. Each can be used once a campaign, and only one in any week.

- **The brass band** goes on a card laid this week, which then loses nothing to staleness. It still
  counts as a repeat for later cards.
- **The hush-up** goes on a card laid this week. That card counts as usual for totals, staleness,
  ties and waste, but the newspaper's polls, exit poll included, leave out its force for good. The
  map and the weekly seat forecast use your exact totals, so they count your own hushed card. The
  exit poll's seats don't, and a second line gives them with it, or says that it changes no call.
- Until the week ends, a band or a hush-up can be moved or taken off, and taking its card back frees
  it. In hindsight, a card moves with its favor.
- **The private poll**, from week 2, shows the mayor's exact totals at the end of last week, hushed
  card included. That week, the map and the forecast use them with no margin, and level totals are
  too close. Afterwards they stay readable, with their week. It asks first, and can't be taken back.
- **The mayors** have the same limits. Plumb has no favors, Crake has the band, and Vane has the
  band and the hush-up. Nothing announces a mayor's favor before the count. So against Vane, calls
  made from the newspaper's poll are true only of what it can see, and the page always warns of it.

The brief left three things open, which were decided like this. "A single deck" is one that both
candidates share. It's stacked so that each draws 8 handshakes, 6 pies and 3 babies, in a random
order, so that a lucky deal doesn't settle the election. And only your own stunts go stale on you,
so you always know your exact totals.

## Limits

- **A deal can be scouted.** One that's given up before week 5 is played can still count later, and
  a deal counts once against each mayor, with the same cards and the same errors in the polls.
- **Presses in two tabs within a few milliseconds may overwrite each other,** since a browser has no
  lock on its storage.
- **The letter keys need a Latin keyboard layout.**

## What's proved

`stet prove` shows these for every deal, every mayor and every way of playing. The proofs are about
site/src/rules, and stop where the page begins. That a press reaches the right rule, and that the
answer is drawn rightly, is only tested.

**The cards**

- Each candidate draws 8 handshakes, 6 pies and 3 babies, and holds five different cards each week.
  The count of what's still to come is exactly what's left for them in the deck.
- No card is played twice, by one candidate or by both, and each plays only cards that they had
  drawn by that week. A game's deck and soft spots are always those of its deal.
- You can lay a card exactly when it's in your hand, it isn't down already, and the week has room.
  Taking one back leaves the others in their districts, and in their order.
- A week ends exactly when you've laid three cards, since every mayor always finds three legal ones.
  The cards that you laid are the ones that are played. A move that's refused changes nothing.
- You can start the week over at any time until the fifth has been played, and never after. It takes
  back every card laid that week, with any favor that's on one, and changes nothing else in the game
  or the record. A plan that you've cleared leaves no trace for the mayor to go by. That it also
  puts down a card that you've picked up is only tested.
- A card is worth just what "Force", "Going stale" and the band say. The proof takes the table of
  which districts are next door as given. That it matches the map is only tested.

**The favors**

- No candidate uses a favor twice, or two in one week, and a mayor uses only those that they have.
- You can use a favor exactly when the rules above allow it. Putting one on, moving it or taking it
  off leaves your cards where they were, and no move takes back a private poll.
- A hushed card is worth what it would have been anyway, and no favor changes another card's force.
- The private poll gives the mayor's true totals at the end of the week before it was taken.

**The polls and the mayor**

- Every newspaper poll is within 5 of that week's total without any hushed card, and never below
  zero. That no trace of a hushed card hides within that margin is only tested.
- Your own totals are exact. The forecast calls a district the mayor's only if you really are below
  what the mayor had when the poll was taken. It calls one yours only if you're above that, leaving
  out any card that the mayor has hushed. In the private poll's week, every call is exact.
  Three things are only tested: that a clear lead isn't left as "too close" in other weeks, adding
  the calls up into seats, and the exit poll's calls without your own hushed card.
- The mayor goes only by the newspaper's polls, the soft spots, their own cards and favors, and the
  week's dice. Your hand, your cards, your favors and the rest of the deck make no difference unless
  they change a poll. That a poll's errors carry no hint of your cards is only tested.
- The mayor's cards and favors are kept from you in the same way. Until the last week is over, you
  learn of them only through the newspaper's polls and your private poll.
- The mayor's dice come from the deal's number and the week alone. The mayor isn't given that
  number, and can't use the game's own shuffle or dice to search for it. package.stet forbids that
  at build time too. But there are only 99,999 deals, so a mayor that was written to cheat, with its
  own copy of the shuffle, could find the one that fits.

**The count**

- A district's totals are the sums of the cards played there. Its winner, and the reason given,
  follow from them and the tiebreak above.
- Someone always has 18 seats once all seven boxes are open, and an early 18 is never overturned.
  The page works out the night's "That's a majority" and the morning's headline for itself, so those
  are only tested.
- All the loser's cards in a district are marked as wasted. The winner's unmarked cards, at the
  force that they had, are enough to win by themselves, and wouldn't be with one fewer. That it's
  the weakest which are marked first is only tested.
- When the paper names a card that would have changed the result, moving it with its favor gives
  the loser the seats that are stated, 18 or more, and no later card would have done. When it names
  none, no one card would have, in any district. Both assume that every other card stays where it
  was, though the other side might have answered the move.

**The record**

- The winner goes on the record when you leave election night, for the morning paper or for a new
  campaign. Playing the same deal against the same mayor again adds nothing, and nothing else in
  play changes the record. That the record comes back from a save is only tested.
- Giving up adds a result exactly when the question promised one, and a deal is said to have counted
  only if it's on the record against that mayor. That the question's words are those of the right
  promise is only tested.
- A start, a move or a finish that was meant for any game and record but the saved ones is refused,
  and changes nothing. It's the page that says which were meant. That an answer is meant for those
  that stood when its question appeared is only tested.

Starting a game, making a move, using a favor, ending a week, finishing and finding the near miss
never panic. That isn't proved of the code that works out the map's figures and the wasted cards,
whose claims hold for calls that return. Only numbers far larger than a game can reach are known to
make it panic.

## What's checked at run time

A save is checked whenever it's loaded, against the same claims that are proved of play. Its game
is refused if:

- its deck or its soft spots aren't those of its deal;
- a card was played twice, or before it was drawn, or a card that's laid out isn't in your hand;
- a poll is below zero, or more than 5 from that week's total without any hushed card;
- a favor was used twice, or two in one week, or by a mayor who doesn't have it, or the private poll
  is from week 1 or a week that's still to come;
- a box is open before the last week is over, or a finished game isn't on the record.

The title screen then says so. The record is kept, unless it can't be read either. At the next save,
the text that was refused is copied to `career.replaced` in the browser's storage, or to
`career.unread` if nothing was kept. Since a game has to match its deal, a change to the shuffle
would refuse every saved game. Two saves from the first release are kept as tests, to catch that.
A save from before there were favors opens as it was, with none spent on either side.

Loading needn't check the mayor's choices, so a mayor can be tuned without ending the games that are
under way. Nor does it check that a poll's error is the very one that the deal gives, or that the
results on the record are true. And the mayor's cards are in the browser's storage, so someone who
wants to peek, or to cheat, can.

## What's only tested

- That the mayor sends cards and favors to swing districts, and that the three mayors get harder. A
  mayor holds a favor until it's worth enough, or until its last useful week, which is the fifth for
  the band and the fourth for the hush-up.
- That games against Plumb with no favors go just as they did before there were any.
- That no two cards share a caption.
- That the shuffle varies, and that polls are in fact noisy, with fresh errors each week that come
  from the deal alone.
- That whole games agree with a plain referee, which was written from the rules above and shares no
  logic with the game, and that a save which play has reached always loads.
- That the record outlasts a game that's refused.
- That districts touch on the map just where the rules say that they do.
- All that the page shows and does: totals, polls, bars, charts and headlines, clicking, tapping,
  dragging and keys, saving, links, two tabs at once, and fitting a phone.
- That a count of any size fits the window, and that every screen takes a large font. Both are tried
  only with the typefaces that the tests' Chromium has.
- That the buttons take their presses while election night's cards are moving.

## The code

| Where | What |
|-|-|
| site/src/rules | The rules and the mayor, with no vars or views. Start at campaign.stet |
| site/src/rules/theorems | What's proved of a whole campaign, such as that nobody can peek |
| site/src/rules/proofs | Lemmas that the rules' claims need |
| site/src/rules/referee.tests | The plain referee. Keep it apart from the code that it checks |
| site/src/rules/saves | Two saves from the first release, which have to keep loading |
| site/src/state.stet | The saved game and record |
| site/src/week.stet | Laying out the week's cards and favors |
| site/src/navigation.stet, links.stet, questions.stet | Starting and leaving a game, links to a deal, and the two questions |
| site/src/views | The screens and drawings, each with its style sheet beside it |
| site/test | Scripts that try the built site with large fonts, and in the middle of an animation |
| saved | The layout of a saved game, which `stet accept` records |

The page uses Stet's look, data_table, dialog, menus, toasts, tooltips, shortcuts and icons. From
extra/sortable it uses only `dragging`. Its lists and boards put rows in order, while a card here
is dropped on a shape on a map, and keeps its place in the hand until the week ends.
