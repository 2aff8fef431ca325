# Reviews

## 2027-01-09, at 3e67344

One bug was found, which needs two tabs. No wrong figure was found.

### What was tried

All of it was on the built site, in Chromium.

- 168 random games against the three mayors, with favors, take-backs and restarts, beside a referee
  written for this review. They agreed on every total, poll margin, forecast, exit poll, tie, wasted
  card and near miss, and on the record.
- X with a dialog or the favors open, in the middle of a drag, held down, and with Caps Lock. Double
  clicks, and a drag by touch.
- Two tabs, in the campaign and on election night. Storage that fills up mid-game, a save that's cut
  short or names another deal, and odd links.
- Windows from 320 to 1366 wide, with all 15 cards in one district, and the ticket's case 7.

### Bug: "Give it up" throws away a campaign that it didn't ask about

**Input**

1. In tab A, start `/?deal=4242` against Plumb, and play week 1 (keys `f 6 s 7 a 8 e`).
2. In tab B, open `/`, and press "Title screen" and then "Start a new campaign". It asks "Give up
   the campaign that you've started?" Leave that open.
3. In tab A, open `/?deal=7&mayor=vane`, press "Start a new campaign" and "Give it up", and play
   four weeks (`a 8 s 7 d 6 e`, four times).
4. In tab B, press "Give it up".

**The right answer.** Nothing changes, and tab B says that the game has changed in another tab, or
asks again. Its question was about deal 4242, which is gone. README.md says that a start is refused
unless the game that the player saw is the saved one, and the private poll's question is refused in
the same situation.

**What it did.** Both tabs went to week 1 of a new deal against Plumb, with no message. The campaign
against Vane, in week 5, was lost, and no copy was kept. Only a button's label behind tab B's dialog
had changed. The same happens if tab A finishes deal 4242 and gets its next campaign by "Run again".

### For the owner to decide

- **Should starting over give back the private poll?** The ticket says that this week's favor is
  yours again, and that the map and the forecast go back to how the week began. README.md makes an
  exception on purpose, since a refund would give free exact totals every week. In deal 4242 against
  Plumb, play the ticket's opening, take the private poll and press X. The page says "Nothing to
  undo. The private poll stays spent.", and the forecast stays at 13, 10 and 12, where the week
  began at 13, 18 and 4.
- **Should a deal that's been scouted count on the record?** Giving up before week 5 is played
  doesn't count. So in deal 4242, play four weeks, take the private poll, give up, and open
  `/?deal=4242` again. The same cards get the same 12 replies from the mayor. You reach week 5
  knowing the mayor's exact totals, with all three favors, and the result counts as a first try.
- **Do presses in two tabs at the same instant matter?** With E in one tab and X in the other, up to
  5 ms apart, the week that had just ended was undone in 8 tries of 16. At 20 ms or more it never
  was. It took a script to do it, so it isn't counted as a bug.

## 2027-01-09, a second look, at 564be0a

One small bug was found, in what a question promises. No wrong figure or lost save was found. The
code hasn't changed since the review above, so its bug still stands.

### What was tried

This went where the first review didn't, on the built site in Chromium unless it says otherwise.

- Games and records saved by two earlier builds (c0e7379 and e38653c), carried on in this one with
  the old tab still open. A tab from before favors can't read a newer save, and doesn't overwrite it.
- Storage that's blocked from the start, Back and Forward while another tab plays on, the copies
  that are kept of a refused save, and a record of 5,000 games on a processor slowed six times.
- Replaying a deal, and playing one deal against each mayor.
- About 10,000 random keys, clicks, drags, resizes and reloads, with keys pressed in mid-drag.
  Nothing threw, and the map's totals always agreed with the saved cards, scored afresh.
- At 16 or more sizes up to 2560 wide, with tablets and phones on their sides: what a second tap
  would hit once a button has changed the screen or asked a question, and whether one district's
  marker takes another's taps. Also dark mode, larger fonts, and French and Russian key events.
- By `stet eval`, each mayor against five ways of playing, 200 games each. They get harder against
  all five. In further games, none left a baby unplayed, and Vane always used both favors.

### Bug: leaving a replay's count promises that its result "will still count", and it doesn't

**Input**

1. With nothing saved, start `/?deal=4242` against Plumb, and lose (`a 8 s 7 d 6 e`, five times).
   Press "Skip to the result" and "Replay this deal".
2. Play `a 8 s 8 d 7 e` three times and `a 6 s 5 d 4 e` twice, and count all seven districts. You
   have won, 18 to 17.
3. Press "Title screen", "Start a new campaign" and "Give it up", and go back to the title screen.

**The right answer.** The question doesn't say that this result will count. README.md says that a
deal counts once against each mayor, so the record is right and the promise is wrong.

**What it did.** It said "The votes are in, so its result will still count.", and then the record
read "You've won 0 of 1", as it had before. "How to play" doesn't say that a replay is left off the
record either, so the win looks lost.

### For the owner to decide

- **Should a crowded ballot box fit a large window?** In step 2 above, Port Grumble has 12 cards
  against 6. At 1920 by 950, half of your row, the verdict and the button that goes on are all below
  the edge, and the button is 315 pixels down. It's in view at 1366 by 768. The page scrolls, and 24
  games with the cards spread more evenly never put the button wholly out of view.
- **Should a deal count against a second mayor?** This adds to the question on scouting above. Your
  cards and the polls' errors are the same against all three mayors, and the morning paper charts
  the errors. So a finished game against Plumb sharpens the polls against Vane, and both count.
- **Should larger fonts and other alphabets work?** With the browser's font at 24 pixels, in a
  window of 1024 by 700, the tray spills over and half of the first card is off the left edge. With
  a Russian layout, the A key picks no card.
