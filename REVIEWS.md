# Reviews

## 2027-01-09, at 3e67344

One bug was found, which needs two tabs. No wrong figure was found.

### What was tried

All of it was on the built site, in Chromium.

- 168 random games against the three mayors, with favors, take-backs and restarts, beside a referee
  written for this review. They agreed on every total, poll margin, forecast, exit poll, tie, wasted
  card and near miss, and on the record.
- X with a dialog or the favors open, in the middle of a drag, held down, and with Caps Lock. Double
  clicks, and a drag by touch.
- Two tabs, in the campaign and on election night. Storage that fills up mid-game, a save that's cut
  short or names another deal, and odd links.
- Windows from 320 to 1366 wide, with all 15 cards in one district, and the ticket's case 7.

### Bug: "Give it up" throws away a campaign that it didn't ask about

**Input**

1. In tab A, start `/?deal=4242` against Plumb, and play week 1 (keys `f 6 s 7 a 8 e`).
2. In tab B, open `/`, and press "Title screen" and then "Start a new campaign". It asks "Give up
   the campaign that you've started?" Leave that open.
3. In tab A, open `/?deal=7&mayor=vane`, press "Start a new campaign" and "Give it up", and play
   four weeks (`a 8 s 7 d 6 e`, four times).
4. In tab B, press "Give it up".

**The right answer.** Nothing changes, and tab B says that the game has changed in another tab, or
asks again. Its question was about deal 4242, which is gone. README.md says that a start is refused
unless the game that the player saw is the saved one, and the private poll's question is refused in
the same situation.

**What it did.** Both tabs went to week 1 of a new deal against Plumb, with no message. The campaign
against Vane, in week 5, was lost, and no copy was kept. Only a button's label behind tab B's dialog
had changed. The same happens if tab A finishes deal 4242 and gets its next campaign by "Run again".

### For the owner to decide

- **Should starting over give back the private poll?** The ticket says that this week's favor is
  yours again, and that the map and the forecast go back to how the week began. README.md makes an
  exception on purpose, since a refund would give free exact totals every week. In deal 4242 against
  Plumb, play the ticket's opening, take the private poll and press X. The page says "Nothing to
  undo. The private poll stays spent.", and the forecast stays at 13, 10 and 12, where the week
  began at 13, 18 and 4.
- **Should a deal that's been scouted count on the record?** Giving up before week 5 is played
  doesn't count. So in deal 4242, play four weeks, take the private poll, give up, and open
  `/?deal=4242` again. The same cards get the same 12 replies from the mayor. You reach week 5
  knowing the mayor's exact totals, with all three favors, and the result counts as a first try.
- **Do presses in two tabs at the same instant matter?** With E in one tab and X in the other, up to
  5 ms apart, the week that had just ended was undone in 8 tries of 16. At 20 ms or more it never
  was. It took a script to do it, so it isn't counted as a bug.
