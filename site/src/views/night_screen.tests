import test_tabs { BrowserTab, css, wait }
import ../page_helpers {
  play_campaign, play_steadily, poll_column, press_all, reach_vanes_last_week, seat_totals,
  start_deal, start_first_deal, text_of, verdict,
}
import ../rules/contest { contests }
import ../rules/sides { Both }

with test_tabs

fn election_night() -> BrowserTab {
  tab = start_first_deal()
  play_campaign(tab)
  tab
}

fn count(tab: BrowserTab, districts: [Str]) {
  for district in districts {
    tab.click("Count {district}")
    wait(10s)
  }
}

test "the night opens with the exit poll, and with no cards or seats showing" {
  tab = election_night()
  expect tab.is_visible(
    "The exit poll gives you 8 seats and the mayor 14, with 13 too close to call."
  )
  expect tab.count(css(".exit-poll p")) == 1
  expect seat_totals(tab) == ["0", "0"] and tab.count(css(".face")) == 0
  expect tab.is_focused("Count The Nubbin")
}

test "cards turn one at a time, and nothing gives the result away before the last" {
  tab = election_night()
  count(tab, ["The Nubbin", "Soggy Bottom"])
  tab.click("Count Gull's End")
  wait(100ms)
  for scores in ["0 0", "0 9", "12 9", "12 11", "14 11"] {
    expect text_of(tab, ".score b") == scores
    expect seat_totals(tab) == ["5", "0"] and verdict(tab) == ""
    expect tab.count(css(".stamp, .tally.won, .won-rival")) == 0
    wait(750ms)
  }

  expect verdict(tab) == "The mayor holds Gull's End, 14 to 11."
  expect seat_totals(tab) == ["5", "4"] and tab.count(css(".land-gull.won-rival")) == 1
  expect tab.texts(css(".tally.won .score span")) == ["Mayor"]
  expect tab.texts(css(".tally-rival .stamp small")) == ["not needed"]
  expect tab.texts(css(".tally-you .stamp small")) == ["lost cause", "lost cause"]
}

test "pressing again turns the rest over, and doesn't skip a district" {
  tab = election_night()
  tab.click("Count The Nubbin")
  tab.click("Turn them all over")
  expect verdict(tab) == "You take The Nubbin, 4 to 0."
  wait(10s)
  expect verdict(tab) == "You take The Nubbin, 4 to 0." and tab.is_visible("Count Soggy Bottom")
}

test "the night shows all thirty cards, and calls the majority once" {
  tab = election_night()
  var cards = 0, calls = List<Text>()
  for district in District.all {
    count(tab, [district.title])
    cards += tab.count(css(".stage .face"))
    if verdict(tab).contains("majority") { calls.push(verdict(tab)) }
  }

  expect cards == 30
  expect calls == ["The mayor holds Port Grumble, 25 to 16. That's a majority for the mayor!"]
  expect tab.texts(css(".tally-rival .strength")) == ["12", "6", "4", "2", "1"]
  expect tab.texts(css(".tally-you .note")) == ["♥ loved", "stale", "stale"]
  expect tab.texts(css(".tally-you .when")) == ["Week 1", "Week 3", "Week 5"]
  expect seat_totals(tab) == ["10", "25"]
  expect (tab.count(css(".seat.yours")), tab.count(css(".seat.theirs"))) == (10, 25)
}

test "a majority that comes early isn't called again" {
  // Where nobody comes, the mayor's seats go 2, 5, 9, 14, 20, 27 and 35.
  all = contests(Both { you: [], rival: [] })
  calls = List.filled_by(7, i => announcement(all[..i + 1]).contains("majority"))
  expect calls == [false, false, false, false, true, false, false]
}

test "Vane's hushed baby shows only in the private poll's total, until the count makes much of it" {
  tab = reach_vanes_last_week()
  expect poll_column(tab, 3)[3].to_int() is some(0..=5)
  tab.press("p")
  tab.click("Take it")
  expect tab.texts(css("#tag-smug .polled")) == ["12"] and tab.count(css(".map .favor-badge")) == 0
  press_all(tab, "a 8 s 7 d 4 e")
  count(tab, ["The Nubbin", "Soggy Bottom", "Gull's End"])
  tab.click("Count Mount Smug")
  wait(2s)
  expect verdict(tab) == "Wait. The newspaper never saw this next card…"
    and tab.count(css(".ribbon")) == 0
  wait(2s)
  expect verdict(tab) == "Hushed up! The mayor's week 4 baby kiss comes out, and counts for 12."
  wait(2s)
  expect verdict(tab) == "The mayor holds Mount Smug, 12 to 0."
  expect tab.texts(css(".tally-rival .hushed .ribbon")) == ["Hushed up"]
}

test "the night marks both sides' favors on their cards" {
  tab = start_deal(4242, mayor: :vane)
  for ending in ["h e", "e", "e", "e", "b e"] { press_all(tab, "a 8 s 7 d 4 {ending}") }
  var yours = List<Text>(), theirs = List<Text>()
  for district in District.all {
    count(tab, [district.title])
    wait(10s)
    yours += tab.texts(css(".tally-you .ribbon")).map(mark => "{mark} in {district.title}")
    theirs += tab.texts(css(".tally-rival .ribbon"))
  }

  expect yours == ["Hushed up in Gull's End", "Brass band in Gull's End"]
  expect theirs.sorted() == ["Brass band", "Hushed up"]
}

test "the exit poll leaves out your own hushed card too, and you're told what that changes" {
  tab = start_deal(4242, mayor: :vane)
  for middle in ["7 h", "7", "7", "7", "7 b"] { press_all(tab, "a 8 s {middle} d 4 e") }

  // The mayor polls 19 in Old Crumpet, which has 7 seats. You have 31 there, of which 12 is hushed.
  expect tab.texts(css(".exit-poll p"))[..2] == [
    "The exit poll gives you 4 seats and the mayor 11, with 20 too close to call.",
    "Counting your hushed card gives you 11 seats and the mayor 11, with 13 too close to call.",
  ]
}

// Plays to the count with the same keys each week, and spends the hush-up, the private poll and the
// band.
fn spend_every_favor(tab: BrowserTab, week: Str) {
  press_all(tab, "{week} h e p")
  tab.click("Take it")
  for ending in ["e", "e", "e", "b e"] { press_all(tab, "{week} {ending}") }
}

test "the exit poll's seats are given once if your hushed card changes no call" {
  tab = start_deal(4242, mayor: :vane)
  spend_every_favor(tab, "a 6 s 7 d 6")
  expect tab.texts(css(".exit-poll p:not(.warning)")) == [
    "The exit poll gives you 6 seats and the mayor 20, with 9 too close to call.",
    "Your hushed card changes no call.",
  ]
}

test "at 1366 by 650, every note on the exit poll is in view, and so is the button below them" {
  set_time_limit(120s)
  (week, hush_note) = each(("a 6 s 7 d 6", "Your hushed"), ("a 8 d 4 s 7", "Counting your"))
  tab = start_deal(4242, mayor: :vane)
  tab.resize(1366, 650)
  spend_every_favor(tab, week)
  wait(2s)
  expect tab.texts(css(".exit-poll p"))[1].starts_with(hush_note)
  expect tab.bounding_box(css(".masthead")).y == 0.0
  parts = tab.bounding_boxes(css(".masthead, .exit-poll > *, .stage .big"))
  expect parts.size == 8
  var bottom = 0.0
  for part in parts {
    expect part.y >= bottom
    bottom = part.y + part.height
  }

  expect bottom <= 650.0
}

test "a candidate's row says so if they never came" {
  tab = start_deal(4242)
  play_steadily(tab, 5)
  for (district, yours, theirs) in [
    ("The Nubbin", "Never came", "Never came"),
    ("Soggy Bottom", "Never came", "Never came"),
    ("Gull's End", "Never came", ""),
    ("Mount Smug", "Never came", "Never came"),
    ("Nether Wallow", "", ""),
    ("Old Crumpet", "", "Never came"),
  ] {
    count(tab, [district])
    expect text_of(tab, ".tally-you .absent") == yours
    expect text_of(tab, ".tally-rival .absent") == theirs
  }
}
