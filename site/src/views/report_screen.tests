import test_tabs { BrowserTab, css, role, wait }
import ../page_helpers {
  play_campaign, play_steadily, press_all, reach_vanes_last_week, records, roving_weeks,
  seat_totals, start_deal, start_first_deal, text_of, win_campaign,
}

with test_tabs

fn column(tab: BrowserTab, place: Int, part: Str) -> Text {
  text_of(tab, ".results td:nth-child({place}) {part}")
}

test "a defeat is reported with every total and every wasted card" {
  tab = start_first_deal()
  play_campaign(tab)
  tab.click("Skip to the result")
  expect tab.is_visible("Four more years for Barnaby Plumb")
  expect seat_totals(tab) == ["10", "25"]
  expect column(tab, 3, ".sum") == "16 27 1 21 11 8 4"
  expect column(tab, 4, ".sum") == "25 29 17 0 14 0 0"
  expect column(tab, 5, "b") == "Mayor Mayor Mayor You Mayor You You"
  expect column(tab, 3, ".token:not(.wasted)") == "9 8 4"
  expect column(tab, 4, ".token.wasted") == "4 2 1 2 3 2 2"
  expect tab.texts(css("#waste"))
    == ["You wasted 12 cards, and the mayor wasted 7. Between you, 2 babies were kissed in vain."]

  // That baby would have taken Gull's End, and left your last one fresh enough for Old Crumpet.
  expect tab.has_text(
    css("#hindsight"),
    "your week 2 baby kiss gone to Gull's End instead of Mount Smug",
  )
  expect tab.has_text(css("#hindsight"), "you would have won 21 seats")
}

test "a victory is reported, with the district that was won on the tiebreak" {
  tab = start_first_deal()
  win_campaign(tab)
  tab.click("Skip to the result")
  expect tab.is_visible("You topple Barnaby Plumb!")
    and tab.has_text(css(".quote"), "May I keep the hat?")
  expect seat_totals(tab) == ["22", "13"]
  expect column(tab, 3, ".sum") == "27 17 1 21 14 8 4"
  expect column(tab, 5, "b") == "You Mayor Mayor You You, on a tie You You"
  expect tab.has_text(css("#hindsight"), "Had the mayor's week 4 baby kiss gone to Port Grumble")
  expect tab.has_text(css("#hindsight"), "the mayor would have won 21 seats")
}

test "an election that you win by 18 seats to 17 is reported and recorded as yours" {
  tab = start_deal(234)
  play_campaign(tab)
  tab.click("Skip to the result")
  expect column(tab, 3, ".sum") == "14 25 1 16 21 8 4"
  expect column(tab, 4, ".sum") == "30 24 8 3 0 15 0"
  expect seat_totals(tab) == ["18", "17"]
  expect tab.texts(css(".victory")) == ["You are mayor, by a whisker!"]
  tab.click("Choose another mayor")
  expect records(tab)[0] == "Easy · You've won 1 of 1"
}

test "an election that you lose by 17 seats to 18 is reported and recorded as the mayor's" {
  tab = start_deal(10)
  play_campaign(tab)
  tab.click("Skip to the result")
  expect column(tab, 3, ".sum") == "20 8 3 21 17 8 12"
  expect column(tab, 4, ".sum") == "7 14 12 9 0 18 23"
  expect seat_totals(tab) == ["17", "18"]
  expect tab.is_visible("Barnaby Plumb clings on by a whisker") and tab.count(css(".victory")) == 0
  tab.click("Choose another mayor")
  expect records(tab)[0] == "Easy · You've won 0 of 1"
}

test "a defeat that no one card could have saved is reported as that" {
  tab = start_deal(31)
  play_campaign(tab)
  tab.click("Skip to the result")
  expect seat_totals(tab) == ["10", "25"]
  expect tab.texts(css("#hindsight"))
    == ["In hindsight. No one card, played elsewhere, would have saved you."]
}

test "a chart draws both true totals, and the mayor's polls" {
  tab = start_first_deal()
  play_campaign(tab)
  tab.click("Skip to the result")

  // The scale ends at 40, so each point of force is 2 units up from 80.
  expect tab.texts(css("#race-crumpet .level")) == ["0", "20", "40"]
  expect tab.attribute(css("#race-crumpet .side-you"), "points")
    == "0,80 20,48 40,48 60,48 80,46 100,26"
  expect tab.attribute(css("#race-crumpet .side-rival"), "points")
    == "0,80 20,64 40,32 60,28 80,28 100,22"

  // The second poll gave the mayor 21, when the truth was 24.
  expect tab.attribute(css("#race-crumpet circle:nth-of-type(2)"), "cy") == "38"
}

test "the keyboard can find out which week a card was played in" {
  tab = start_first_deal()
  play_campaign(tab)
  tab.click("Skip to the result")
  tab.focus("Challenge a friend")
  var tips = List<Text>()
  for _ in 0..5 {
    tab.press("tab")
    wait(1s)
    tips += tab.texts(role(:tooltip))
  }

  expect tips.has("Week 3 handshake, worth 3, wasted")
}

test "each card's week is printed too, since a finger can't raise a tooltip" {
  tab = start_first_deal()
  play_campaign(tab)
  tab.click("Skip to the result")
  expect tab.count(css(".results .when")) == 30
  expect tab.texts(css(".results tr:first-child .side-you .when")) == ["wk 1", "wk 3", "wk 5"]
}

test "skipping while cards are turning still counts every district" {
  tab = start_first_deal()
  play_campaign(tab)
  tab.click("Count The Nubbin")
  tab.click("Skip to the result")
  expect seat_totals(tab) == ["10", "25"]
}

test "a replay deals the same hand again" {
  tab = start_first_deal()
  hand = tab.texts(css(".hand li"))
  play_campaign(tab)
  tab.click("Skip to the result")
  tab.click("Replay this deal")
  expect tab.is_visible("Week 1 of 5") and tab.texts(css(".hand li")) == hand
}

test "the headline changes sides at eighteen seats" {
  expect headline(17, "Vane") == "Vane clings on by a whisker"
  expect headline(18, "Vane") == "You are mayor, by a whisker!"
}

test "the paper marks each favor, and a chart shades what a hush-up kept from the polls" {
  tab = reach_vanes_last_week()
  press_all(tab, "a 8 s 7 d 4 h e")
  tab.click("Skip to the result")
  expect tab.count(css(`.token[aria-label="Week 4 baby kiss, worth 12, hushed up, wasted"]`)) == 1
  expect tab.count(css(".results .side-you .badge-hush_up")) == 1
  expect tab.count(css(".results .side-rival .favor-badge")) == 2
  expect tab.count(css("polygon")) == 2 and tab.count(css("#race-gull polygon.gap-you")) == 1

  // The scale ends at 50, so the baby's 12 is 19 units up from 80.
  expect tab.texts(css("#race-smug .level")) == ["0", "25", "50"]
  expect tab.attribute(css("#race-smug .side-rival"), "points")
    == "0,80 20,80 40,80 60,80 80,61 100,61"
  expect tab.attribute(css("#race-smug .gap"), "points") == "60,80 80,61 100,61 100,80 80,80"
  expect tab.texts(css("#race-smug p")) == ["The mayor hushed up 12 from week 4."]

  // Neither that week's poll nor the exit poll gave him more than 5.
  for week in [4, 5] {
    expect tab.attribute(css("#race-smug circle:nth-of-type({week})"), "cy")?.to_int()
      is some(72..=80)
  }
}

test "in hindsight, a card moves with its band" {
  tab = start_deal(24)
  for _ in 0..4 { press_all(tab, "a 8 s 7 d 4 e") }
  press_all(tab, "a 8 s 7 d 2 b e")
  tab.click("Skip to the result")

  // Port Grumble loves pies, but has had three of yours, so a fourth would be worth 3 without it.
  expect tab.texts(css(".results tr:first-child .sum")) == ["25", "33"]
  expect tab.count(css(".results tr:first-child .side-you .tint-pie")) == 3
  expect tab.has_text(
    css("#hindsight"),
    "Had your week 5 pie contest, with the brass band, gone to Port Grumble",
  )
}

fn report_on_roving_game(deal: Int) -> BrowserTab {
  tab = start_deal(deal)
  for week in roving_weeks { press_all(tab, week) }
  tab.click("Skip to the result")
  tab
}

test "a win by 26 seats to 9 is a landslide" {
  tab = report_on_roving_game(95)
  expect seat_totals(tab) == ["26", "9"] and text_of(tab, ".headline") == "You win by a landslide!"
}

test "a defeat by 9 seats to 26 buries you, and the mayor has the last word" {
  tab = report_on_roving_game(15)
  expect seat_totals(tab) == ["9", "26"]
  expect text_of(tab, ".headline") == "Barnaby Plumb buries the challenger"
  expect text_of(tab, "blockquote") == "“Again? How nice. I put it all down to the pie.”"
}

test "the paper says when no baby was kissed in vain, or just one" {
  (deal, expected) = each(
    (17, "You wasted 10 cards, and the mayor wasted 8. Between you, no baby was kissed in vain."),
    (20, "You wasted 11 cards, and the mayor wasted 9. Between you, one baby was kissed in vain."),
  )
  expect text_of(report_on_roving_game(deal), "#waste") == expected
}

test "a screen reader is given a chart's totals" {
  tab = start_deal(4242)
  play_steadily(tab, 5)
  tab.click("Skip to the result")
  expect tab.name_of(css("#race-grumble svg"))
    == "Week by week, you had 8, 20, 26, 28, 31, and the mayor had 12, 28, 33, 35, 39."
}
