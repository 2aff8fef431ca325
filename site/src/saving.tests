// Saving the game in the browser, and opening what was saved.
import test_tabs { css, open_tab }
import ./page_helpers {
  lay, open_save, play_campaign, play_week, polled, reasons, records, saved, start_first_deal,
  totals,
}

with test_tabs

test "a reload keeps the week, the polls and the cards that are laid out" {
  tab = start_first_deal()
  play_week(tab, ["Port Grumble", "Gull's End", "Old Crumpet"])
  lay(tab, 2, "Mount Smug")
  before = tab.screen()
  tab.reload()
  expect tab.screen() == before and tab.is_visible("Week 2 of 5")
}

test "a reload on election night comes back to the district that was being counted" {
  tab = start_first_deal()
  play_campaign(tab)
  tab.click("Count The Nubbin")
  tab.reload()
  expect tab.is_visible("You take The Nubbin, 4 to 0.") and tab.is_visible("Count Soggy Bottom")
}

test "a save in which a card was played twice is refused" {
  tab = start_first_deal()
  play_week(tab, ["Port Grumble", "Gull's End", "Old Crumpet"])
  text = saved(tab) else panic("nothing was saved")
  expect text.contains(`"number":2,`)
  tab.store(:local, "career", text.replace(`"number":2,`, `"number":0,`))
  tab.reload()
  expect tab.is_visible("Start the campaign")
}

const save: Str = embed "rules/saves/week_three.json"
const refused = "Your saved game couldn't be read, but your record has been kept."

test "a save that no play could reach is refused, and the player is told and can start again" {
  tab = open_tab("/")
  expect not tab.is_visible(refused)
  tab.store(:local, "career", save)
  tab.reload()
  expect tab.is_visible("Week 3 of 5") and tab.is_visible("Out of babies")

  (piece, changed) = each(
    ("[0,3,14,", "[0,999,14,"),
    ("[0,3,14,", "[0,-50,14,"),
    (`"handshake","handshake"]`, `"baby","handshake"]`),
    (`"number":14,`, `"number":4,`),
    (`"baby"},`, `"baby"},"favor":"band",`),
  )
  tab.store(:local, "career", save.replace(piece, changed))
  tab.reload()
  expect tab.is_visible(refused)
  tab.click("Start the campaign")
  tab.click("Title screen")
  expect tab.is_visible("Carry on against Barnaby Plumb") and not tab.is_visible(refused)
  expect tab.stored(:local, "career.replaced") == save.replace(piece, changed)
  tab.reload()
  tab.click("Title screen")
  expect records(tab) == ["Easy · You've won 1 of 1", "Medium", "Hard"]
}

test "a game that was saved before there were favors opens as it was, with three to spend" {
  tab = open_save(save)
  expect tab.is_visible("Week 3 of 5") and tab.count(css(".badges .is-left")) == 3
  expect reasons(tab) == ["", "", ""]
  expect tab.texts(css(".hand .strength")) == ["8", "4", "8", "4"]
  expect totals(tab) == "9 0 12 18 0 16 8"
  expect polled(tab) == "≈0 ≈11 ≈0 ≈5 ≈0 ≈6 ≈25"
  tab.click("Title screen")
  expect records(tab) == ["Easy · You've won 1 of 1", "Medium", "Hard"]
}

test "a save whose record can't be read either is refused whole, and the player is told" {
  afresh = "Your saved game couldn't be read, so the game and your record start afresh."
  text = each("{save[..save.size / 2]}", save.replace(`"winner":"you"`, `"winner":"me"`))
  tab = open_save(text)
  expect tab.is_visible(afresh) and not tab.is_visible(refused)
  tab.click("Start the campaign")
  tab.click("Title screen")
  expect tab.is_visible("Carry on against Barnaby Plumb") and not tab.is_visible(afresh)
  expect tab.stored(:local, "career.unread") == text
}

test "the record outlasts a game that a new release deals differently" {
  tab = open_save(save.replace(`"deal":77`, `"deal":78`))
  expect records(tab) == ["Easy · You've won 1 of 1", "Medium", "Hard"]
}

test "the game can be played when nothing can be saved" {
  tab = open_tab("/")
  tab.set_storage_full(true)
  tab.click("Start the campaign")
  play_week(tab, ["Port Grumble", "Gull's End", "Old Crumpet"])
  expect tab.is_visible("Week 2 of 5")
}
