// Steps that the page tests share.
import test_tabs { BrowserTab, css, open_tab }

// In the first deal, your hand is a pie, a pie, a baby, a handshake and a baby. From the smallest
// district up, the soft spots are for babies, handshakes, pies, handshakes, pies, babies and pies.
pub fn start_first_deal() -> BrowserTab {
  tab = open_tab("/?deal=1")
  tab.click("Start the campaign")
  tab
}

// Cards are counted from the left, starting at 1.
pub fn pick(tab: BrowserTab, place: Int) { tab.click(css(".hand li:nth-child({place}) button")) }

pub fn lay(tab: BrowserTab, place: Int, district: Str) {
  pick(tab, place)
  tab.click(district)
}

pub fn prompt(tab: BrowserTab) -> Text { tab.texts(css(".prompt")).join("") }

// Sends the first three cards of the hand to these districts.
pub fn play_week(tab: BrowserTab, districts: [Str]) {
  for i, district in districts { lay(tab, i + 1, district) }
  tab.click(css(".controls button"))
}

// Plays the first deal as far as election night.
pub fn play_campaign(tab: BrowserTab) {
  play_week(tab, ["Port Grumble", "Gull's End", "Old Crumpet"])
  play_week(tab, ["Mount Smug", "Mount Smug", "Mount Smug"])
  play_week(tab, ["Soggy Bottom", "The Nubbin", "Port Grumble"])
  play_week(tab, ["Gull's End", "Nether Wallow", "Old Crumpet"])
  play_week(tab, ["Old Crumpet", "Port Grumble", "Old Crumpet"])
}
