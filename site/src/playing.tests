// Steps that the page tests share.
import test_tabs { BrowserTab, css, open_tab }

// In the first deal, your hand is a pie, a pie, a baby, a handshake and a baby. From the smallest
// district up, the soft spots are for babies, handshakes, pies, handshakes, pies, babies and pies.
pub fn start_first_deal() -> BrowserTab { start_deal(1) }

pub fn start_deal(deal: Int) -> BrowserTab {
  tab = open_tab("/?deal={deal}")
  tab.click("Start the campaign")
  tab
}

pub fn open_save(text: Str) -> BrowserTab {
  tab = open_tab("/")
  tab.store(:local, "career", text)
  tab.reload()
  tab
}

// Cards are counted from the left, starting at 1.
pub fn pick(tab: BrowserTab, place: Int) { tab.click(css(".hand li:nth-child({place}) button")) }

pub fn lay(tab: BrowserTab, place: Int, district: Str) {
  pick(tab, place)
  tab.click(district)
}

pub fn prompt(tab: BrowserTab) -> Text { tab.texts(css(".prompt")).join("") }

// A click on a card might be the start of a drag, which needs a real browser. Enter doesn't, so the
// long tests use it, and run much faster.
pub fn lay_by_key(tab: BrowserTab, place: Int, district: Str) {
  tab.press_in(css(".hand li:nth-child({place}) button"), "enter")
  tab.click(district)
}

// Sends the first three cards of the hand to these districts.
pub fn play_week(tab: BrowserTab, districts: [Str]) {
  for i, district in districts { lay_by_key(tab, i + 1, district) }
  tab.click(css(".controls .big"))
}

pub fn play_four_weeks(tab: BrowserTab) {
  play_week(tab, ["Port Grumble", "Gull's End", "Old Crumpet"])
  play_week(tab, ["Mount Smug", "Mount Smug", "Mount Smug"])
  play_week(tab, ["Soggy Bottom", "The Nubbin", "Port Grumble"])
  play_week(tab, ["Gull's End", "Nether Wallow", "Old Crumpet"])
}

// Plays the first deal as far as election night, which Barnaby Plumb will win by 25 seats to 10.
pub fn play_campaign(tab: BrowserTab) {
  play_four_weeks(tab)
  play_week(tab, ["Old Crumpet", "Port Grumble", "Old Crumpet"])
}

// The same, but with a last week that wins by 22 seats to 13.
pub fn win_campaign(tab: BrowserTab) {
  play_four_weeks(tab)
  lay_by_key(tab, 1, "Gull's End")
  lay_by_key(tab, 3, "Port Grumble")
  lay_by_key(tab, 4, "Port Grumble")
  tab.click("Go to the count")
}

pub fn press_all(tab: BrowserTab, keys: Str) {
  for key in keys.split(' ') { tab.press(key) }
}

// In deal 4242 against Barnaby Plumb, five of these weeks lose by 7 seats to 28.
pub fn play_steadily(tab: BrowserTab, weeks: Int) {
  for _ in 0..weeks { press_all(tab, "a 8 s 7 d 6 e") }
}

// In the same deal, this wins by 18 seats to 17, with 18 cards in Port Grumble.
pub fn play_crowded_game(tab: BrowserTab) {
  for _ in 0..3 { press_all(tab, "a 8 s 8 d 7 e") }
  for _ in 0..2 { press_all(tab, "a 6 s 5 d 4 e") }
}

pub fn count_every_box(tab: BrowserTab) {
  while not tab.is_visible("Read the morning paper") { tab.click(css(".stage .big")) }
}

// Deal 4242, with a baby laid in Nether Wallow (16), a pie contest in Old Crumpet (12) and a
// handshake in Port Grumble (8). Next week's first and last cards will be handshakes.
pub fn lay_opening() -> BrowserTab {
  tab = start_deal(4242)
  press_all(tab, "f 6 s 7 a 8")
  tab
}

// What the favors' panel gives as the reason against each one, which is "" if it can be used.
pub fn reasons(tab: BrowserTab) -> List<Text> {
  tab.click("Favors")
  all = ["band", "hush_up", "private_poll"].map(
    name => tab.texts(css("#favor-{name} .why-not")).join("")
  )
  tab.press("escape")
  all
}

// Plays deal 173 against Cornelius Vane as far as week 5. His only card in Mount Smug is a baby
// worth 12, which he hushed in week 4.
pub fn reach_vanes_last_week() -> BrowserTab {
  tab = open_tab("/?deal=173&mayor=vane")
  tab.click("Start the campaign")
  for _ in 0..4 { press_all(tab, "a 8 s 7 d 4 e") }
  tab
}
