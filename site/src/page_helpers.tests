// What the page tests share: ways to start a game, to play it, and to read what the page shows.
import test_tabs { BrowserTab, css, open_blank_tab, open_tab }
import ./rules/rival { Mayor }

// Starting a game

// With no mayor, the link names none. A tab in another `browser` has a save of its own.
pub fn start_deal(deal: Int, mayor: Mayor? = none, browser: Str = "tab") -> BrowserTab {
  against = if mayor is some(named) { "&mayor={named.name}" } else { "" }
  tab = open_tab("/?deal={deal}{against}", browser: browser)
  tab.click("Start the campaign")
  tab
}

// In the first deal, your hand is a pie, a pie, a baby, a handshake and a baby. From the smallest
// district up, the soft spots are for babies, handshakes, pies, handshakes, pies, babies and pies.
pub fn start_first_deal() -> BrowserTab { start_deal(1) }

pub fn start_on_a_touch_screen(deal: Int, width: Int, height: Int) -> BrowserTab {
  tab = open_blank_tab()
  tab.add_touch_screen()
  tab.resize(width, height)
  tab.visit("/?deal={deal}")
  tab.tap("Start the campaign")
  tab
}

pub fn open_save(text: Str) -> BrowserTab {
  tab = open_tab("/")
  tab.store(:local, "career", text)
  tab.reload()
  tab
}

// Taking steps

// Cards are counted from the left, starting at 1.
pub fn pick(tab: BrowserTab, place: Int) { tab.click(css(".hand li:nth-child({place}) button")) }

pub fn lay(tab: BrowserTab, place: Int, district: Str) {
  pick(tab, place)
  tab.click(district)
}

// A click on a card might be the start of a drag, which needs a real browser. Enter doesn't, so the
// long tests use it, and run much faster.
pub fn lay_by_key(tab: BrowserTab, place: Int, district: Str) {
  tab.press_in(css(".hand li:nth-child({place}) button"), "enter")
  tab.click(district)
}

// Sends the first three cards of the hand to these districts.
pub fn play_week(tab: BrowserTab, districts: [Str]) {
  for i, district in districts { lay_by_key(tab, i + 1, district) }
  tab.click(css(".controls .big"))
}

pub fn press_all(tab: BrowserTab, keys: Str) {
  for key in keys.split(' ') { tab.press(key) }
}

pub fn count_every_box(tab: BrowserTab) {
  while not tab.is_visible("Read the morning paper") { tab.click(css(".stage .big")) }
}

pub fn ask_to_give_up(tab: BrowserTab) {
  tab.click("Title screen")
  tab.click("Start a new campaign")
}

// Games that several tests play

pub fn play_four_weeks(tab: BrowserTab) {
  play_week(tab, ["Port Grumble", "Gull's End", "Old Crumpet"])
  play_week(tab, ["Mount Smug", "Mount Smug", "Mount Smug"])
  play_week(tab, ["Soggy Bottom", "The Nubbin", "Port Grumble"])
  play_week(tab, ["Gull's End", "Nether Wallow", "Old Crumpet"])
}

// Plays the first deal as far as election night, which Barnaby Plumb will win by 25 seats to 10.
pub fn play_campaign(tab: BrowserTab) {
  play_four_weeks(tab)
  play_week(tab, ["Old Crumpet", "Port Grumble", "Old Crumpet"])
}

// The same, but with a last week that wins by 22 seats to 13.
pub fn win_campaign(tab: BrowserTab) {
  play_four_weeks(tab)
  lay_by_key(tab, 1, "Gull's End")
  lay_by_key(tab, 3, "Port Grumble")
  lay_by_key(tab, 4, "Port Grumble")
  tab.click("Go to the count")
}

// In deal 4242 against Barnaby Plumb, five of these weeks lose by 7 seats to 28.
pub fn play_steadily(tab: BrowserTab, weeks: Int) {
  for _ in 0..weeks { press_all(tab, "a 8 s 7 d 6 e") }
}

// In the same deal, this wins by 18 seats to 17, with 18 cards in Port Grumble.
pub fn play_crowded_game(tab: BrowserTab) {
  for _ in 0..3 { press_all(tab, "a 8 s 8 d 7 e") }
  for _ in 0..2 { press_all(tab, "a 6 s 5 d 4 e") }
}

// The keys for each week of a game that goes to every district.
pub const roving_weeks: List<Text> = [
  "a 8 s 7 d 6 e", "a 5 s 4 d 3 e", "a 8 s 7 d 6 e", "a 5 s 4 d 2 e", "a 8 s 7 d 6 e",
]

// Deal 4242, with a baby laid in Nether Wallow (16), a pie contest in Old Crumpet (12) and a
// handshake in Port Grumble (8). Next week's first and last cards will be handshakes.
pub fn lay_opening() -> BrowserTab {
  tab = start_deal(4242)
  press_all(tab, "f 6 s 7 a 8")
  tab
}

// Plays deal 173 against Cornelius Vane as far as week 5. His only card in Mount Smug is a baby
// worth 12, which he hushed in week 4.
pub fn reach_vanes_last_week() -> BrowserTab {
  tab = start_deal(173, mayor: :vane)
  for _ in 0..4 { press_all(tab, "a 8 s 7 d 4 e") }
  tab
}

// Reading the page

// The text of every match, with spaces between.
pub fn text_of(tab: BrowserTab, selector: Str) -> Text { tab.texts(css(selector)).join(" ") }

pub fn saved(tab: BrowserTab) -> Text? { tab.stored(:local, "career") }

// What the tray has to say.
pub fn prompt(tab: BrowserTab) -> Text { text_of(tab, ".prompt") }

// Your totals on the map, and the mayor's figures there, both from the smallest district up.
pub fn totals(tab: BrowserTab) -> Text { text_of(tab, ".your-total") }
pub fn polled(tab: BrowserTab) -> Text { text_of(tab, ".polled") }

// A column of the newspaper's poll, from the largest district down. Column 2 is yours, 3 is the
// mayor's and 4 is the mayor's change.
pub fn poll_column(tab: BrowserTab, place: Int) -> List<Text> {
  tab.texts(css(".poll td:nth-child({place})"))
}

pub fn forecast(tab: BrowserTab) -> List<Text> { tab.texts(css(".forecast-key li")) }

// What the favors' panel gives as the reason against each one, which is "" if it can be used.
pub fn reasons(tab: BrowserTab) -> List<Text> {
  tab.click("Favors")
  all = ["band", "hush_up", "private_poll"].map(name => text_of(tab, "#favor-{name} .why-not"))
  tab.press("escape")
  all
}

// What's said beneath the ballot box on election night.
pub fn verdict(tab: BrowserTab) -> Text { text_of(tab, ".stage footer p") }

// Your seats in the council, and then the mayor's.
pub fn seat_totals(tab: BrowserTab) -> List<Text> { tab.texts(css(".council figcaption b")) }

// Each mayor's level on the title screen, with your record against them.
pub fn records(tab: BrowserTab) -> List<Text> { tab.texts(css(".level")) }
