import test_tabs { css, open_tab }
import ../page_helpers { lay, prompt, start_first_deal, text_of }

with test_tabs

test "the rules state the tiebreak, and reading them doesn't disturb the week" {
  tab = start_first_deal()
  lay(tab, 1, "Port Grumble")
  tab.click("How to play")
  expect tab.has_text(css("dialog"), "A tie goes to whoever first played there in an earlier week.")
  tab.click("Got it")
  expect tab.count(css("dialog")) == 0 and prompt(tab) == "Pick two more cards."
}

test "the rules explain each favor" {
  tab = open_tab("/")
  tab.click("How to play")
  for words in [
    "only one in any week",
    "loses nothing to staleness",
    "polls never include it",
    "the mayor's exact totals",
  ] {
    expect tab.has_text(css("dialog"), words)
  }
}

test "the rules explain starting the week over, and give its key" {
  tab = open_tab("/")
  tab.click("How to play")
  rules = text_of(tab, "dialog dd")
  for words in ["“Restart week” takes back", "poll stays spent.", "X starts the week over"] {
    expect rules.contains(words)
  }
}

test "the rules say what goes on the record" {
  tab = open_tab("/")
  tab.click("How to play")
  for words in [
    "A deal counts once against each mayor",
    "all 5 weeks",
    "A replay after that adds nothing",
  ] {
    expect tab.has_text(css("dialog"), words)
  }
}
