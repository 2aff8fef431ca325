// Steps that the page tests share.
import test_tabs { BrowserTab, css }

// Cards are counted from the left, starting at 1.
pub fn pick(tab: BrowserTab, place: Int) { tab.click(css(".hand li:nth-child({place}) button")) }

pub fn lay(tab: BrowserTab, place: Int, district: Str) {
  pick(tab, place)
  tab.click(district)
}

pub fn prompt(tab: BrowserTab) -> Text { tab.texts(css(".prompt")).join("") }
