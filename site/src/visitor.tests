// What the page tests share.
import test_tabs { BrowserTab, css, open_tab }

// By the textbook's formula, the first throw leaves the T-handle fully reversed this often.
pub const interval = 3452ms

pub fn arrive(address: Str = "/") -> BrowserTab {
  tab = open_tab(address)
  tab.resize(1400, 900)
  tab.set_frame_rate(5)
  tab
}

pub fn shown(tab: BrowserTab, selector: Str) -> Text { tab.texts(css(selector)).join(" | ") }

pub fn flip_count(tab: BrowserTab) -> Text { shown(tab, ".counter strong") }

pub fn click_each(tab: BrowserTab, labels: [Str]) {
  for label in labels { tab.click(label) }
}
