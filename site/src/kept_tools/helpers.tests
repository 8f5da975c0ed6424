// What the tests in this folder share.
import test_tabs { BrowserTab, css }
import ../visitor { arrive, click_each, rods_and_mass }

// It has one rod, and weighs 215 g.
pub fn with_own_tool() -> BrowserTab {
  tab = arrive()
  click_each(tab, ["Build your own", "Start over", "Up", "200 g"])
  tab
}

pub fn expect_own_tool_kept(tab: BrowserTab) {
  click_each(tab, ["Build your own", "Kept tools", "1 rod, 215 g"])
  expect rods_and_mass(tab) == "1 of 40 used | 215 g in all"
}

// Each has one rod, and weighs 20 g.
pub fn with_twins() -> BrowserTab {
  tab = arrive()
  click_each(tab, ["Build your own", "Start over", "Up", "Jack", "Start over", "Up"])
  tab
}

// Two rods in a line, two in an L, and then a changed Jack.
pub fn with_three_tools() -> BrowserTab {
  tab = arrive()
  click_each(tab, ["Build your own", "Start over", "Up", "Up", "Start over", "Up", "Left"])
  click_each(tab, ["Jack", "50 g"])
  tab
}

// Deletes an entry, counting from 1, and closes the list again.
pub fn delete_kept(tab: BrowserTab, number: Int) {
  tab.click("Kept tools")
  tab.click(css(".kept li:nth-child({number}) .delete"))
  tab.click("Close")
}
