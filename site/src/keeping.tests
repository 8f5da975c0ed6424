// Nothing that a viewer builds is lost.
import test_tabs { BrowserTab, wait }
import ./visitor { arrive, click_each, shown }

with test_tabs

// It has one rod, and weighs 215 g.
fn with_own_tool() -> BrowserTab {
  tab = arrive()
  click_each(tab, ["Build your own", "Start over", "Up", "200 g"])
  tab
}

fn expect_own_tool_kept(tab: BrowserTab) {
  click_each(tab, ["Build your own", "Earlier tools", "1 rod, 215 g"])
  expect shown(tab, ".rods, .mass") == "1 of 40 used | 215 g in all"
}

test "trying a bolt on the T-handle the next day doesn't erase my tool" {
  set_time_limit(120s)
  tab = with_own_tool()
  tab.reload()
  click_each(tab, ["Build your own", "50 g"])
  tab.reload()
  expect_own_tool_kept(tab)
}
