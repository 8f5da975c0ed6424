// Tools that any version of the page kept still open. Only these tests write its storage by hand.
import test_tabs
import ../visitor { arrive, click_each, listed }
import ./helpers { delete_kept, expect_own_tool_kept }

with test_tabs

test "the one tool that the page used to keep is still kept" {
  set_time_limit(120s)
  tab = arrive()
  tab.store(:local, "my-tool", `"u3d"`)
  tab.reload()
  click_each(tab, ["Build your own", "50 g"])
  tab.reload()
  expect_own_tool_kept(tab)
}

test "so is the plain list that it kept after that, in the same order" {
  set_time_limit(120s)
  tab = arrive()
  tab.store(:local, "my-tool", `"u2d"`)
  list = `{"recipes":["ud","u3d","ud","uudd"]}`
  tab.store(:unsent, "my-tools", list)
  tab.reload()
  expect listed(tab) == "2 rods, 35 g | 1 rod, 20 g | 1 rod, 215 g | 1 rod, 20 g"
  click_each(tab, ["Build your own", "50 g"])
  expect tab.stored(:unsent, "my-tools") == list

  // A tab that's still running the older page can't erase anything.
  tab.store(:unsent, "my-tools", `{"recipes":[]}`)
  tab.reload()
  expect listed(tab) == "7 rods, 440 g | 2 rods, 35 g | 1 rod, 20 g | 1 rod, 215 g | 1 rod, 20 g"
}

test "the list that was last saved is read as it's written, and an older page's is then ignored" {
  set_time_limit(120s)
  tab = arrive()
  entries = `[{"id":2,"recipe":"ulrd","changed":2},{"id":1,"recipe":"u3d","changed":4}]`
  tab.store(:unsent, "kept-tools", `{"entries":` + entries + `,"changes":4}`)
  tab.store(:unsent, "my-tools", `{"recipes":["uuuddd"]}`)
  tab.reload()
  expect listed(tab) == "1 rod, 215 g | 2 rods, 35 g"
  click_each(tab, ["Build your own", "Kept tools", "2 rods, 35 g", "50 g"])
  tab.reload()
  expect listed(tab) == "2 rods, 80 g | 1 rod, 215 g"
}

test "with none left, both buttons are disabled, and an older page's tools don't come back" {
  set_time_limit(120s)
  tab = arrive()
  tab.store(:local, "my-tool", `"u2d"`)
  tab.store(:unsent, "my-tools", `{"recipes":["u3d"]}`)
  tab.reload()
  expect listed(tab) == "1 rod, 215 g"
  delete_kept(tab, 1)
  expect tab.is_disabled("My tool") and tab.is_disabled("Kept tools")
  tab.reload()
  expect tab.is_disabled("My tool") and tab.is_disabled("Kept tools")
}
