// What Undo and Redo do to the kept tools.
import random
import test_tabs { BrowserTab, css }
import ./rules/tool { Bolt }
import ./visitor { arrive, click_each, listed, shown, with_three_tools }

with test_tabs

fn on_bench(tab: BrowserTab) -> Text { shown(tab, ".rods, .mass") }

test "holding Ctrl+Z stops where I chose this tool, and leaves the ones that I've finished" {
  set_time_limit(120s)
  tab = with_three_tools()
  for _ in 0..12 { tab.press("ctrl+z") }
  expect listed(tab) == "2 rods, 35 g | 2 rods, 35 g"
  expect on_bench(tab) == "6 of 40 used | 665 g in all" and tab.is_disabled("Undo")
  tab.click("Wheel")
  tab.reload()
  expect listed(tab) == "2 rods, 35 g | 2 rods, 35 g"
}

test "choices, and the changes before them, can be undone until I make another change" {
  set_time_limit(120s)
  tab = arrive()
  click_each(tab, ["Build your own", "Start over", "Up", "Up", "Up", "Cut off", "Jack", "Wheel"])
  click_each(tab, ["Undo", "Undo", "Undo"])
  expect on_bench(tab) == "3 of 40 used | 50 g in all" and listed(tab) == "3 rods, 50 g"
  click_each(tab, ["Jack", "My tool", "Left", "Undo"])
  expect listed(tab) == "3 rods, 50 g" and tab.is_disabled("Undo")
  tab.click("Redo")
  expect listed(tab) == "4 rods, 65 g"
}

// Only the first joint's bolt is changed, so most tools have a twin.
type Choice = start_over | jack | my_tool | oldest
type Press = choose(Choice) | fit(Bolt) | undo | redo

// It does nothing if the button is disabled.
fn make(tab: BrowserTab, press: Press) {
  match press {
    :choose(:start_over) => tab.click("Start over")
    :choose(:jack) => tab.click("Jack")
    :choose(:my_tool) => if tab.is_enabled("My tool") { tab.click("My tool") }
    :choose(:oldest) => if tab.is_enabled("Kept tools") {
      click_each(tab, ["Kept tools", css(".kept li:last-child .choose")])
    }
    :fit(bolt) => tab.click(bolt.label)
    :undo => tab.press("ctrl+z")
    :redo => tab.press("ctrl+shift+z")
  }
}

// These come from a seed, since a test with parameters would open the page 200 times.
fn drawn_presses(seed: u64) -> List<Press> {
  var dice = random.new(seed), presses = List<Press>()
  while presses.size < 60 {
    match dice.below(5) {
      0 | 1 => presses.push(:choose(Choice.all[dice.below(Choice.all.size)]))
      2 | 3 => presses.push(:fit(Bolt.all[dice.below(Bolt.all.size)]))
      else => {
        count = 1 + dice.below(5)
        presses.grow_by(count, :undo)
        presses.grow_by(dice.below(count + 1), :redo)
      }
    }
  }

  presses
}

test "Undo and Redo never alter or remove a kept tool but the one that I changed last" {
  set_time_limit(5m)
  tab = with_three_tools()
  var others = "2 rods, 35 g | 2 rods, 35 g"
  for press in drawn_presses(each(1, 2, 3)) {
    before = on_bench(tab)
    make(tab, press)
    entries = listed(tab)
    all_but_latest = entries.cut_text(" | ").1 else ""
    if press is :fit(_) and on_bench(tab) != before { others = all_but_latest }
    expect others == all_but_latest or others == entries
  }
}

test "after I undo some steps and redo them all, a change replaces the entry that it would have" {
  set_time_limit(120s)
  tab = arrive()
  click_each(tab, ["Build your own", "Start over", "Up", "Jack", "My tool", "Undo", "Undo", "Undo"])
  expect listed(tab) == ""
  click_each(tab, ["Redo", "Redo", "Redo"])
  expect listed(tab) == "1 rod, 20 g"
  tab.click("Left")
  expect listed(tab) == "2 rods, 35 g"
}
