// What Undo and Redo do to the kept tools, deleted ones and other tabs' included.
import random
import test_tabs { BrowserTab, css, wait }
import ../rules/tool { Bolt }
import ../visitor { arrive, click_each, listed, rods_and_mass, shown }
import ./helpers { delete_kept, with_own_tool, with_three_tools, with_twins }

with test_tabs

test "holding Ctrl+Z stops where I chose this tool, and leaves the ones that I've finished" {
  set_time_limit(120s)
  tab = with_three_tools()
  for _ in 0..12 { tab.press("ctrl+z") }
  expect listed(tab) == "2 rods, 35 g | 2 rods, 35 g"
  expect rods_and_mass(tab) == "6 of 40 used | 665 g in all" and tab.is_disabled("Undo")
  tab.click("Wheel")
  tab.reload()
  expect listed(tab) == "2 rods, 35 g | 2 rods, 35 g"
}

test "each tool is kept once, as it stands, and a first change that's undone leaves nothing" {
  set_time_limit(120s)
  tab = with_own_tool()
  click_each(tab, ["Jack", "50 g", "Undo", "Start over", "Up", "Cut off", "Undo", "Redo"])
  expect listed(tab) == "0 rods, 5 g | 1 rod, 215 g"
  click_each(tab, ["Kept tools", "1 rod, 215 g", "Left"])
  expect listed(tab) == "2 rods, 230 g | 0 rods, 5 g"
}

test "choices, and the changes before them, can be undone until I make another change" {
  set_time_limit(120s)
  tab = arrive()
  click_each(tab, ["Build your own", "Start over", "Up", "Up", "Up", "Cut off", "Jack", "Wheel"])
  click_each(tab, ["Undo", "Undo", "Undo"])
  expect rods_and_mass(tab) == "3 of 40 used | 50 g in all" and listed(tab) == "3 rods, 50 g"
  click_each(tab, ["Jack", "My tool", "Left", "Undo"])
  expect listed(tab) == "3 rods, 50 g" and tab.is_disabled("Undo")
  tab.click("Redo")
  expect listed(tab) == "4 rods, 65 g"
}

test "after I undo some steps and redo them all, a change replaces the entry that it would have" {
  set_time_limit(120s)
  tab = arrive()
  click_each(tab, ["Build your own", "Start over", "Up", "Jack", "My tool", "Undo", "Undo", "Undo"])
  expect listed(tab) == ""
  click_each(tab, ["Redo", "Redo", "Redo"])
  expect listed(tab) == "1 rod, 20 g"
  tab.click("Left")
  expect listed(tab) == "2 rods, 35 g"
}

test "Undo and Redo keep a deleted tool anew, and undoing its first change takes nothing else away" {
  set_time_limit(120s)
  tab = with_twins()
  tab.click("Left")
  for (button, entries) in [
    ("Undo", "1 rod, 20 g | 1 rod, 20 g"),
    ("Redo", "2 rods, 35 g | 1 rod, 20 g"),
    ("Undo", "1 rod, 20 g | 1 rod, 20 g"),
    ("Undo", "1 rod, 20 g"),
  ] {
    delete_kept(tab, 1)
    tab.click(button)
    expect listed(tab) == entries
  }
}

test "choosing a deleted tool's twin doesn't let Undo take the twin away" {
  set_time_limit(120s)
  tab = with_twins()
  delete_kept(tab, 1)
  click_each(tab, ["My tool", "Undo", "Undo"])
  expect shown(tab, ".mass") == "5 g in all" and listed(tab) == "1 rod, 20 g"
}

test "two tabs can work on my tool at once, and neither loses its work or its undo" {
  set_time_limit(120s)
  (first, second) = (with_own_tool(), arrive())
  click_each(second, ["Build your own", "My tool"])
  first.click("Left")
  second.click("50 g")
  wait(200ms)
  first.click("Up")
  first.click("Undo")
  first.reload()
  click_each(first, ["Build your own", "My tool"])
  expect shown(first, ".mass") == "230 g in all"
  click_each(first, ["Kept tools", "1 rod, 260 g"])
  expect shown(first, ".mass") == "260 g in all"
}

test "an undo can't erase the tool that another tab has saved since" {
  (first, second) = (arrive(), arrive())
  click_each(first, ["Build your own", "200 g"])
  expect not first.is_disabled("Undo")
  click_each(second, ["Build your own", "Start over", "50 g"])
  wait(200ms)
  click_each(first, ["Undo", "My tool"])
  expect shown(first, ".mass") == "50 g in all"
}

test "Undo and Redo leave what another tab has made of my tool, and a change then replaces that" {
  set_time_limit(120s)
  (first, second) = (arrive(), arrive())
  click_each(first, ["Build your own", "Start over", "Up", "Jack"])
  wait(200ms)
  click_each(second, ["Build your own", "My tool", "50 g"])
  wait(200ms)
  click_each(first, ["My tool", "Undo", "Undo", "Undo"])
  expect listed(first) == "1 rod, 65 g"
  click_each(first, ["Redo", "Redo", "Redo", "Left"])
  expect listed(first) == "2 rods, 80 g | 1 rod, 20 g"
}

// Only the first joint's bolt is changed, so most tools have a twin.
type Choice = start_over | jack | my_tool | oldest
type Press = choose(Choice) | fit(Bolt) | undo | redo | delete_latest

// It does nothing if the button is disabled.
fn make(tab: BrowserTab, press: Press) {
  match press {
    :choose(:start_over) => tab.click("Start over")
    :choose(:jack) => tab.click("Jack")
    :choose(:my_tool) => if tab.is_enabled("My tool") { tab.click("My tool") }
    :choose(:oldest) => if tab.is_enabled("Kept tools") {
      click_each(tab, ["Kept tools", css(".kept li:last-child .choose")])
    }
    :fit(bolt) => tab.click(bolt.label)
    :undo => tab.press("ctrl+z")
    :redo => tab.press("ctrl+shift+z")
    :delete_latest => if tab.is_enabled("Kept tools") { delete_kept(tab, 1) }
  }
}

// Each round changes a tool, chooses others, and goes back and forth over those steps. They
// come from a seed, since a test with parameters would open the page 200 times.
fn drawn_presses(seed: u64) -> List<Press> {
  var dice = random.new(seed), presses = List<Press>()
  while presses.size < 60 {
    for _ in 0..=dice.below(2) { presses.push(:fit(Bolt.all[dice.below(Bolt.all.size)])) }
    for _ in 0..=dice.below(3) {
      presses.push(:choose(Choice.all[dice.below(Choice.all.size)]))
    }

    if dice.below(4) == 0 { presses.push(:delete_latest) }
    count = 2 + dice.below(6)
    presses.grow_by(count, :undo)
    presses.grow_by(if dice.below(3) == 0 { dice.below(count + 1) } else { count }, :redo)
  }

  presses
}

test "Undo and Redo never alter or remove a kept tool but the one that I changed last" {
  set_time_limit(5m)
  tab = with_three_tools()
  var others = "2 rods, 35 g | 2 rods, 35 g"
  for press in drawn_presses(each(1, 2, 3)) {
    before = rods_and_mass(tab)
    make(tab, press)
    entries = listed(tab)
    all_but_latest = entries.cut_text(" | ").1 else ""
    if press is :fit(_) and rods_and_mass(tab) != before { others = all_but_latest }
    if press == :delete_latest { others = entries }
    expect others == all_but_latest or others == entries
  }
}

// In this model, a tool has one name however often it's chosen, deleted or kept anew.
data Stage { name: Int, is_jack: Bool, bolt: Bolt, is_change: Bool = false, is_kept: Bool = false }

fn Stage.summary(self) -> Text {
  if @is_jack { "6 rods, {660 + @bolt.grams} g" } else { "0 rods, {@bolt.grams} g" }
}

// `past` ends with what's on the bench, and `kept` begins with the latest.
data Desk { past: List<Stage>, future: List<Stage> = [], kept: List<Stage> = [], names: Int = 0 }

fn Desk.bench(self) -> Stage { @past[@past.size - 1] }

fn Desk.make(edit self, press: Press) {
  now = copy @bench()
  @names += 1
  match press {
    :choose(:start_over) => @choose(Stage { name: @names, is_jack: false, bolt: :bare })
    :choose(:jack) => @choose(Stage { name: @names, is_jack: true, bolt: :bare })
    :choose(:my_tool) => @choose(@kept.first() else return)
    :choose(:oldest) => @choose(@kept.last() else return)
    :fit(bolt) => if bolt != now.bolt {
      if not now.is_change { @past = [now] }
      @past.push(Stage { ..now, bolt, is_change: true, is_kept: true })
      @future = []
      @keep_bench()
    }
    :undo => if @past.size > 1 {
      @future.push(@past.remove(@past.size - 1))
      if now.is_change { @keep_bench() }
    }
    :redo => {
      @past.push(@future.pop() else return)
      if @bench().is_change { @keep_bench() }
    }
    :delete_latest => if not @kept.is_empty() { @kept.remove(0) }
  }
}

fn Desk.choose(edit self, take chosen: Stage) {
  now = copy @bench()
  if chosen.summary() == now.summary() and (chosen.name == now.name or not chosen.is_kept) {
    return
  }

  @past.push(Stage { ..chosen, is_change: false })
  @future = []
}

fn Desk.keep_bench(edit self) {
  now = copy @bench()
  @kept.retain(other => other.name != now.name)
  if now.is_kept { @kept.insert(0, now) }
}

test "the bench, the list, Undo and Redo agree with a model that keeps each tool once" {
  set_time_limit(5m)
  tab = arrive("/?tool=1")
  tab.click("Build your own")
  var desk = Desk { past: [Stage { name: 0, is_jack: false, bolt: :small }] }
  for press in drawn_presses(each(1, 2, 3)) {
    make(tab, press)
    desk.make(press)
    expect listed(tab) == desk.kept.map(stage => stage.summary()).join(" | ")
    expect desk.bench().summary().ends_with(", {shown(tab, ".mass").replace(" in all", "")}")
    expect tab.is_enabled("Undo") == (desk.past.size > 1)
    expect tab.is_disabled("Redo") == desk.future.is_empty()
  }
}
