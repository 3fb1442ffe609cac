import json
import test_tabs { BrowserTab, css, open_tab, wait }
import ./backroom/pourer { title, unheard }

with test_tabs

fn enter(tab: BrowserTab, field: Str, text: Str) {
  tab.type(field, text)
  tab.press("enter")
}

fn add_wine(tab: BrowserTab, name: Str) {
  tab.click("Add a flight")
  tab.type("Name", name)
  tab.click("Save")
}

test "a new pour in a window that's behind doesn't erase a wine that another window added" {
  tab = open_tab("/")
  unheard(tab, () => add_wine(tab, "Cahors"))
  enter(tab, "Pour, in ml", "40")
  tab.reload()
  expect tab.is_visible("Cahors")
}

type Change =
  | new_wine
  | lost_wine
  | order
  | guest
  | pour
  | clear
  | begin
  | latecomer
  | absence
  | end

fn make(tab: BrowserTab, change: Change) {
  match change {
    :new_wine => add_wine(tab, "Cahors")
    :lost_wine => for button in ["Edit Chablis 2022", "Remove"] { tab.click(button) }
    :order => tab.click("Serve flight 2 earlier")
    :guest | :latecomer => enter(tab, "Guests' names", "Karim")
    :pour => enter(tab, "Pour, in ml", "40")
    :clear => for button in ["Clear and enter my own", "Clear them"] { tab.click(button) }
    :begin => tab.click("Begin the tasting")
    :absence => tab.click("Remove: Hugo")
    :end => for button in ["Back to the plan", "End it"] { tab.click(button) }
  }
}

test "whatever is changed in a window that's behind, it only catches up, and a second try works" {
  change = each(Change.all)
  tab = open_tab("/")
  if change is :latecomer | :absence | :end { tab.click("Begin the tasting") }
  unheard(tab, () => enter(tab, "Guests' names", "Jules"))
  latest = tab.stored(:unsent, "tasting")
  make(tab, change)
  expect tab.stored(:unsent, "tasting") == latest
  expect tab.screen().contains("Another window had moved on, so that wasn't recorded.")

  // A wine that's been typed in is still in its form.
  if change == :new_wine { tab.click("Save") } else { make(tab, change) }
  expect tab.stored(:unsent, "tasting") != latest
  expect tab.is_visible("Remove: Jules") == (change != :clear)
}

test "a double tap on Undo takes back one tray" {
  (tab, _) = pourer.begin()
  pourer.obey_until(tab, "Pour tray 4")
  tab.double_click("Undo tray 3")
  expect title(tab) == "Pour tray 3"
}

// Returns how many steps are on the record afterward.
fn double_tap(tab: BrowserTab, target: Str) -> Int {
  tab.double_click(target)
  wait(1s)
  json.decode<Journal>(tab.stored(:unsent, "tasting") else "").events.size
}

test "all evening, a double tap moves the record by one step, whether forward or back" {
  set_time_limit(180s)
  wines = List.filled_by(2, id => Wine { id, name: "Wine {id}", style: :red })
  small = Setup { lineup: Lineup([wines]), guests: ["Ana", "Bo"], glasses: 2, tray_size: 1 }
  tab = pourer.begin_plan(small)
  var steps = 0
  while title(tab) != "The results" {
    steps += 1
    expect double_tap(tab, pourer.prompt_button(tab)) == steps
  }

  for left in reverse 0..steps { expect double_tap(tab, css(".toolbar .end")) == left }
}
