import test_tabs { BrowserTab, css, open_tab, wait }
import ./backroom/pourer {
  begin_plan, end_tasting, enter, enter_in, obey_until, prompt_button, saved, saved_text, title,
  unheard,
}

with test_tabs

fn add_wine(tab: BrowserTab, name: Str) {
  tab.click("Add a flight")
  tab.type("Name", name)
  tab.click("Save")
}

test "a new pour in a window that's behind doesn't erase a wine that another window added" {
  tab = open_tab("/")
  unheard(tab, () => add_wine(tab, "Cahors"))
  enter_in(tab, "Pour, in ml", "40")
  tab.reload()
  expect tab.is_visible("Cahors")
}

type Change =
  | new_wine
  | lost_wine
  | order
  | guest
  | pour
  | clear
  | begin
  | latecomer
  | absence
  | end

fn make(tab: BrowserTab, change: Change) {
  match change {
    :new_wine => add_wine(tab, "Cahors")
    :lost_wine => for button in ["Edit Chablis 2022", "Remove"] { tab.click(button) }
    :order => tab.click("Serve flight 2 earlier")
    :guest | :latecomer => enter(tab, "Karim")
    :pour => enter_in(tab, "Pour, in ml", "40")
    :clear => for button in ["Clear and enter my own", "Clear them"] { tab.click(button) }
    :begin => tab.click("Begin the tasting")
    :absence => tab.click("Remove: Hugo")
    :end => end_tasting(tab)
  }
}

test "whatever is changed in a window that's behind, it only catches up, and a second try works" {
  change = each(Change.all)
  tab = open_tab("/")
  if change is :latecomer | :absence | :end { tab.click("Begin the tasting") }
  unheard(tab, () => enter(tab, "Jules"))
  latest = saved_text(tab)
  make(tab, change)
  expect saved_text(tab) == latest
  expect tab.screen().contains("Another window had moved on, so that wasn't recorded.")

  // A wine that's been typed in is still in its form.
  if change == :new_wine { tab.click("Save") } else { make(tab, change) }
  expect saved_text(tab) != latest
  expect tab.is_visible("Remove: Jules") == (change != :clear)
}

// What can be left open on the plan. Each but the last is a wine's form.
type Errand = minutes | removal | new_red | into_the_reds | clearing

// What another window does meanwhile.
type Meanwhile = bottles | minutes | removal | reorder | into_the_whites | new_wine | new_guest

fn named(setup: Setup, name: Str) -> Wine? {
  setup.lineup.wines().first_where(wine => wine.name.starts_with(name))
}

fn flight_with(setup: Setup, name: Str) -> Size? {
  setup.lineup.flights.find_where(flight => flight.any(wine => wine.name.starts_with(name)))
}

// Returns the button that would finish it.
fn start(tab: BrowserTab, errand: Errand) -> Text {
  tab.click(match errand {
    :minutes | :removal => "Edit Morgon 2022"
    :new_red => "Add a wine to flight 2"
    :into_the_reds => "Edit Chablis 2022"
    :clearing => "Clear and enter my own"
  })

  match errand {
    :minutes => tab.type("Minutes to breathe", "20")
    :new_red => tab.type("Name", "Madiran")
    :into_the_reds => tab.type("Flight", "Flight 2")
    :removal => return "Remove"
    :clearing => return "Clear them"
  }

  "Save"
}

fn Errand.is_done(self, setup: Setup) -> Bool {
  match self {
    :minutes => named(setup, "Morgon")?.breathing_minutes == 20
    :removal => named(setup, "Morgon") is none
    :new_red => flight_with(setup, "Madiran") == flight_with(setup, "Chinon")
    :into_the_reds => flight_with(setup, "Chablis") == flight_with(setup, "Chinon")
    :clearing => setup.guests.is_empty()
  }
}

fn interfere(tab: BrowserTab, change: Meanwhile) {
  if change is :bottles | :minutes | :removal | :into_the_whites { tab.click("Edit Morgon 2022") }
  match change {
    :bottles => enter_in(tab, "Bottles", "3")
    :minutes => enter_in(tab, "Minutes to breathe", "30")
    :removal => tab.click("Remove")
    :into_the_whites => {
      tab.type("Flight", "Flight 1")
      tab.click("Save")
    }
    :reorder => make(tab, :order)
    :new_wine => make(tab, :new_wine)
    :new_guest => make(tab, :guest)
  }
}

fn Meanwhile.is_kept(self, setup: Setup) -> Bool {
  match self {
    :bottles => named(setup, "Morgon")?.bottles == 3
    :minutes => named(setup, "Morgon")?.breathing_minutes == 30
    :removal => named(setup, "Morgon") is none and named(setup, "Chinon") is not none
    :reorder => flight_with(setup, "Chinon") == 0 and flight_with(setup, "Morgon") != 1
    :into_the_whites => flight_with(setup, "Morgon") == flight_with(setup, "Sancerre")
    :new_wine => named(setup, "Cahors") is not none
    :new_guest => setup.guests.has("Karim")
  }
}

test "whatever is left open, both windows' changes are kept, or else nothing is saved and she's told" {
  (errand, change) = (each(Errand.all), each(Meanwhile.all))
  (tab, other) = (open_tab("/"), open_tab("/"))
  button = start(tab, errand)
  interfere(other, change)
  theirs = saved(other).setup
  tab.click(button)
  after = saved(tab).setup
  expect change.is_kept(after)
  is_refused = tab.count(css(".toast", showing: "Another window")) > 0
  expect if is_refused { after == theirs } else { errand.is_done(after) }

  // A wine's form doesn't mind what's done elsewhere in the plan.
  if change is :new_wine | :new_guest { expect is_refused == (errand == :clearing) }
}

test "a double tap on Undo takes back one tray" {
  (tab, _) = pourer.begin()
  obey_until(tab, "Pour tray 4")
  tab.double_click("Undo tray 3")
  expect title(tab) == "Pour tray 3"
}

// Returns how many steps are on the record afterward.
fn double_tap(tab: BrowserTab, target: Str) -> Int {
  tab.double_click(target)
  wait(1s)
  saved(tab).events.size
}

test "all evening, a double tap moves the record by one step, whether forward or back" {
  set_time_limit(180s)
  wines = List.filled_by(2, id => Wine { id, name: "Wine {id}", style: :red })
  small = Setup { lineup: Lineup([wines]), guests: ["Ana", "Bo"], glasses: 2, tray_size: 1 }
  tab = begin_plan(small)
  var steps = 0
  while title(tab) != "The results" {
    steps += 1
    expect double_tap(tab, prompt_button(tab)) == steps
  }

  for left in reverse 0..steps { expect double_tap(tab, css(".toolbar .end")) == left }
}
