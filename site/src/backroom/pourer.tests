// Steps that the page tests share.
import json
import test_tabs { BrowserTab, css, open_tab, wait }
import ../rules/journal { Journal }
import ../rules/lineup { Lineup }
import ../rules/setup { RevealTime, Setup }
import ../rules/wine { Wine }

// Presses a button, and pauses as a person would.
pub fn press(tab: BrowserTab, target: Str) {
  tab.click(target)
  wait(500ms)
}

pub fn enter_in(tab: BrowserTab, field: Str, text: Str) {
  tab.type(field, text)
  tab.press("enter")
}

pub fn enter(tab: BrowserTab, guest: Str) { enter_in(tab, "Guests' names", guest) }

pub fn add_bottle(tab: BrowserTab, wine: Str) {
  tab.click("Another bottle of {wine}")
  press(tab, "Add the bottle")
}

pub fn end_tasting(tab: BrowserTab) {
  for button in ["Back to the plan", "End it"] { tab.click(button) }
}

pub fn saved_text(tab: BrowserTab) -> Text? { tab.stored(:unsent, "tasting") }

pub fn saved(tab: BrowserTab) -> Journal { json.decode<Journal>(saved_text(tab) else "") }

// The page hears of this as it would of another window's save.
pub fn save(tab: BrowserTab, journal: Journal) {
  tab.store(:unsent, "tasting", json.encode(journal))
}

// The guests in the plan's list.
pub fn seated(tab: BrowserTab) -> List<Text> {
  tab.texts(css(".chip")).map(chip => chip.replace(" ×", ""))
}

// The wines in one of the plan's flights.
pub fn wines_in(tab: BrowserTab, flight: Int) -> List<Text> {
  tab.texts(css("[aria-label='Flight {flight}'] .wine-name"))
}

pub fn title(tab: BrowserTab) -> Text { tab.texts(css("h1")).join("") }

// Reads each wine's code off its bag.
pub fn bag_codes(tab: BrowserTab) -> Map<Text, Text> {
  var codes = Map<Text, Text>()
  numbers = tab.texts(css(".bag-code"))
  for index, name in tab.texts(css(".bag-name")) { codes[name] = numbers[index] }
  codes
}

// One flight, with 24 glasses, trays of 6 and pours of 50 ml.
pub fn two_whites(guests: [Text]) -> Setup {
  muscadet = Wine { id: 1, name: "Muscadet", style: :white }
  chablis = Wine { id: 2, name: "Chablis", style: :white }
  Setup { lineup: Lineup([[muscadet, chablis]]), guests }
}

// The same, and then a flight of two reds.
pub fn two_flights(guests: [Text]) -> Setup {
  morgon = Wine { id: 3, name: "Morgon", style: :red }
  chinon = Wine { id: 4, name: "Chinon", style: :red }
  whites = two_whites(guests)
  Setup { ..whites, lineup: Lineup([whites.lineup.flights[0], [morgon, chinon]]) }
}

// Begins a tasting of this plan, and stops at the bagging.
pub fn begin_plan(plan: Setup) -> BrowserTab {
  tab = open_tab("/")
  save(tab, Journal(plan))
  press(tab, "Begin the tasting")
  tab
}

// Begins the sample tasting and bags its bottles. Returns their codes too.
pub fn begin(reveal_time: RevealTime = :at_the_end) -> (BrowserTab, Map<Text, Text>) {
  tab = open_tab("/")
  tab.type("Reveal the wines", reveal_time.label)
  tab.click("Begin the tasting")
  codes = bag_codes(tab)
  press(tab, "The bottles are bagged")
  (tab, codes)
}

pub fn prompt_button(tab: BrowserTab) -> Text {
  is_opening = tab.count(css(".prompt .corks")) > 0
  css(if is_opening { ".prompt .corks li:first-child button" } else { ".next" })
}

// Does whatever the prompt asks for.
pub fn obey(tab: BrowserTab) { press(tab, prompt_button(tab)) }

pub fn obey_until(tab: BrowserTab, wanted: Str) {
  while title(tab) != wanted { obey(tab) }
}

// Each glass on the tray, as its guest and its code.
pub fn tray(tab: BrowserTab) -> List<(Text, Text)> {
  (guests, codes) = (tab.texts(css(".tray .guest")), tab.texts(css(".tray .code")))
  List.filled_by(guests.size, index => (guests[index], codes[index]))
}

pub fn on_the_tray(tab: BrowserTab) -> List<Text> { tray(tab).map(glass => glass.0) }

pub data Poured { guest: Text, code: Text, ml: Int, source: Text }

// The same glasses as the list by bottle gives them, with their amounts and bottles.
pub fn glasses(tab: BrowserTab) -> List<Poured> {
  (codes, amounts) = (tab.texts(css(".by-bottle .code")), tab.texts(css(".amount")))
  sources = tab.texts(css(".source"))
  var found = List<Poured>()
  for row, drinkers in tab.texts(css(".drinkers")) {
    ml = amounts[row].words().list()[2].to_int() else panic("that's no amount")
    for guest in drinkers.split_text(", ") {
      found.push(Poured { guest, code: codes[row], ml, source: sources[row] })
    }
  }

  found
}

// Every glass that's carried out until this prompt comes.
pub fn carry_until(tab: BrowserTab, wanted: Str) -> List<(Text, Text)> {
  var carried = List<(Text, Text)>()
  while title(tab) != wanted {
    carried.append(tray(tab))
    obey(tab)
  }

  carried
}

pub fn codes_for(guest: Str, carried: [(Text, Text)]) -> List<Text> {
  carried.filter(glass => glass.0 == guest).map(glass => glass.1)
}

// What the open dialog says will change.
pub fn warnings(tab: BrowserTab) -> List<Text> { tab.texts(css(".consequences li")) }

// What it says to do with the glasses that are filled already.
pub fn chores(tab: BrowserTab) -> List<Text> { tab.texts(css(".filled li")) }

// What it would say to pour these back.
pub fn pouring_back(filled: [Poured]) -> List<Text> {
  filled.map(it => "Pour {it.guest}'s glass of {it.code} back into {it.source}.")
}

pub fn fetch_advice(tab: BrowserTab) -> Text { tab.texts(css(".fetch-first")).join("") }

pub fn is_warned(tab: BrowserTab) -> Bool {
  tab.is_visible("The tray may have changed. Check any glasses that you've already poured for it.")
}

pub fn is_overtaken(tab: BrowserTab) -> Bool {
  tab.is_visible("Another window had moved on, so that wasn't recorded.")
}

// The guests who have this code on the tray that's shown.
pub fn holders(tab: BrowserTab, code: Str) -> List<Text> {
  tray(tab).filter(glass => glass.1 == code).map(glass => glass.0)
}

// Takes these steps as another window would, at a time when this one doesn't hear of them.
pub fn unheard(tab: BrowserTab, steps: fn()) {
  before = saved_text(tab)
  steps()
  after = saved_text(tab)
  tab.store(:unsent, "tasting", before)
  tab.store(:unsent, "tasting", after, is_heard: false)
}
