import random
import test_tabs { BrowserTab, css, open_tab, role, wait }
import ../backroom/pourer { begin, enter, obey_until, seated }
import ../rules/helpers { crowd }

with test_tabs

const field = "Guests' names"

// The message beside the field, which a screen reader hears too.
fn message(tab: BrowserTab) -> Text { tab.texts(css("[role=status] .repeats")).join("") }

fn left_out(names: Str) -> Text {
  "Left out as a repeat: {names}. Add an initial to tell the guests apart."
}

// All that a screen reader was last told.
fn heard(tab: BrowserTab) -> Text { tab.texts(role(:status)).join(" ").trim() }

test "a name that's pasted twice is pointed out, until the next name is entered" {
  tab = open_tab("/")
  tab.paste(field, "Marie\nPaul\nMarie")
  expect tab.is_visible("11 guests")
  expect message(tab) == left_out("Marie") and tab.count(css(".toast")) == 0
  enter(tab, "Marie B.")
  expect tab.is_visible("12 guests") and message(tab) == ""
}

test "a latecomer with a guest's name is pointed out in any case, but an accent makes a new name" {
  (tab, _) = begin()
  for name in ["HUGO", "Hugo"] {
    enter(tab, name)
    expect seated(tab).size == 9
    expect message(tab) == left_out(name)
  }

  enter(tab, "Elodie")
  expect seated(tab).size == 10 and message(tab) == ""
}

test "a name that differs only by a run of spaces is a repeat" {
  tab = open_tab("/")
  for name in ["Marie B.", "Marie   B."] { enter(tab, name) }
  expect tab.is_visible("10 guests") and message(tab) == left_out("Marie B.")
}

test "a screen reader isn't told that a repeat was added" {
  tab = open_tab("/")
  enter(tab, "Jules")
  expect heard(tab) == "Added: Jules"
  enter(tab, "HUGO")
  expect heard(tab) == left_out("HUGO")
}

test "a screen reader hears of each real change, and not of a latecomer who's turned down" {
  (tab, _) = begin()
  tab.paste(field, "Marie\nPaul\nMarie")
  expect heard(tab) == "Added: Marie, Paul {left_out("Marie")}"
  tab.click("Remove: Paul")
  expect heard(tab) == "Removed: Paul"
  tab.click("Marie")
  expect heard(tab) == "Editing: Marie"
  tab.press("escape")
  tab.paste(field, crowd(17).join("\n"))
  expect seated(tab).size == 10 and not heard(tab).contains("Added")
}

test "the message stays through all else, until a name is removed" {
  tab = open_tab("/")
  enter(tab, "Hugo")
  wait(1m)
  tab.type(field, "Hu")
  tab.type(field, "")
  tab.click("Farid")
  tab.press("escape")
  for button in ["Serve flight 2 earlier", "Begin the tasting", "Back to the plan", "End it"] {
    tab.click(button)
  }

  expect message(tab) == left_out("Hugo")
  if each(true, false) {
    tab.click("Remove: Farid")
  } else {
    for button in ["Clear and enter my own", "Clear them"] { tab.click(button) }
  }

  expect message(tab) == ""
}

test "a repeat that's still in the field is pointed out, even if the next press ends the message" {
  (tab, _) = begin()
  obey_until(tab, "Pour tray 1")
  tab.type(field, "Hugo")
  button = each("Tray 1 is served", "Remove: Farid")
  tab.click(button)
  expect message(tab) == if button == "Remove: Farid" { "" } else { left_out("Hugo") }
  expect tab.has_text(css(".toast"), left_out("Hugo"))
}

test "a corrected name keeps its place, and isn't a repeat of itself" {
  tab = open_tab("/")
  name = each("Bastien", "BASTIEN", "Bastien R.")
  tab.click("Bastien")
  expect tab.value(field) == "Bastien"
  enter(tab, name)
  expect seated(tab)[..3] == ["Amélie", name, "Camille"] and seated(tab).size == 9
  expect message(tab) == ""
}

test "a name that's corrected to another guest's is the one that's left out" {
  tab = open_tab("/")
  others = seated(tab).filter(name => name != "Bastien")
  name = each("Hugo", "HUGO")
  tab.click("Bastien")
  enter(tab, name)
  expect seated(tab) == others and message(tab) == left_out(name)
}

// The spellings that share a number count as one name.
table Spelling | typed: Str     | shown: Str     | number: Int {
  hugo         | "Hugo"         | "Hugo"         | 1
  shouted      | "HUGO"         | "HUGO"         | 1
  marie        | "Marie"        | "Marie"        | 2
  padded       | " marie "      | "marie"        | 2
  initial      | "Marie B."     | "Marie B."     | 3
  quoted       | `"Roy, Marie"` | `"Roy, Marie"` | 4
}

type Way = with_enter | with_comma | by_leaving | pasted | typed_then_pasted

// Only a paste enters more than one name.
fn enter_by(tab: BrowserTab, way: Way, list: Str) {
  match way {
    :with_enter => enter(tab, list)
    :with_comma => tab.type(field, "{list},")
    :by_leaving => {
      tab.type(field, list)
      tab.click(css("h1"))
    }
    :pasted => tab.paste(field, list)
    :typed_then_pasted => {
      tab.type(field, list[..2])
      tab.paste(field, list[2..])
    }
  }
}

test "however a name is entered, it gets a seat or the message gives it once" {
  var dice = random.new(each(0..30))
  tab = open_tab("/")
  if dice.below(2) == 0 { tab.click("Begin the tasting") }
  var guests = seated(tab), taken = Set.of([Spelling.hugo.number])
  var separators = ["\n", "\r\n", ",", ";", "\t"]
  dice.shuffle(edit separators)
  for separator in separators {
    way = Way.all[dice.below(Way.all.size)]
    count = if way is :pasted | :typed_then_pasted { 2 + dice.below(4) } else { 1 }
    entered = List.filled_by(count, _ => Spelling.all[dice.below(Spelling.all.size)])
    enter_by(tab, way, entered.map(it => it.typed).join(separator))
    var repeats = List<Text>(), told = Set<Int>()
    for spelling in entered {
      if taken.add(spelling.number) {
        guests.push(spelling.shown)
      } else if told.add(spelling.number) {
        repeats.push(spelling.shown)
      }
    }

    expect seated(tab) == guests
    expect message(tab) == if repeats.is_empty() { "" } else { left_out(repeats.join(", ")) }
  }
}
