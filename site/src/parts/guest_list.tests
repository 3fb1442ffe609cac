import test_tabs { BrowserTab, css, open_tab, role }
import ../backroom/pourer { begin }

with test_tabs

const field = "Guests' names"

fn enter(tab: BrowserTab, name: Str) {
  tab.type(field, name)
  tab.press("enter")
}

fn seated(tab: BrowserTab) -> List<Text> {
  tab.texts(css(".chip")).map(chip => chip.replace(" ×", ""))
}

// The message beside the field, which a screen reader hears too.
fn message(tab: BrowserTab) -> Text { tab.texts(css("[role=status] .repeats")).join("") }

fn left_out(names: Str) -> Text {
  "Left out as a repeat: {names}. Add an initial to tell the guests apart."
}

// All that a screen reader was last told.
fn heard(tab: BrowserTab) -> Text { tab.texts(role(:status)).join(" ").trim() }

test "a name that's pasted twice is pointed out, until the next name is entered" {
  tab = open_tab("/")
  tab.paste(field, "Marie\nPaul\nMarie")
  expect tab.is_visible("11 guests")
  expect message(tab) == left_out("Marie")
  enter(tab, "Marie B.")
  expect tab.is_visible("12 guests") and message(tab) == ""
}

test "a latecomer with a guest's name is pointed out in any case, but an accent makes a new name" {
  (tab, _) = begin()
  for name in ["HUGO", "Hugo"] {
    enter(tab, name)
    expect seated(tab).size == 9
    expect message(tab) == left_out(name)
  }

  enter(tab, "Elodie")
  expect seated(tab).size == 10 and message(tab) == ""
}

test "a screen reader isn't told that a repeat was added" {
  tab = open_tab("/")
  enter(tab, "Jules")
  expect heard(tab) == "Added: Jules"
  enter(tab, "HUGO")
  expect heard(tab) == left_out("HUGO")
}

// The spellings that share a number count as one name.
table Spelling | typed: Str     | shown: Str     | number: Int {
  hugo         | "Hugo"         | "Hugo"         | 1
  shouted      | "HUGO"         | "HUGO"         | 1
  marie        | "Marie"        | "Marie"        | 2
  padded       | " marie "      | "marie"        | 2
  initial      | "Marie B."     | "Marie B."     | 3
  quoted       | `"Roy, Marie"` | `"Roy, Marie"` | 4
}

table Separator | text: Str {
  line          | "\n"
  windows_line  | "\r\n"
  comma         | ","
  semicolon     | ";"
  cell          | "\t"
}

type Way =
  | with_enter
  | with_comma
  | by_leaving
  | pasted(Separator, [Spelling; 3])
  | typed_then_pasted(Separator, [Spelling; 3])

// Returns the names that were entered.
fn enter_by(tab: BrowserTab, way: Way, first: Spelling) -> List<Spelling> {
  match way {
    :with_enter => enter(tab, first.typed)
    :with_comma => tab.type(field, "{first.typed},")
    :by_leaving => {
      tab.type(field, first.typed)
      tab.click(css("h1"))
    }
    :pasted(separator, others) | :typed_then_pasted(separator, others) => {
      (start, end) = if way is :pasted(_, _) {
        ("", first.typed)
      } else {
        (first.typed[..2], first.typed[2..])
      }

      tab.type(field, start)
      tab.paste(field, "{end}{separator.text}{others.map(it => it.typed).join(separator.text)}")
      return [first] + others
    }
  }

  [first]
}

test "however a name is entered, it gets a seat or the message gives it once" (
  entries: [(Way, Spelling); 4],
  has_begun: Bool,
) {
  tab = open_tab("/")
  if has_begun { tab.click("Begin the tasting") }
  var guests = seated(tab), taken = Set.of([Spelling.hugo.number])
  for (way, first) in entries {
    var repeats = List<Text>(), told = Set<Int>()
    for spelling in enter_by(tab, way, first) {
      if taken.add(spelling.number) {
        guests.push(spelling.shown)
      } else if told.add(spelling.number) {
        repeats.push(spelling.shown)
      }
    }

    expect seated(tab) == guests
    expect message(tab) == if repeats.is_empty() { "" } else { left_out(repeats.join(", ")) }
  }
}
