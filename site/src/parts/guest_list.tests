import test_tabs { BrowserTab, css, open_tab, role }
import ../backroom/pourer { begin }

with test_tabs

const field = "Guests' names"

fn enter(tab: BrowserTab, name: Str) {
  tab.type(field, name)
  tab.press("enter")
}

fn seated(tab: BrowserTab) -> Int { tab.count(css(".chip")) }

// The message beside the field, which a screen reader hears too.
fn message(tab: BrowserTab) -> Text { tab.texts(css("[role=status] .repeats")).join("") }

fn left_out(names: Str) -> Text {
  "Left out as a repeat: {names}. Add an initial to tell the guests apart."
}

// All that a screen reader was last told.
fn heard(tab: BrowserTab) -> Text { tab.texts(role(:status)).join(" ").trim() }

test "a name that's pasted twice is pointed out, until the next name is entered" {
  tab = open_tab("/")
  tab.paste(field, "Marie\nPaul\nMarie")
  expect tab.is_visible("11 guests")
  expect message(tab) == left_out("Marie")
  enter(tab, "Marie B.")
  expect tab.is_visible("12 guests") and message(tab) == ""
}

test "a latecomer with a guest's name is pointed out in any case, but an accent makes a new name" {
  (tab, _) = begin()
  for name in ["HUGO", "Hugo"] {
    enter(tab, name)
    expect seated(tab) == 9
    expect message(tab) == left_out(name)
  }

  enter(tab, "Elodie")
  expect seated(tab) == 10 and message(tab) == ""
}

test "a screen reader isn't told that a repeat was added" {
  tab = open_tab("/")
  enter(tab, "Jules")
  expect heard(tab) == "Added: Jules"
  enter(tab, "HUGO")
  expect heard(tab) == left_out("HUGO")
}
