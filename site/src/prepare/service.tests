import test_tabs { BrowserTab, css, open_blank_tab, open_tab, wait }
import ../backroom/pourer { enter_in, glasses, obey_until, saved, unheard }
import ../rules/setup { Setup }

with test_tabs

const begin_button = "Begin the tasting"

fn messages(tab: BrowserTab) -> Text { tab.texts(css(".toast, .refusal, #notices")).join(" ") }

fn is_planning(tab: BrowserTab) -> Bool { tab.is_visible(begin_button) }

test "a pour or a tray that's refused gives its range, and that press doesn't begin the tasting" {
  by_touch = each(false, true)
  tab = open_blank_tab()
  if by_touch { tab.add_touch_screen() }
  tab.visit("/")
  for (field, text, range) in [
    ("Pour, in ml", "15", "20 to 150 ml"), ("Glasses to a tray", "30", "1 to 24"),
  ] {
    tab.type(field, text)
    if by_touch { tab.tap(begin_button) } else { tab.click(begin_button) }
    expect is_planning(tab) and messages(tab).contains(range)
  }

  tab.type("Pour, in ml", "40")
  if by_touch { tab.tap(begin_button) } else { tab.click(begin_button) }
  obey_until(tab, "Pour tray 1")
  expect glasses(tab).map(it => it.ml) == [40, 40, 40, 40, 40]
}

table Counted | label: Str          | low: Int | high: Int {
  glasses     | "Glasses you have"  | 1        | 9999
  tray        | "Glasses to a tray" | 1        | 24
  pour        | "Pour, in ml"       | 20       | 150
  minutes     | "Minutes a glass"   | 1        | 60
}

fn Counted.of(self, plan: Setup) -> Int {
  match self {
    :glasses => plan.glasses
    :tray => plan.tray_size
    :pour => plan.pour_ml
    :minutes => plan.round_minutes
  }
}

test "whatever is left in a field, the tasting begins with just that, or she's told what it takes" {
  set_time_limit(120s)
  (field, has_entered) = (each(Counted.all), each(false, true))
  tab = open_tab("/")
  for text in ["{field.low - 1}", "{field.high + 1}", "", "ten", "22.5", "99999999999999999999"] {
    tab.type(field.label, text)
    if has_entered {
      tab.press("enter")
      expect text == "" or tab.has_text(css(".refusal"), "{field.low} to {field.high}")
    }

    tab.double_click(begin_button)
    expect is_planning(tab) and tab.has_text(css(".refusal"), "{field.low} to {field.high}")
    expect not messages(tab).contains("isn't valid")
    wait(1m)
    expect tab.count(css(".toast")) == 0 and tab.count(css(".refusal")) == 1
  }

  tab.type(field.label, "{field.high}")
  if has_entered { tab.press("enter") }
  tab.click(begin_button)
  expect not is_planning(tab) and field.of(saved(tab).setup) == field.high
}

test "the next press begins with the value that the field went back to" {
  tab = open_tab("/")
  tab.type("Pour, in ml", "15")
  tab.click(begin_button)
  expect is_planning(tab) and tab.value("Pour, in ml") == "50"
  wait(1s)
  if each(false, true) { tab.press_in(begin_button, "enter") } else { tab.click(begin_button) }
  expect not is_planning(tab) and saved(tab).setup.pour_ml == 50
}

test "a start time that's half entered holds up the tasting too" {
  tab = open_tab("/")
  tab.press_in("First tray at (optional)", "1")
  tab.click(begin_button)
  expect is_planning(tab) and messages(tab).contains("a date and a time")
}

test "so does a good pour that wasn't recorded, since the window was behind" {
  tab = open_tab("/")
  unheard(tab, () => tab.click("Serve flight 2 earlier"))
  tab.type("Pour, in ml", "40")
  tab.click(begin_button)
  expect is_planning(tab) and messages(tab).contains("Another window had moved on")
}

test "only the latest refusal shows, a good value ends it, and the plan keeps the rest" {
  tab = open_tab("/")
  for (field, text) in [("Pour, in ml", "15"), ("Minutes a glass", "0")] {
    enter_in(tab, field, text)
  }

  expect messages(tab) == "A glass takes from 1 to 60 minutes."
  enter_in(tab, "Minutes a glass", "4")
  expect messages(tab) == "" and tab.value("Pour, in ml") == "50"
  expect tab.texts(css(".figures dd")) == ["72", "16", "1", "3 min", "32 min"]
}
