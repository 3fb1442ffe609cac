import test_tabs { BrowserTab, open_blank_tab, wait }
import ../rules/sample
import ./pourer {
  bag_codes, begin_plan, carry_until, codes_for, obey_until, press, the_six, title, tray,
  two_whites,
}

with test_tabs

// Presses with a name still in the field, and returns the evening's glasses as they were on screen.
fn serve_while_typing(tab: BrowserTab, name: Str, by_touch: Bool = false) -> List<(Text, Text)> {
  obey_until(tab, "Pour tray 1")
  seen = tray(tab)
  tab.type("Guests' names", name)
  if by_touch { tab.tap("Tray 1 is served") } else { tab.click("Tray 1 is served") }
  wait(500ms)
  is_recorded = title(tab) != "Pour tray 1"
  rest = carry_until(tab, "Ask for favorites")
  if is_recorded { seen + rest } else { rest }
}

test "a name that's still in the field costs nobody a wine, by mouse or by touch" {
  set_time_limit(180s)
  by_touch = each(false, true)
  tab = open_blank_tab()
  if by_touch { tab.add_touch_screen() }
  tab.visit("/")
  tab.type("Guests' names", "Jules")
  tab.press("enter")
  press(tab, "Begin the tasting")
  codes = bag_codes(tab).values().sorted()
  carried = serve_while_typing(tab, "Karim", by_touch: by_touch)
  for guest in sample.tasting().guests + ["Jules", "Karim"] {
    expect codes_for(guest, carried).sorted() == codes
  }

  expect carried.size == 88
}

test "a seventh name that's still in the field gets nobody a wine twice" {
  tab = begin_plan(two_whites(the_six))
  codes = bag_codes(tab).values().sorted()
  carried = serve_while_typing(tab, "Gus")
  for guest in the_six + ["Gus"] { expect codes_for(guest, carried).sorted() == codes }
  expect carried.size == 14
}
