import test_tabs { css, open_tab }
import ./backroom/pourer { begin, obey, obey_until, title }

with test_tabs

test "each step fits a phone, and its heading is brought into sight" {
  set_time_limit(180s)
  tab = open_tab("/")
  tab.resize(360, 640)
  expect not tab.overflows_horizontally(css("html"))
  tab.type("Glasses to a tray", "9")
  tab.click("Begin the tasting")
  loop {
    expect not tab.overflows_horizontally(css("html"))
    expect tab.bounding_box(css("h1")).y >= 0.0
    if title(tab) == "The results" { break }
    obey(tab)
  }
}

test "a damaged save doesn't stop the page" {
  tab = open_tab("/")
  tab.store(:unsent, "tasting", `{"setup": {"lineup": 3}}`)
  tab.reload()
  expect tab.is_visible("9 guests")
  expect tab.is_visible("The saved tasting couldn't be read, so this is the example.")
}

test "random clicks in the middle of a flight never break the page" {
  set_time_limit(180s)
  (tab, _) = begin()
  obey_until(tab, "Pour tray 4")
  tab.run_random_steps(150)
}
