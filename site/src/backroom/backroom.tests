import test_tabs { BrowserTab, css, open_tab, wait }
import ../rules/helpers { the_three }
import ../rules/sample
import ../rules/setup { Setup }
import ./pourer {
  bag_codes, begin, begin_plan, carry_until, codes_for, end_tasting, is_overtaken, obey, obey_until,
  press, title, tray, two_whites, unheard,
}

with test_tabs

test "the trays give each guest each white once, and each white comes first for three" {
  (tab, codes) = begin()
  whites = ["Sancerre 2023", "Chablis 2022", "Savennières 2021"].map(name => codes[name]).sorted()
  carried = carry_until(tab, "Every glass is out")
  for guest in sample.tasting().guests { expect codes_for(guest, carried).sorted() == whites }
  for code in whites { expect carried[..9].count(glass => glass.1 == code) == 3 }
  obey_until(tab, "Collect and wash 27 glasses")
  expect tab.has_text(css(".prompt"), "You have 21 clean")
}

test "the list by bottle matches the tray" {
  (tab, codes) = begin()
  obey_until(tab, "Pour tray 1")
  expect tab.is_visible("Flight 1 · dry · round 1 of 3")

  // Didier begins the second square, which runs backward, so he starts with the third wine.
  expect tab.texts(css(".amount")) == ["2 × 50 ml", "1 × 50 ml", "2 × 50 ml"]
  expect tab.texts(css(".drinkers")) == ["Amélie, Élodie", "Bastien", "Camille, Didier"]
  sources = tab.texts(css(".source")).map(name => codes[name.cut(',').0])
  expect tab.texts(css(".by-bottle .code")) == sources
  expect tab.texts(css(".tray .code")) == [0, 1, 2, 2, 0].map(wine => sources[wine])
}

test "a later flight's bottle is called for in time, and a round waits for the guests" {
  (tab, _) = begin()
  expect tab.texts(css(".due strong")) == ["Saint-Joseph 2021"]
  press(tab, "Opened Saint-Joseph 2021")
  obey_until(tab, "Pour tray 3")
  wait(1m)
  expect tab.texts(css(".timing")) == ["The guests are still tasting. Pour in 4:00"]
  expect tab.count(css(".due")) == 0 and tab.is_visible("Serve tray 3 early")
  wait(241s)
  expect tab.is_visible("Tray 3 is served")
  expect tab.texts(css(".due strong")) == ["Chinon 2020, bottle 1"]
}

test "a double tap serves one tray, and Undo brings it back even after a reload" {
  (tab, _) = begin()
  obey_until(tab, "Pour tray 1")
  first = tray(tab)
  tab.double_click("Tray 1 is served")
  wait(200ms)
  tab.click("Tray 2 is served")
  tab.reload()
  expect title(tab) == "Pour tray 2"
  tab.click("Undo tray 1")
  expect tray(tab) == first
}

test "Undo names each step of an evening in turn" {
  tab = begin_plan(Setup { ..two_whites(the_three), glasses: 3 })
  code = bag_codes(tab)["Chablis"]
  for step in [
    "the bagging", "the last cork", "the last cork", "tray 1", "the washing", "tray 2",
    "closing flight 1", "the last vote", "the unveiling", "the unveiling", "moving on",
  ] {
    if step == "the last vote" { press(tab, "Ana prefers {code}") } else { obey(tab) }
    expect tab.texts(css(".toolbar .end")) == ["Undo {step}"]
  }

  expect title(tab) == "The results"
}

test "going back to the plan asks first" {
  (tab, _) = begin()
  tab.click("Back to the plan")
  tab.click("Cancel")
  expect title(tab) == "Open the bottles"
  end_tasting(tab)
  tab.click("Clear and enter my own")
  tab.click("Clear them")
  expect tab.is_disabled("Begin the tasting")
}

test "each tasting of the same plan draws new codes, and keeps them through a reload" {
  tab = open_tab("/")
  var drawn = Set<List<Text>>()
  for _ in 0..4 {
    tab.click("Begin the tasting")
    codes = bag_codes(tab)
    expect codes.size == 8 and drawn.add(codes.values())
    tab.reload()
    expect bag_codes(tab) == codes
    end_tasting(tab)
  }
}

test "a wine has the same code on its bag, at its cork and in the cellar" {
  tab = open_tab("/")
  tab.click("Begin the tasting")
  codes = bag_codes(tab)
  expect tab.texts(css(".bags svg text")) == codes.values()
  obey(tab)
  for (list, wines) in [(".prompt .corks", 3), (".cellar .heading", 8)] {
    names = tab.texts(css("{list} strong"))
    expect names.size == wines
    expect tab.texts(css("{list} .code")) == names.map(name => codes[name.cut(',').0])
  }
}

test "two backroom windows take turns at one tasting" {
  (tab, _) = begin()
  other = open_tab("/")
  obey_until(tab, "Pour tray 2")
  obey(other)
  expect title(tab) == "Pour tray 3" and tray(tab) == tray(other)
}

fn obey_unheard(tab: BrowserTab) {
  prompt = title(tab)
  unheard(tab, () => obey(tab))
  expect title(tab) == prompt
}

test "a tray that two windows serve at once doesn't count as the next tray too" {
  (tab, _) = begin()
  obey_until(tab, "Pour tray 1")
  obey_unheard(tab)
  press(tab, "Tray 1 is served")
  expect title(tab) == "Pour tray 2"
  expect is_overtaken(tab)
  obey(tab)
  expect title(tab) == "Pour tray 3"
}

test "a bag that two windows take off at once doesn't give the next name away" {
  (tab, _) = begin(reveal_time: :after_each_flight)
  obey_until(tab, "Ask for favorites")
  obey_unheard(tab)
  obey(tab)
  expect open_tab("/?view=guests").count(css(".identity")) == 1
}

test "Undo in a window that's behind doesn't take back a tray that it hasn't seen" {
  (tab, _) = begin()
  obey_until(tab, "Pour tray 2")
  obey_unheard(tab)
  tab.click("Undo tray 1")
  expect title(tab) == "Pour tray 3"
}

test "a window that can't save isn't taken to be behind" {
  (tab, _) = begin()
  obey_until(tab, "Pour tray 1")
  tab.set_storage_full(true)
  for _ in 0..2 { obey(tab) }
  expect title(tab) == "Pour tray 3"
}

test "a question that was left open doesn't end the next tasting, which another window began" {
  (tab, _) = begin()
  tab.click("Back to the plan")
  other = open_tab("/")
  for button in ["Back to the plan", "End it", "Begin the tasting"] { press(other, button) }
  obey_until(other, "Pour tray 3")
  tab.click("End it")
  expect title(other) == "Pour tray 3"
  expect is_overtaken(tab)
}
