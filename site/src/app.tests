import test_tabs { css, open_tab }
import ./backroom/pourer {
  bag_codes, begin, enter_in, glasses, obey, obey_until, on_the_tray, press, title, warnings,
}

with test_tabs

test "the example in README.md runs as it's shown there" {
  set_time_limit(120s)
  tab = open_tab("/")
  expect tab.texts(css(".figures dd"))[..2] == ["72", "16"] and tab.is_visible("9 guests")
  for button in [
    "Begin the tasting", "The bottles are bagged", "Opened Sancerre 2023, bottle 1",
    "Opened Chablis 2022", "Opened Savennières 2021",
  ] {
    press(tab, button)
  }

  expect title(tab) == "Pour tray 1" and glasses(tab).all(it => it.ml == 50)
  expect on_the_tray(tab) == ["Amélie", "Bastien", "Camille", "Didier", "Élodie"]
  for number in [1, 2] { press(tab, "Tray {number} is served") }
  tab.click("Spoiled? Sancerre 2023, bottle 1")
  expect warnings(tab)[0].starts_with("Take back") and warnings(tab)[1] == "Bottle 2 takes over."
  press(tab, "Rework the pours")
  press(tab, "Opened Sancerre 2023, bottle 2")
  expect tab.is_visible("Serve tray 3 early")
  obey_until(tab, "The results")
  expect tab.is_visible("75 glasses on 17 trays")
}

test "each step fits a phone, and its heading is brought into sight" {
  set_time_limit(180s)
  tab = open_tab("/")
  tab.resize(360, 640)
  expect not tab.overflows_horizontally(css("html"))
  tab.type("Glasses to a tray", "9")
  tab.click("Begin the tasting")
  loop {
    expect not tab.overflows_horizontally(css("html"))
    expect tab.bounding_box(css("h1")).y >= 0.0
    if title(tab) == "The results" { break }
    obey(tab)
  }
}

test "a tasting that's typed in is poured and revealed just as it was entered" {
  tab = open_tab("/")
  tab.click("Clear and enter my own")
  tab.click("Clear them")
  tab.click("Add a flight")
  tab.type("Name", "Château-Chalon")
  tab.type("A line for the reveal", "Jura, savagnin")
  tab.type("Bottles", "2")
  tab.type("Bottle size", "62 cl")
  tab.click("Save")
  tab.paste("Guests' names", "Ana\nBo\nCy\nDi\nEd\n")
  enter_in(tab, "Pour, in ml", "150")
  tab.click("Begin the tasting")
  code = bag_codes(tab)["Château-Chalon"]
  obey_until(tab, "Pour tray 1")

  // A bottle of 75 cl would fill all five glasses.
  expect tab.texts(css(".amount")) == ["4 × 150 ml", "1 × 150 ml"]
  expect tab.texts(css(".drinkers")) == ["Ana, Bo, Cy, Di", "Ed"]
  expect tab.texts(css(".source")) == ["Château-Chalon, bottle 1", "Château-Chalon, bottle 2"]
  obey_until(tab, "The results")
  expect tab.texts(css(".named > *")) == [code, "Château-Chalon"]
  room = open_tab("/?view=guests")
  expect room.texts(css(".caption > *")) == [code, "Château-Chalon", "Jura, savagnin"]
}

test "a damaged save doesn't stop the page" {
  tab = open_tab("/")
  tab.store(:unsent, "tasting", `{"setup": {"lineup": 3}}`)
  tab.reload()
  expect tab.is_visible("9 guests")
  expect tab.is_visible("The saved tasting couldn't be read, so this is the example.")
}

test "random clicks in the middle of a flight never break the page" {
  set_time_limit(180s)
  (tab, _) = begin()
  obey_until(tab, "Pour tray 4")
  tab.run_random_steps(150)
}
