import test_tabs { BrowserTab, css, open_tab, wait }

with test_tabs

fn wines_in(tab: BrowserTab, flight: Int) -> List<Text> {
  tab.texts(css("[aria-label='Flight {flight}'] .wine-name"))
}

test "a new dry flight goes ahead of the sweet one, and is still there after a reload" {
  tab = open_tab("/")
  tab.click("Add a flight")
  expect tab.is_disabled("Save")
  tab.type("Name", " Cahors ")
  tab.type("Bottles", "3")
  tab.type("Minutes to breathe", "45")
  tab.click("Save")
  tab.reload()
  expect tab.texts(css(".flight h2"))
    == ["Flight 1 · dry", "Flight 2 · dry", "Flight 3 · dry", "Flight 4 · sweet"]
  expect wines_in(tab, 3) == ["Cahors"]
  expect tab.is_visible("Dry red · 3 × 75 cl · breathes 45 min") and tab.is_visible("2 spares")
  tab.click("Serve flight 3 earlier")
  expect wines_in(tab, 2) == ["Cahors"] and not tab.is_visible("Serve flight 4 earlier")
}

test "a wine that's changed to sweet moves to the sweet flight" {
  tab = open_tab("/")
  tab.click("Edit Chablis 2022")
  tab.type("Style", "Sweet white")
  tab.click("Save")
  expect wines_in(tab, 3) == ["Sauternes 2017", "Jurançon 2020", "Chablis 2022"]
}

test "a form that's wrong or canceled changes nothing, and Remove takes the wine away" {
  tab = open_tab("/")
  tab.click("Edit Chablis 2022")
  tab.type("Name", "Petit Chablis")
  tab.type("Bottles", "0")
  tab.click("Save")
  tab.click("Cancel")
  tab.click("Edit Sancerre 2023")
  expect tab.value("Name") == "Sancerre 2023"
  tab.click("Remove")
  expect wines_in(tab, 1) == ["Chablis 2022", "Savennières 2021"]
}

test "a wine can be dragged to another flight of its own kind only" {
  tab = open_tab("/")
  tab.resize(1280, 1400)
  tab.drag(css(".wine-name", text: "Chablis 2022"), css(".wine-name", text: "Chinon 2020"))
  expect wines_in(tab, 2).has("Chablis 2022")
  wait(1s)
  tab.drag(css(".wine-name", text: "Sauternes 2017"), css(".wine-name", text: "Chinon 2020"))
  expect tab.is_visible("Dry and sweet wines can't share a flight.")
  expect wines_in(tab, 3) == ["Sauternes 2017", "Jurançon 2020"]
}
