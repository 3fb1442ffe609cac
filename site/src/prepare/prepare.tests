import test_tabs { css, open_tab, wait }
import ../backroom/pourer { enter, enter_in, wines_in }

with test_tabs

test "a new dry flight goes ahead of the sweet one, and is still there after a reload" {
  tab = open_tab("/")
  tab.click("Add a flight")
  expect tab.is_disabled("Save")
  tab.type("Name", " Cahors ")
  tab.type("Bottles", "3")
  tab.type("Minutes to breathe", "45")
  tab.click("Save")
  tab.reload()
  expect tab.texts(css(".flight h2"))
    == ["Flight 1 · dry", "Flight 2 · dry", "Flight 3 · dry", "Flight 4 · sweet"]
  expect wines_in(tab, 3) == ["Cahors"]
  expect tab.is_visible("Dry red · 3 × 75 cl · breathes 45 min") and tab.is_visible("2 spares")
  tab.click("Serve flight 3 earlier")
  expect wines_in(tab, 2) == ["Cahors"] and not tab.is_visible("Serve flight 4 earlier")
}

test "a wine that's changed to sweet moves to the sweet flight" {
  tab = open_tab("/")
  tab.click("Edit Chablis 2022")
  tab.type("Style", "Sweet white")
  tab.click("Save")
  expect wines_in(tab, 3) == ["Sauternes 2017", "Jurançon 2020", "Chablis 2022"]
}

test "a form that's wrong or canceled changes nothing, and Remove takes the wine away" {
  tab = open_tab("/")
  tab.click("Edit Chablis 2022")
  tab.type("Name", "Petit Chablis")
  tab.type("Bottles", "0")
  tab.click("Save")
  tab.click("Cancel")
  tab.click("Edit Sancerre 2023")
  expect tab.value("Name") == "Sancerre 2023"
  tab.click("Remove")
  expect wines_in(tab, 1) == ["Chablis 2022", "Savennières 2021"]
}

test "a wine can be dragged to another flight of its own kind only" {
  tab = open_tab("/")
  tab.resize(1280, 1400)
  tab.drag(css(".wine-name", text: "Chablis 2022"), css(".wine-name", text: "Chinon 2020"))
  expect wines_in(tab, 2).has("Chablis 2022")
  wait(1s)
  tab.drag(css(".wine-name", text: "Sauternes 2017"), css(".wine-name", text: "Chinon 2020"))
  expect tab.is_visible("Dry and sweet wines can't share a flight.")
  expect wines_in(tab, 3) == ["Sauternes 2017", "Jurançon 2020"]
}

test "the forecast follows the guests, the glasses and the pace" {
  tab = open_tab("/")
  expect tab.texts(css(".figures dd")) == ["72", "16", "1", "0 min", "40 min"]
  enter(tab, "Jules")
  enter_in(tab, "Glasses you have", "10")
  enter_in(tab, "Glasses to a tray", "4")
  enter_in(tab, "Minutes a glass", "2")
  expect tab.texts(css(".figures dd")) == ["80", "24", "7", "9 min", "16 min"]
}

test "each wine says whether it will go round" {
  tab = open_tab("/")
  enter_in(tab, "Pour, in ml", "80")
  expect tab.texts(css(".supply")) == [
    "1 spare", "No spare", "No spare", "No spare", "1 spare", "No spare", "Only 75 ml each",
    "Only 55 ml each",
  ]
  enter_in(tab, "Pour, in ml", "5")
  tab.reload()
  expect tab.value("Pour, in ml") == "80"
}

test "a pasted list adds each guest once, and too few glasses is pointed out" {
  tab = open_tab("/")
  tab.paste("Guests' names", "Jules, HUGO\nKarim")
  tab.press("enter")
  expect tab.is_visible("11 guests")
  enter_in(tab, "Glasses you have", "10")
  expect tab.texts(css(".problems li")) == ["You need at least 11 glasses, one for each guest."]
}

test "clearing asks first, and an empty plan says what it needs" {
  tab = open_tab("/")
  tab.click("Clear and enter my own")
  tab.click("Cancel")
  expect tab.is_visible("9 guests")
  tab.click("Clear and enter my own")
  tab.click("Clear them")
  expect tab.texts(css(".problems li")) == ["Add at least one wine.", "Add at least one guest."]
  tab.click("Use the example")
  expect tab.count(css(".wine")) == 8
}
