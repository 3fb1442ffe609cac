import test_tabs { css }
import ../rules/sample
import ./pourer { begin, carry_until, codes_for, press }

with test_tabs

test "the chart shows what has gone out and what then does, even after a rework" {
  (tab, codes) = begin()
  expect tab.texts(css(".first")).map(text => text.cut(' ').1 else "") == ["to 3", "to 3", "to 3"]
  var carried = carry_until(tab, "Pour tray 3")
  tab.click("Spoiled? Sancerre 2023, bottle 1")
  press(tab, "Rework the pours")
  expect tab.texts(css(".first")).map(text => text.cut(' ').1 else "") == ["to 3", "to 3", "to 3"]
  expect tab.count(css(".chart .served")) == 9
  expect tab.texts(css(".chart .void")) == List.filled(3, "{codes["Sancerre 2023"]} (spoiled)")
  charted = tab.texts(css(".serving .code")).map(text => "{text.first_bytes(3)}")
  carried.append(carry_until(tab, "Every glass is out"))
  expect charted == sample.tasting().guests.flat_map(guest => codes_for(guest, carried))
}

test "two wines share nine first glasses as five and four" {
  (tab, codes) = begin()
  tab.click("Flight 3")
  sweets = [codes["Sauternes 2017"], codes["Jurançon 2020"]].sorted()
  expect tab.texts(css(".first")) == ["{sweets[0]} to 5", "{sweets[1]} to 4"]
}
