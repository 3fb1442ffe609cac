import test_tabs { css }
import ./pourer { begin, carry_until, codes_for }

with test_tabs

test "a latecomer gets tags and glasses, and the list closes with the first tray" {
  (tab, codes) = begin()
  tab.type("Guests' names", "Jules")
  tab.press("enter")
  tab.click("Tags for the glasses")
  tags = tab.texts(css(".tags li"))
  expect tags.size == 80 and codes.all((_, code) => tags.has("{code} Jules"))
  tab.click("Close")
  expect tab.is_visible("Who's here?")
  expect codes_for("Jules", carry_until(tab, "Every glass is out")).size == 3
  expect not tab.is_visible("Who's here?")
}

test "more guests than the wine can serve are turned down, with the reason" {
  (tab, _) = begin()
  tab.paste("Guests' names", List.filled_by(17, n => "Guest {n}\n").join(""))
  expect tab.is_visible("There isn't enough Jurançon 2020 to give every guest 20 ml.")
  expect tab.count(css(".chip")) == 9
}
