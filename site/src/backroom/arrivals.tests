import test_tabs { BrowserTab, css, open_tab }
import ./pourer { begin, carry_until, codes_for, press }

with test_tabs

test "a latecomer gets tags and glasses, and the list closes with the first tray" {
  (tab, codes) = begin()
  tab.type("Guests' names", "Jules")
  tab.press("enter")
  tab.click("Tags for the glasses")
  tags = tab.texts(css(".tags li"))
  expect tags.size == 80 and codes.all((_, code) => tags.has("{code} Jules"))
  tab.click("Close")
  expect tab.is_visible("Who's here?")
  expect codes_for("Jules", carry_until(tab, "Every glass is out")).size == 3
  expect not tab.is_visible("Who's here?")
}

test "more guests than the wine can serve are turned down, with the reason" {
  (tab, _) = begin()
  tab.paste("Guests' names", List.filled_by(17, n => "Guest {n}\n").join(""))
  expect tab.is_visible("There isn't enough Jurançon 2020 to give every guest 20 ml.")
  expect tab.count(css(".chip")) == 9
}

test "before the first tray, an added bottle lets in more guests, and Undo keeps the tasting going" {
  (tab, _) = begin()
  tab.click("Another bottle of Jurançon 2020")
  press(tab, "Add the bottle")
  tab.paste("Guests' names", List.filled_by(18, n => "Guest {n}\n").join(""))
  tab.reload()
  expect tab.count(css(".chip")) == 27 and not tab.is_visible("Withdrawn")
  press(tab, "Undo the added bottle")
  expect tab.count(css(".chip")) == 27 and tab.is_visible("Withdrawn")
  for name in ["Hugo", "Farid"] { tab.click("Remove: {name}") }
  expect tab.count(css(".chip")) == 25 and not tab.is_visible("Withdrawn")
}

// With one half bottle of Sauternes gone, the other has 20 ml for 18 guests. Jules is the 19th.
fn add_one_too_many() -> BrowserTab {
  (tab, _) = begin()
  tab.click("Spoiled? Sauternes 2017, bottle 1")
  press(tab, "Rework the pours")
  tab.paste("Guests' names", List.filled_by(9, n => "Guest {n}\n").join(""))
  tab.type("Guests' names", "Jules")
  tab.press("enter")
  tab
}

test "a latecomer costs everyone a wine only if the pourer agrees" {
  tab = add_one_too_many()
  expect not tab.is_visible("Withdrawn")
  expect tab.is_visible("Withdraw Sauternes 2017?")
  expect tab.screen().contains("You can cancel, and first fetch another bottle of Sauternes 2017.")
  agrees = each(false, true)
  tab.click(if agrees { "Withdraw" } else { "Cancel" })
  expect tab.count(css(".chip")) == if agrees { 19 } else { 18 }
  expect tab.is_visible("Withdrawn") == agrees
}

test "a yes doesn't undo what another window did to the list while the question was open" {
  tab = add_one_too_many()
  open_tab("/").click("Remove: Hugo")
  tab.click("Withdraw")
  expect tab.count(css(".chip")) == 17
  expect tab.is_visible("Another window had moved on, so that wasn't recorded.")
}
