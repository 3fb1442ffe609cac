import test_tabs { BrowserTab, css, open_tab }
import ../rules/helpers { crowd }
import ../rules/lineup { Lineup }
import ../rules/sample
import ../rules/setup { Setup }
import ../rules/wine { Wine }
import ./pourer {
  add_bottle, begin, begin_plan, carry_until, chores, fetch_advice, holders, is_overtaken,
  is_warned, obey, obey_until, press, title, tray, warnings,
}

with test_tabs

const nothing_changes = "The pours stay the same size, and no wine goes or returns."

fn standing(tab: BrowserTab) -> List<Text> { tab.texts(css(".standing")) }

test "another bottle brings a wine back under its code, for those who lack it and for the vote" {
  (tab, codes) = begin(reveal_time: :after_each_flight)
  code = codes["Chablis 2022"]
  obey_until(tab, "Pour tray 6")
  lacking = holders(tab, code)
  tab.click("Spoiled? Chablis 2022")
  tab.click("It was good, but got spilled")
  expect fetch_advice(tab) == "You can cancel, and first fetch another bottle of Chablis 2022."
  press(tab, "Rework the pours")
  expect tab.is_visible("Withdrawn")

  tab.click("Another bottle of Chablis 2022")
  expect tab.texts(css("dialog .detail")) == [
    "Fetch one of 75 cl, bag it as {code}, and number it 2. Number the first one 1. It stays sealed until you're asked to open it.",
  ]
  expect warnings(tab)
    == ["Chablis 2022 ({code}) returns, at 50 ml.", "Chablis 2022, bottle 2 will be needed."]
  expect chores(tab).is_empty() and fetch_advice(tab) == ""
  press(tab, "Add the bottle")
  tab.reload()
  expect not tab.is_visible("Withdrawn")
  press(tab, "Undo the added bottle")
  expect tab.is_visible("Withdrawn")

  add_bottle(tab, "Chablis 2022")
  expect title(tab) == "Open the spare"
  press(tab, "Opened Chablis 2022, bottle 2")
  expect tab.texts(css(".source")).has("Chablis 2022, bottle 2")
  expect carry_until(tab, "Ask for favorites").filter(it => it.1 == code).map(it => it.0) == lacking
  expect sample.tasting().guests.all(guest => tab.is_visible("{guest} prefers {code}"))
}

test "a wine that returns before its first tray is poured from the bottles that are good" {
  muscadet = Wine { id: 1, name: "Muscadet", style: :white, bottles: 2, format: :half }
  guests = crowd(20)
  tab = begin_plan(Setup { lineup: Lineup([[muscadet]]), guests, pour_ml: 20 })
  obey_until(tab, "Pour tray 1")
  tab.click("Spoiled? Muscadet, bottle 2")
  press(tab, "Rework the pours")
  expect title(tab) == "This flight has no wine left"
  add_bottle(tab, "Muscadet")
  expect carry_until(tab, "Every glass is out").map(glass => glass.0) == guests
  expect standing(tab) == ["No. 1 · 15 ml left", "No. 2 · Corked", "No. 3 · 335 ml left"]
}

test "with another bottle the pours grow back, so the glasses that are filled go back" {
  (tab, codes) = begin()
  code = codes["Sauternes 2017"]
  tab.click("Spoiled? Sauternes 2017, bottle 1")
  expect fetch_advice(tab) == "You can cancel, and first fetch another bottle of Sauternes 2017."
  press(tab, "Rework the pours")
  obey_until(tab, "Pour tray 14")
  (before, filled) = (tray(tab), holders(tab, code))
  tab.click("Another bottle of Sauternes 2017")
  expect warnings(tab)[0] == "Pours of Sauternes 2017 ({code}) will be 50 ml, in place of 40 ml."
  expect chores(tab)
    == filled.map(guest => "Pour {guest}'s glass of {code} back into Sauternes 2017, bottle 2.")
  press(tab, "Add the bottle")
  expect is_warned(tab)
  obey_until(tab, "Pour tray 14")
  expect tray(tab) == before and tab.texts(css(".amount")) == ["2 × 50 ml", "2 × 50 ml"]
}

test "a spare changes no order, stays sealed, and breathes when it's needed" {
  (tab, _) = begin()
  obey_until(tab, "Pour tray 8")
  orders = tab.texts(css(".serving"))
  tab.click("Another bottle of Morgon 2022")
  expect warnings(tab) == [nothing_changes] and chores(tab).is_empty()
  press(tab, "Add the bottle")
  expect title(tab) == "Pour tray 8" and tab.texts(css(".serving")) == orders
  expect standing(tab).count(it => it == "No. 2 · Sealed spare") == 2 and not is_warned(tab)
  tab.click("Spoiled? Morgon 2022, bottle 1")
  expect fetch_advice(tab) == ""
  press(tab, "Rework the pours")
  press(tab, "Opened Morgon 2022, bottle 2")
  expect standing(tab).has("No. 2 · 750 ml left · ready in 5:00")
}

test "a bottle can be added at the bagging, and a wine has at most 12" {
  muscadet = Wine { id: 1, name: "Muscadet", style: :white, bottles: 11, format: :half }
  guests = crowd(24)
  tab = begin_plan(Setup { lineup: Lineup([[muscadet]]), guests, pour_ml: 150 })
  add_bottle(tab, "Muscadet")
  expect tab.is_visible("Dry white · 12 × 37.5 cl")
  expect not tab.is_visible("Another bottle of Muscadet")
  tab.click("Spoiled? Muscadet, bottle 12")
  expect warnings(tab)[0].contains("will be 125 ml") and fetch_advice(tab) == ""
}

test "a dialog closes if another window closes its flight" {
  (tab, _) = begin()
  obey_until(tab, "Every glass is out")
  tab.click("Another bottle of Chablis 2022")
  obey(open_tab("/"))
  expect not tab.is_visible("Add the bottle")
  expect is_overtaken(tab)
  press(tab, "Undo closing flight 1")
  expect not tab.is_visible("Add the bottle")
}
