import test_tabs { BrowserTab, css }
import ../rules/helpers { crowd, the_six }
import ../rules/lineup { Lineup }
import ../rules/sample
import ../rules/setup { Setup }
import ../rules/wine { Wine }
import ./pourer {
  bag_codes, begin, begin_plan, carry_until, chores, codes_for, holders, is_warned, obey_until,
  press, title, tray, warnings,
}

with test_tabs

test "a corked bottle's drinkers get a fresh glass from the spare, and nobody else does" {
  (tab, codes) = begin()
  code = codes["Sancerre 2023"]
  unlucky = carry_until(tab, "Pour tray 3").filter(it => it.1 == code).map(it => it.0)
  expect tab.texts(css(".standing")).has("No. 1 · 600 ml left")
  tab.click("Spoiled? Sancerre 2023, bottle 1")
  expect warnings(tab) == [
    "Take back {code} from {unlucky[0]}, {unlucky[1]}, and {unlucky[2]}. They'll get a fresh glass.",
    "Bottle 2 takes over.",
    "Pours stay at 50 ml.",
  ]
  press(tab, "Rework the pours")
  expect title(tab) == "Open the spare"
  rest = carry_until(tab, "Every glass is out")
  for guest in sample.tasting().guests {
    expect codes_for(guest, rest).count(it => it == code) == 1
    expect codes_for(guest, rest).size == if unlucky.has(guest) { 3 } else { 2 }
  }

  expect tab.texts(css(".standing"))[..4].sorted()
    == ["300 ml left", "300 ml left", "No. 1 · Corked", "No. 2 · 300 ml left"]
}

test "a wine with no spare is withdrawn, and never poured again" {
  (tab, codes) = begin()
  obey_until(tab, "Pour tray 3")
  tab.click("Spoiled? Chablis 2022")
  expect warnings(tab)[1].contains("{codes["Chablis 2022"]} is withdrawn")
  press(tab, "Rework the pours")
  expect tab.is_visible("Withdrawn")
  rest = carry_until(tab, "Every glass is out")
  expect rest.size == 12 and rest.all(glass => glass.1 != codes["Chablis 2022"])
}

test "with one of two half bottles gone, the other is shared in smaller pours" {
  (tab, _) = begin()
  tab.click("Spoiled? Sauternes 2017, bottle 1")
  expect warnings(tab) == ["The 9 glasses still to pour will be 40 ml, so that nobody misses out."]
  press(tab, "Rework the pours")
  obey_until(tab, "Pour tray 14")
  expect tab.texts(css(".amount")).sorted() == ["2 × 40 ml", "2 × 50 ml"]
}

test "after the last tray, a spill changes nothing but a corked bottle reopens the flight" {
  (tab, _) = begin()
  obey_until(tab, "Every glass is out")
  tab.click("Spoiled? Sancerre 2023, bottle 1")
  tab.click("It was good, but got spilled")
  expect warnings(tab) == ["Everyone has had a good glass, so nothing else changes."]
  tab.click("Cancel")
  tab.click("Spoiled? Sancerre 2023, bottle 1")
  press(tab, "Rework the pours")
  expect title(tab) == "Open the spare"
  tab.click("Undo the spoiled bottle")
  expect title(tab) == "Every glass is out"
}

test "after a spill, only those who haven't had the wine get it from the spare" {
  (tab, codes) = begin()
  obey_until(tab, "Pour tray 3")
  tab.click("Spoiled? Sancerre 2023, bottle 1")
  tab.click("It was good, but got spilled")
  press(tab, "Rework the pours")
  expect tab.is_visible("No. 1 · Spilled")
  expect carry_until(tab, "Every glass is out").count(it => it.1 == codes["Sancerre 2023"]) == 6
}

test "after a report, the pourer is sent to the spare and never to the corked bottle" {
  (tab, _) = begin()
  obey_until(tab, "Pour tray 2")
  expect tab.texts(css(".source")).has("Sancerre 2023, bottle 1")
  tab.click("Spoiled? Sancerre 2023, bottle 1")
  press(tab, "Rework the pours")
  press(tab, "Opened Sancerre 2023, bottle 2")
  sources = tab.texts(css(".source")).filter(source => source.starts_with("Sancerre"))
  expect sources == ["Sancerre 2023, bottle 2"]
}

test "a report is about the bottle that was chosen" {
  (tab, _) = begin()
  tab.click("Spoiled? Sancerre 2023, bottle 2")
  press(tab, "Rework the pours")
  expect tab.texts(css(".standing.danger")) == ["No. 2 · Corked"]
}

test "glasses from a good bottle go back into it, if the new tray needs that wine for others" {
  muscadet = Wine { id: 1, name: "Muscadet", style: :white, bottles: 3, format: :half }
  tab = begin_plan(Setup {
    lineup: Lineup([[muscadet]]),
    guests: the_six,
    pour_ml: 125,
    tray_size: 6,
  })

  code = bag_codes(tab)["Muscadet"]
  obey_until(tab, "Pour tray 1")
  tab.click("Spoiled? Muscadet, bottle 1")
  expect chores(tab) == [
    "Empty Ana's glass of {code}.",
    "Empty Bo's glass of {code}.",
    "Empty Cy's glass of {code}.",
    "Pour Di's glass of {code} back into Muscadet, bottle 2.",
    "Pour Ed's glass of {code} back into Muscadet, bottle 2.",
    "Pour Flo's glass of {code} back into Muscadet, bottle 2.",
  ]
  press(tab, "Rework the pours")
  expect is_warned(tab)
}

fn offers_to_serve_first(tab: BrowserTab) -> Bool { tab.count(css(".serve-first")) > 0 }

test "a corked bottle's glasses are emptied, and the others stay while the spare is opened" {
  (tab, codes) = begin()
  code = codes["Sancerre 2023"]
  obey_until(tab, "Pour tray 1")
  (before, unlucky) = (tray(tab), holders(tab, code))
  tab.click("Spoiled? Sancerre 2023, bottle 1")
  expect not unlucky.is_empty()
  expect chores(tab) == unlucky.map(guest => "Empty {guest}'s glass of {code}.")
  press(tab, "Rework the pours")
  expect is_warned(tab) and title(tab) == "Open the bottles"
  obey_until(tab, "Pour tray 1")
  expect tray(tab) == before
}

test "a report that leaves the tray alone, or comes before any, lists no glass and gives no warning" {
  (tab, _) = begin()
  (prompt, bottle) = each(
    ("Pour tray 1", "Sancerre 2023, bottle 2"),
    ("Pour tray 1", "Morgon 2022"),
    ("Open the bottles", "Chablis 2022"),
  )

  obey_until(tab, prompt)
  tab.click("Spoiled? {bottle}")
  tab.click(each("It's corked or off", "It was good, but got spilled"))
  expect tab.count(css(".filled")) == 0 and not offers_to_serve_first(tab)
  press(tab, "Rework the pours")
  expect not is_warned(tab)
}

test "serving the last tray before reporting a spill keeps the wine in the vote" {
  (tab, codes) = begin(reveal_time: :after_each_flight)
  code = codes["Chablis 2022"]
  obey_until(tab, "Pour tray 6")
  unlucky = holders(tab, code)
  tab.click("Spoiled? Chablis 2022")
  tab.click("It was good, but got spilled")
  expect warnings(tab)[0].contains("{code} is withdrawn")
  expect chores(tab) == unlucky.map(guest => "Empty {guest}'s glass of {code}.")
  expect tab.texts(css(".serve-first")) == [
    "If this bottle's glasses for tray 6 are all filled, you can cancel, serve the tray, and report it afterwards.",
  ]
  tab.click("It's corked or off")
  expect not offers_to_serve_first(tab)
  tab.click("Cancel")
  obey_until(tab, "Every glass is out")
  tab.click("Spoiled? Chablis 2022")
  tab.click("It was good, but got spilled")
  expect chores(tab).is_empty() and not offers_to_serve_first(tab)
  press(tab, "Rework the pours")
  expect not is_warned(tab) and not tab.is_visible("Withdrawn")
  press(tab, "Close flight 1")
  expect tab.is_visible("Hugo prefers {code}")
}

test "glasses that are now too full go back, and are listed apart from those in the room" {
  (tab, codes) = begin()
  code = codes["Sauternes 2017"]
  obey_until(tab, "Pour tray 16")
  waiting = holders(tab, code)
  served = sample.tasting().guests.filter(guest => not waiting.has(guest))
  tab.click("Spoiled? Sauternes 2017, bottle 1")
  expect served.size == 7
  expect warnings(tab) == [
    "Take back {code} from {served[..6].join(", ")}, and {served[6]}. They'll get a fresh glass.",
    "The 9 glasses still to pour will be 40 ml, so that nobody misses out.",
  ]

  // Gaëlle and Inès get their fresh Sauternes next, so their Jurançon has to wait.
  other = codes["Jurançon 2020"]
  expect chores(tab) == [
    "Pour Farid's glass of {code} back into Sauternes 2017, bottle 2.",
    "Pour Hugo's glass of {code} back into Sauternes 2017, bottle 2.",
    "Pour Gaëlle's glass of {other} back into Jurançon 2020.",
    "Pour Inès's glass of {other} back into Jurançon 2020.",
  ]
  press(tab, "Rework the pours")
  expect tab.texts(css(".amount")) == ["4 × 40 ml"] and holders(tab, code).size == 4
}

test "if the spare is bad too, the glasses that had stayed are listed, even after a reload" {
  muscadet = Wine { id: 1, name: "Muscadet", style: :white, bottles: 3, format: :half }
  guests = the_six[..4]
  tab = begin_plan(Setup { lineup: Lineup([[muscadet]]), guests, pour_ml: 125 })
  code = bag_codes(tab)["Muscadet"]
  obey_until(tab, "Pour tray 1")
  tab.click("Spoiled? Muscadet, bottle 2")
  expect chores(tab) == ["Empty Di's glass of {code}."]
  press(tab, "Rework the pours")
  tab.reload()
  expect title(tab) == "Open the bottles"
  tab.click("Spoiled? Muscadet, bottle 3")
  expect chores(tab)
    == guests[..3].map(guest => "Pour {guest}'s glass of {code} back into Muscadet, bottle 1.")
}

test "a withdrawn wine's glasses go back into their bottle, if that one is good" {
  muscadet = Wine { id: 1, name: "Muscadet", style: :white, bottles: 2, format: :half }
  guests = crowd(20)
  tab = begin_plan(Setup { lineup: Lineup([[muscadet]]), guests, pour_ml: 20 })
  code = bag_codes(tab)["Muscadet"]
  obey_until(tab, "Pour tray 1")
  tab.click("Spoiled? Muscadet, bottle 2")
  expect warnings(tab)[0].contains("{code} is withdrawn")
  expect chores(tab)
    == guests[..5].map(guest => "Pour {guest}'s glass of {code} back into Muscadet, bottle 1.")
}
