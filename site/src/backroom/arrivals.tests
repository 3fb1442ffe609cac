// Guests who come and go after tray 1.
import test_tabs { BrowserTab, css, open_tab, role, wait }
import ../rules/helpers { the_six, the_three }
import ../rules/lineup { Lineup }
import ../rules/sample
import ../rules/setup { Setup }
import ../rules/wine { Wine }
import ./pourer {
  add_bottle, bag_codes, begin, begin_plan, carry_until, chores, codes_for, enter, fetch_advice,
  glasses, holders, is_overtaken, is_warned, obey, obey_until, on_the_tray, press, title, tray,
  two_flights, two_whites, warnings,
}

with test_tabs

// Returns what the dialog said to do with the filled glasses.
fn mark_gone(tab: BrowserTab, guest: Str) -> List<Text> {
  tab.click("Gone? {guest}")
  said = chores(tab)
  press(tab, "Mark as gone")
  said
}

// Goes on to the results, and returns who was on each flight's ballot.
fn ballots(tab: BrowserTab) -> List<List<Text>> {
  var found = List<List<Text>>()
  while title(tab) != "The results" {
    if title(tab) == "Ask for favorites" { found.push(tab.texts(css(".voter > span"))) }
    obey(tab)
  }

  found
}

test "when guests leave, only their own glasses go back, and the rest is balanced without them" {
  set_time_limit(120s)
  (tab, codes) = begin()
  obey_until(tab, "Pour tray 5")
  filled = tray(tab)
  expect mark_gone(tab, "Gaëlle").is_empty() and not is_warned(tab)
  expect tray(tab) == filled[..4]
  for guest in ["Élodie", "Amélie"] {
    said = mark_gone(tab, guest)
    expect said.size == 1
    expect said[0].starts_with("Pour {guest}'s glass of {codes_for(guest, filled)[0]} back into ")
  }

  stayed: List<Text> = ["Bastien", "Camille", "Didier", "Farid", "Hugo", "Inès"]
  expect on_the_tray(tab) == stayed and tab.count(css(".chart .served")) == 18
  obey_until(tab, "Pour tray 6")
  expect tab.texts(css(".chart tbody tr > :first-child")) == stayed
  carried = carry_until(tab, "Every glass is out")
  for wine in ["Morgon 2022", "Chinon 2020", "Saint-Joseph 2021"] {
    for place in 0..3 {
      expect stayed.count(guest => codes_for(guest, carried)[place] == codes[wine]) == 2
    }
  }

  expect ballots(tab) == [stayed, stayed, stayed] and tab.is_visible("54 glasses on 10 trays")
}

test "a guest who's gone has no tags, no place in the guests' view and no fresh glass" {
  (tab, codes) = begin(reveal_time: :after_each_flight)
  room = open_tab("/?view=guests")
  obey_until(tab, "Every glass is out")
  _ = mark_gone(tab, "Hugo")
  others = sample.tasting().guests.filter(guest => guest != "Hugo")
  expect room.texts(css(".places .guest")) == others and room.count(css(".places .code")) == 24
  tab.click("Tags for the glasses")
  expect tab.texts(css(".tags small")) == List.filled(5, others).flat_map(names => names)
  tab.click("Close")
  tab.click("Spoiled? Sancerre 2023, bottle 1")
  expect not warnings(tab)[0].contains("Hugo")
  expect warnings(tab)[1]
    == "Hugo left this flight, so won't get a fresh glass, and can't vote in it."
  press(tab, "Rework the pours")
  expect carry_until(tab, "Ask for favorites")
    == others.map(guest => (guest, codes["Sancerre 2023"]))
  expect tab.texts(css(".voter > span")) == others
  expect tab.texts(css(".turnout"))[0].starts_with("0 of 8 chosen.")
}

test "the last guest can't leave, and a departure is one step for Undo, even after a reload" {
  wines = List.filled_by(2, id => Wine { id, name: "Wine {id}", style: :red })
  tab = begin_plan(Setup { lineup: Lineup([wines]), guests: ["Ana", "Bo"] })
  obey_until(tab, "Pour tray 2")
  _ = mark_gone(tab, "Ana")
  expect tab.is_focused("Back? Ana")
  tab.reload()
  expect on_the_tray(tab) == ["Bo"] and tab.is_disabled("Gone? Bo")
  press(tab, "Undo the departure")
  expect on_the_tray(tab) == ["Ana", "Bo"]
  obey_until(tab, "Ask for favorites")
  expect not tab.is_visible("Who's here?")
}

test "a withdrawn wine returns to the vote if those who lack it leave" {
  (tab, codes) = begin()
  code = codes["Chablis 2022"]
  obey_until(tab, "Pour tray 6")
  lacking = holders(tab, code)
  tab.click("Spoiled? Chablis 2022")
  tab.click("It was good, but got spilled")
  press(tab, "Rework the pours")
  for guest in lacking[1..] { _ = mark_gone(tab, guest) }
  tab.click("Gone? {lacking[0]}")
  expect warnings(tab) == ["Chablis 2022 ({code}) returns to the vote."]
  press(tab, "Mark as gone")
  expect not tab.is_visible("Withdrawn")
}

fn roster(tab: BrowserTab) -> List<Text> { tab.texts(css(".roster span")) }

fn tags_for(tab: BrowserTab, guest: Str) -> Int {
  tab.click("Tags for the glasses")
  count = tab.texts(css(".tags small")).count(name => name == guest)
  tab.click("Close")
  count
}

test "a latecomer who joins catches up first, while the room's tray waits as it was" {
  set_time_limit(120s)
  (tab, _) = begin()
  obey_until(tab, "Pour tray 5")
  filled = tray(tab)
  enter(tab, "Jules")
  expect tab.is_checked("Join flight 1") and chores(tab).is_empty()
  press(tab, "Let them in")
  expect not is_warned(tab) and tags_for(tab, "Jules") == 8
  var his = List<Text>()
  for number in [5, 6] {
    expect title(tab) == "Pour tray {number}" and on_the_tray(tab) == ["Jules"]
    expect tab.is_visible("Ready to pour") and tab.is_visible("Flight 1 · dry · catching up")
    his.push(tray(tab)[0].1)
    wait(1m)
    obey(tab)
  }

  // Five minutes were to pass from tray 4, and he has taken two of them, with a pause at each
  // press.
  expect title(tab) == "Pour tray 7" and tray(tab) == filled
  expect tab.texts(css(".timing")) == ["The guests are still tasting. Pour in 2:59"]
  his.append(codes_for("Jules", carry_until(tab, "Every glass is out")))
  expect his.size == 3 and Set.of(his).size == 3
  expect tab.texts(css(".first")).map(text => text.cut(' ').1 else "").sorted()
    == ["to 3", "to 3", "to 4"]
  expect ballots(tab).map(voters => voters.has("Jules")) == [true, true, true]
  expect tab.is_visible("80 glasses on 18 trays")
}

test "a latecomer who waits leaves the flight as it was, and votes in the later ones" {
  set_time_limit(120s)
  (tab, codes) = begin()
  room = open_tab("/?view=guests")
  obey_until(tab, "Pour tray 5")
  expected = carry_until(tab, "Every glass is out")
  for number in [6, 5] { press(tab, "Undo tray {number}") }
  enter(tab, "Jules")
  tab.click("Wait for flight 2")
  expect tab.texts(css("dialog .detail")) == ["They start with flight 2."]
  press(tab, "Let them in")
  expect tab.texts(role(:status)).has("Added: Jules")
  tab.reload()
  expect tags_for(tab, "Jules") == 5 and room.texts(css(".places li")).last() == "Jules"
  expect carry_until(tab, "Every glass is out") == expected
  obey_until(tab, "Ask for favorites")
  expect tab.texts(css(".no-vote")) == ["Jules didn't taste every wine, and can't vote."]
  obey_until(tab, "Take off the bags")
  obey_until(tab, "Ask for favorites")
  tab.click("Jules prefers {codes["Morgon 2022"]}")
  expect ballots(tab).map(voters => voters.has("Jules")) == [true, true]
  expect tab.is_visible("77 glasses on 16 trays")
  expect tab.texts(css("td:nth-child(4)")).has("Jules")
}

test "a guest who's back gets just the wines he lacks, and one who leaves keeps her earlier vote" {
  set_time_limit(120s)
  (tab, _) = begin()
  room = open_tab("/?view=guests")
  var carried = carry_until(tab, "Pour tray 3")
  _ = mark_gone(tab, "Hugo")
  expect not room.is_visible("Hugo")
  enter(tab, "Hugo")
  expect tab.is_visible("Left out as a repeat: Hugo. Add an initial to tell the guests apart.")
  expect not tab.is_visible("Let them in")
  expect codes_for("Hugo", carry_until(tab, "Every glass is out")).is_empty()
  tab.click("Back? Hugo")
  press(tab, "Let them in")
  expect room.is_visible("Hugo")
  for number in [7, 8] {
    expect title(tab) == "Pour tray {number}" and on_the_tray(tab) == ["Hugo"]
    carried.append(tray(tab))
    obey(tab)
  }

  expect Set.of(codes_for("Hugo", carried)).size == 3
  press(tab, "Close flight 1")
  _ = mark_gone(tab, "Inès")
  expect ballots(tab).map(voters => (voters.has("Hugo"), voters.has("Inès")))
    == [(true, true), (true, false), (true, false)]
}

test "latecomers who would shrink a pour can wait while another bottle is fetched" {
  set_time_limit(120s)
  (tab, codes) = begin()
  code = codes["Jurançon 2020"]
  obey_until(tab, "Pour tray 15")
  filled = holders(tab, code)
  tab.paste("Guests' names", "Jules\nKarim")
  expect tab.is_visible("Jules and Karim have arrived") and tab.count(css("dialog input")) == 0
  expect warnings(tab)[0] == "Pours of Jurançon 2020 ({code}) will be 40 ml, in place of 50 ml."
  expect chores(tab).filter(line => line.contains(code))
    == filled.map(guest => "Pour {guest}'s glass of {code} back into Jurançon 2020.")

  // Catching up takes a glass from the first Sauternes, so the tray's last one is from the second.
  sauternes = codes["Sauternes 2017"]
  expect chores(tab).filter(line => not line.contains(code)) == [
    "Pour {holders(tab, sauternes).last() else ""}'s glass of {sauternes} back into Sauternes 2017, bottle 1.",
  ]
  expect fetch_advice(tab) == "You can cancel, and first fetch another bottle of Jurançon 2020."
  tab.click("Cancel")
  expect roster(tab) == sample.tasting().guests

  add_bottle(tab, "Jurançon 2020")
  expect title(tab) == "Pour tray 15" and tab.is_visible("No. 2 · Sealed spare")
  tab.paste("Guests' names", "Jules\nKarim")
  expect warnings(tab)[0] == "The pours stay the same size, and no wine goes or returns."
  expect fetch_advice(tab) == "" and not chores(tab).any(line => line.contains(code))
  press(tab, "Let them in")
  expect title(tab) == "Open the spare" and tab.is_visible("Opened Jurançon 2020, bottle 2")
  expect tab.count(css(".cellar .badge")) == 0
  carried = carry_until(tab, "Ask for favorites")
  for guest in ["Jules", "Karim"] {
    expect codes_for(guest, carried).sorted() == [code, codes["Sauternes 2017"]].sorted()
  }
}

test "waiting spares a wine that joining would withdraw, and each guest who's here needs a glass" {
  muscadet = Wine { id: 1, name: "Muscadet", style: :white, format: :half }
  morgon = Wine { id: 2, name: "Morgon", style: :red }
  tab = begin_plan(Setup {
    lineup: Lineup([[muscadet], [morgon]]),
    guests: the_three,
    pour_ml: 125,
    glasses: 4,
  })

  code = bag_codes(tab)["Muscadet"]
  obey_until(tab, "Every glass is out")
  enter(tab, "Di")
  expect warnings(tab)
    == ["Muscadet ({code}) will be withdrawn, since there isn't enough to go round."]
  expect fetch_advice(tab) == "You can cancel, and first fetch another bottle of Muscadet."
  press(tab, "Let them in")
  expect tab.is_visible("Withdrawn")
  press(tab, "Undo the arrival")

  enter(tab, "Di")
  tab.click("Wait for flight 2")
  expect warnings(tab) == ["The pours stay the same size, and no wine goes or returns."]
  press(tab, "Let them in")
  refusal = "That would make 5 guests, and you have only 4 glasses. Each guest needs one."
  enter(tab, "Ed")
  expect tab.is_visible(refusal) and not tab.is_visible("Let them in")
  _ = mark_gone(tab, "Ana")
  enter(tab, "Ed")
  tab.click("Wait for flight 2")
  press(tab, "Let them in")
  wait(1m)
  expect not tab.is_visible(refusal)
  tab.click("Back? Ana")
  expect tab.is_visible(refusal) and not tab.is_visible("Let them in")
  expect carry_until(tab, "Ask for favorites").map(glass => glass.0) == ["Bo", "Cy", "Di", "Ed"]
  expect the_three.all(guest => tab.is_visible("{guest} prefers {code}"))
}

test "a late list's repeats are pointed out, and typing on after a comma doesn't answer the dialog" {
  (tab, _) = begin()
  obey_until(tab, "Pour tray 2")
  tab.paste("Guests' names", "Jules\nHugo\nJules\nKarim")
  press(tab, "Let them in")
  expect tab.is_visible(
    "Left out as a repeat: Hugo, Jules. Add an initial to tell the guests apart."
  )
  expect roster(tab)[9..] == ["Jules", "Karim"]
  obey_until(tab, "Every glass is out")
  obey(tab)
  tab.type("Guests' names", "Léa,")
  for key in ["space", "m", "enter"] { tab.press(key) }
  expect tab.is_visible("Léa has arrived") and roster(tab).size == 11
}

test "two windows can't both let in the same latecomer" {
  (tab, _) = begin()
  obey_until(tab, "Pour tray 2")
  other = open_tab("/")
  for window in [tab, other] { enter(window, "Jules") }
  press(other, "Let them in")
  expect roster(tab).size == 10 and not tab.is_visible("Let them in")
  expect is_overtaken(tab)
}

test "a latecomer who'd have no glass is turned down, both before tray 1 and after it" {
  tab = begin_plan(Setup { ..two_whites(the_six), glasses: 6 })
  obey_until(tab, "Pour tray 1")
  filled = glasses(tab)
  enter(tab, "Gus")
  expect tab.count(css("dialog")) == 0 and glasses(tab) == filled
  expect tab.is_visible("You need at least 7 glasses, one for each guest.")
  obey(tab)
  enter(tab, "Gus")
  expect tab.count(css("dialog")) == 0 and roster(tab) == the_six
  expect tab.is_visible(
    "That would make 7 guests, and you have only 6 glasses. Each guest needs one."
  )
}

test "a guest who's back and waits gets just the next flight, and votes only in that" {
  tab = begin_plan(two_flights(the_six))
  codes = bag_codes(tab)
  obey_until(tab, "Pour tray 2")
  _ = mark_gone(tab, "Flo")
  tab.click("Back? Flo")
  lacking = "They get only the wines that they lack."
  expect tab.texts(css("dialog .detail")) == ["They join flight 1. {lacking}"]
  tab.click("Wait for flight 2")
  expect tab.texts(css("dialog .detail")) == ["They start with flight 2. {lacking}"]
  press(tab, "Let them in")
  expect tab.is_visible("Undo the return")
  expect codes_for("Flo", carry_until(tab, "Ask for favorites")).sorted()
    == [codes["Morgon"], codes["Chinon"]].sorted()
  expect ballots(tab) == [the_six[..5], the_six]
  expect tab.is_visible("23 glasses on 4 trays")
}
