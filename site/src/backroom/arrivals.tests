import random
import test_tabs { BrowserTab, css, open_tab, role, wait }
import ../rules/helpers { crowd, the_six, the_three }
import ../rules/lineup { Lineup }
import ../rules/sample
import ../rules/setup { Setup }
import ../rules/wine { Wine }
import ./pourer {
  Poured, add_bottle, bag_codes, begin, begin_plan, carry_until, chores, codes_for, end_tasting,
  enter, fetch_advice, glasses, holders, is_overtaken, is_warned, obey, obey_until, press,
  saved_text, seated, title, tray, two_flights, two_whites, warnings,
}

with test_tabs

test "a latecomer gets tags and glasses, and the plan's list closes with the first tray" {
  (tab, codes) = begin()
  enter(tab, "Jules")
  tab.click("Tags for the glasses")
  tags = tab.texts(css(".tags li"))
  expect tags.size == 80 and codes.all((_, code) => tags.has("{code} Jules"))
  tab.click("Close")
  expect tab.is_visible("Who's here?")
  expect codes_for("Jules", carry_until(tab, "Every glass is out")).size == 3
  expect tab.is_visible("Who's here?") and tab.count(css(".chip")) == 0
}

test "more guests than the wine can serve are turned down, with the reason" {
  (tab, _) = begin()
  tab.paste("Guests' names", crowd(17).join("\n"))
  expect tab.is_visible("There isn't enough Jurançon 2020 to give every guest 20 ml.")
  expect tab.count(css(".chip")) == 9
}

test "before the first tray, an added bottle lets in more guests, and Undo keeps the tasting going" {
  (tab, _) = begin()
  add_bottle(tab, "Jurançon 2020")
  tab.paste("Guests' names", crowd(18).join("\n"))
  tab.reload()
  expect tab.count(css(".chip")) == 27 and not tab.is_visible("Withdrawn")
  press(tab, "Undo the added bottle")
  expect tab.count(css(".chip")) == 27 and tab.is_visible("Withdrawn")
  for name in ["Hugo", "Farid"] { tab.click("Remove: {name}") }
  expect tab.count(css(".chip")) == 25 and not tab.is_visible("Withdrawn")
}

// With one half bottle of Sauternes gone, the other has 20 ml for 18 guests. Jules is the 19th.
fn add_one_too_many() -> BrowserTab {
  (tab, _) = begin()
  tab.click("Spoiled? Sauternes 2017, bottle 1")
  press(tab, "Rework the pours")
  tab.paste("Guests' names", crowd(9).join("\n"))
  enter(tab, "Jules")
  tab
}

test "a latecomer costs everyone a wine only if the pourer agrees" {
  tab = add_one_too_many()
  expect not tab.is_visible("Withdrawn")
  expect tab.is_visible("Withdraw Sauternes 2017?")
  expect tab.screen().contains("You can cancel, and first fetch another bottle of Sauternes 2017.")
  agrees = each(false, true)
  tab.click(if agrees { "Withdraw" } else { "Cancel" })
  expect tab.count(css(".chip")) == if agrees { 19 } else { 18 }
  expect tab.is_visible("Withdrawn") == agrees
}

test "a yes doesn't undo what another window did to the list while the question was open" {
  tab = add_one_too_many()
  open_tab("/").click("Remove: Hugo")
  tab.click("Withdraw")
  expect tab.count(css(".chip")) == 17
  expect is_overtaken(tab)
}

// Returns what the dialog said to do with the filled glasses.
fn mark_gone(tab: BrowserTab, guest: Str) -> List<Text> {
  tab.click("Gone? {guest}")
  said = chores(tab)
  press(tab, "Mark as gone")
  said
}

fn on_the_tray(tab: BrowserTab) -> List<Text> { tray(tab).map(glass => glass.0) }

// Goes on to the results, and returns who was on each flight's ballot.
fn ballots(tab: BrowserTab) -> List<List<Text>> {
  var found = List<List<Text>>()
  while title(tab) != "The results" {
    if title(tab) == "Ask for favorites" { found.push(tab.texts(css(".voter > span"))) }
    obey(tab)
  }

  found
}

test "when guests leave, only their own glasses go back, and the rest is balanced without them" {
  set_time_limit(120s)
  (tab, codes) = begin()
  obey_until(tab, "Pour tray 5")
  filled = tray(tab)
  expect mark_gone(tab, "Gaëlle").is_empty() and not is_warned(tab)
  expect tray(tab) == filled[..4]
  for guest in ["Élodie", "Amélie"] {
    said = mark_gone(tab, guest)
    expect said.size == 1
    expect said[0].starts_with("Pour {guest}'s glass of {codes_for(guest, filled)[0]} back into ")
  }

  stayed: List<Text> = ["Bastien", "Camille", "Didier", "Farid", "Hugo", "Inès"]
  expect on_the_tray(tab) == stayed and tab.count(css(".chart .served")) == 18
  obey_until(tab, "Pour tray 6")
  expect tab.texts(css(".chart tbody tr > :first-child")) == stayed
  carried = carry_until(tab, "Every glass is out")
  for wine in ["Morgon 2022", "Chinon 2020", "Saint-Joseph 2021"] {
    for place in 0..3 {
      expect stayed.count(guest => codes_for(guest, carried)[place] == codes[wine]) == 2
    }
  }

  expect ballots(tab) == [stayed, stayed, stayed] and tab.is_visible("54 glasses on 10 trays")
}

test "a guest who's gone has no tags, no place in the guests' view and no fresh glass" {
  (tab, codes) = begin(reveal_time: :after_each_flight)
  room = open_tab("/?view=guests")
  obey_until(tab, "Every glass is out")
  _ = mark_gone(tab, "Hugo")
  others = sample.tasting().guests.filter(guest => guest != "Hugo")
  expect room.texts(css(".places .guest")) == others and room.count(css(".places .code")) == 24
  tab.click("Tags for the glasses")
  expect tab.texts(css(".tags small")) == List.filled(5, others).flat_map(names => names)
  tab.click("Close")
  tab.click("Spoiled? Sancerre 2023, bottle 1")
  expect not warnings(tab)[0].contains("Hugo")
  expect warnings(tab)[1]
    == "Hugo left this flight, so won't get a fresh glass, and can't vote in it."
  press(tab, "Rework the pours")
  expect carry_until(tab, "Ask for favorites")
    == others.map(guest => (guest, codes["Sancerre 2023"]))
  expect tab.texts(css(".voter > span")) == others
  expect tab.texts(css(".turnout"))[0].starts_with("0 of 8 chosen.")
}

test "the last guest can't leave, and a departure is one step for Undo, even after a reload" {
  wines = List.filled_by(2, id => Wine { id, name: "Wine {id}", style: :red })
  tab = begin_plan(Setup { lineup: Lineup([wines]), guests: ["Ana", "Bo"] })
  obey_until(tab, "Pour tray 2")
  _ = mark_gone(tab, "Ana")
  expect tab.is_focused("Back? Ana")
  tab.reload()
  expect on_the_tray(tab) == ["Bo"] and tab.is_disabled("Gone? Bo")
  press(tab, "Undo the departure")
  expect on_the_tray(tab) == ["Ana", "Bo"]
  obey_until(tab, "Ask for favorites")
  expect not tab.is_visible("Who's here?")
}

test "a withdrawn wine returns to the vote if those who lack it leave" {
  (tab, codes) = begin()
  code = codes["Chablis 2022"]
  obey_until(tab, "Pour tray 6")
  lacking = holders(tab, code)
  tab.click("Spoiled? Chablis 2022")
  tab.click("It was good, but got spilled")
  press(tab, "Rework the pours")
  for guest in lacking[1..] { _ = mark_gone(tab, guest) }
  tab.click("Gone? {lacking[0]}")
  expect warnings(tab) == ["Chablis 2022 ({code}) returns to the vote."]
  press(tab, "Mark as gone")
  expect not tab.is_visible("Withdrawn")
}

fn roster(tab: BrowserTab) -> List<Text> { tab.texts(css(".roster span")) }

fn tags_for(tab: BrowserTab, guest: Str) -> Int {
  tab.click("Tags for the glasses")
  count = tab.texts(css(".tags small")).count(name => name == guest)
  tab.click("Close")
  count
}

test "a latecomer who joins catches up first, while the room's tray waits as it was" {
  set_time_limit(120s)
  (tab, _) = begin()
  obey_until(tab, "Pour tray 5")
  filled = tray(tab)
  enter(tab, "Jules")
  expect tab.is_checked("Join flight 1") and chores(tab).is_empty()
  press(tab, "Let them in")
  expect not is_warned(tab) and tags_for(tab, "Jules") == 8
  var his = List<Text>()
  for number in [5, 6] {
    expect title(tab) == "Pour tray {number}" and on_the_tray(tab) == ["Jules"]
    expect tab.is_visible("Ready to pour") and tab.is_visible("Flight 1 · dry · catching up")
    his.push(tray(tab)[0].1)
    wait(1m)
    obey(tab)
  }

  // Five minutes were to pass from tray 4, and he has taken two of them, with a pause at each
  // press.
  expect title(tab) == "Pour tray 7" and tray(tab) == filled
  expect tab.texts(css(".timing")) == ["The guests are still tasting. Pour in 2:59"]
  his.append(codes_for("Jules", carry_until(tab, "Every glass is out")))
  expect his.size == 3 and Set.of(his).size == 3
  expect tab.texts(css(".first")).map(text => text.cut(' ').1 else "").sorted()
    == ["to 3", "to 3", "to 4"]
  expect ballots(tab).map(voters => voters.has("Jules")) == [true, true, true]
  expect tab.is_visible("80 glasses on 18 trays")
}

test "a latecomer who waits leaves the flight as it was, and votes in the later ones" {
  set_time_limit(120s)
  (tab, codes) = begin()
  room = open_tab("/?view=guests")
  obey_until(tab, "Pour tray 5")
  expected = carry_until(tab, "Every glass is out")
  for number in [6, 5] { press(tab, "Undo tray {number}") }
  enter(tab, "Jules")
  tab.click("Wait for flight 2")
  expect tab.texts(css("dialog .detail")) == ["They start with flight 2."]
  press(tab, "Let them in")
  expect tab.texts(role(:status)).has("Added: Jules")
  tab.reload()
  expect tags_for(tab, "Jules") == 5 and room.texts(css(".places li")).last() == "Jules"
  expect carry_until(tab, "Every glass is out") == expected
  obey_until(tab, "Ask for favorites")
  expect tab.texts(css(".no-vote")) == ["Jules didn't taste every wine, and can't vote."]
  obey_until(tab, "Take off the bags")
  obey_until(tab, "Ask for favorites")
  tab.click("Jules prefers {codes["Morgon 2022"]}")
  expect ballots(tab).map(voters => voters.has("Jules")) == [true, true]
  expect tab.is_visible("77 glasses on 16 trays")
  expect tab.texts(css("td:nth-child(4)")).has("Jules")
}

test "a guest who's back gets just the wines he lacks, and one who leaves keeps her earlier vote" {
  set_time_limit(120s)
  (tab, _) = begin()
  room = open_tab("/?view=guests")
  var carried = carry_until(tab, "Pour tray 3")
  _ = mark_gone(tab, "Hugo")
  expect not room.is_visible("Hugo")
  enter(tab, "Hugo")
  expect tab.is_visible("Left out as a repeat: Hugo. Add an initial to tell the guests apart.")
  expect not tab.is_visible("Let them in")
  expect codes_for("Hugo", carry_until(tab, "Every glass is out")).is_empty()
  tab.click("Back? Hugo")
  press(tab, "Let them in")
  expect room.is_visible("Hugo")
  for number in [7, 8] {
    expect title(tab) == "Pour tray {number}" and on_the_tray(tab) == ["Hugo"]
    carried.append(tray(tab))
    obey(tab)
  }

  expect Set.of(codes_for("Hugo", carried)).size == 3
  press(tab, "Close flight 1")
  _ = mark_gone(tab, "Inès")
  expect ballots(tab).map(voters => (voters.has("Hugo"), voters.has("Inès")))
    == [(true, true), (true, false), (true, false)]
}

test "latecomers who would shrink a pour can wait while another bottle is fetched" {
  set_time_limit(120s)
  (tab, codes) = begin()
  code = codes["Jurançon 2020"]
  obey_until(tab, "Pour tray 15")
  filled = holders(tab, code)
  tab.paste("Guests' names", "Jules\nKarim")
  expect tab.is_visible("Jules and Karim have arrived") and tab.count(css("dialog input")) == 0
  expect warnings(tab)[0] == "Pours of Jurançon 2020 ({code}) will be 40 ml, in place of 50 ml."
  expect chores(tab).filter(line => line.contains(code))
    == filled.map(guest => "Pour {guest}'s glass of {code} back into Jurançon 2020.")

  // Catching up takes a glass from the first Sauternes, so the tray's last one is from the second.
  sauternes = codes["Sauternes 2017"]
  expect chores(tab).filter(line => not line.contains(code)) == [
    "Pour {holders(tab, sauternes).last() else ""}'s glass of {sauternes} back into Sauternes 2017, bottle 1.",
  ]
  expect fetch_advice(tab) == "You can cancel, and first fetch another bottle of Jurançon 2020."
  tab.click("Cancel")
  expect roster(tab) == sample.tasting().guests

  add_bottle(tab, "Jurançon 2020")
  expect title(tab) == "Pour tray 15" and tab.is_visible("No. 2 · Sealed spare")
  tab.paste("Guests' names", "Jules\nKarim")
  expect warnings(tab)[0] == "The pours stay the same size, and no wine goes or returns."
  expect fetch_advice(tab) == "" and not chores(tab).any(line => line.contains(code))
  press(tab, "Let them in")
  expect title(tab) == "Open the spare" and tab.is_visible("Opened Jurançon 2020, bottle 2")
  expect tab.count(css(".cellar .badge")) == 0
  carried = carry_until(tab, "Ask for favorites")
  for guest in ["Jules", "Karim"] {
    expect codes_for(guest, carried).sorted() == [code, codes["Sauternes 2017"]].sorted()
  }
}

test "waiting spares a wine that joining would withdraw, and each guest who's here needs a glass" {
  muscadet = Wine { id: 1, name: "Muscadet", style: :white, format: :half }
  morgon = Wine { id: 2, name: "Morgon", style: :red }
  tab = begin_plan(Setup {
    lineup: Lineup([[muscadet], [morgon]]),
    guests: the_three,
    pour_ml: 125,
    glasses: 4,
  })

  code = bag_codes(tab)["Muscadet"]
  obey_until(tab, "Every glass is out")
  enter(tab, "Di")
  expect warnings(tab)
    == ["Muscadet ({code}) will be withdrawn, since there isn't enough to go round."]
  expect fetch_advice(tab) == "You can cancel, and first fetch another bottle of Muscadet."
  press(tab, "Let them in")
  expect tab.is_visible("Withdrawn")
  press(tab, "Undo the arrival")

  enter(tab, "Di")
  tab.click("Wait for flight 2")
  expect warnings(tab) == ["The pours stay the same size, and no wine goes or returns."]
  press(tab, "Let them in")
  refusal = "That would make 5 guests, and you have only 4 glasses. Each guest needs one."
  enter(tab, "Ed")
  expect tab.is_visible(refusal) and not tab.is_visible("Let them in")
  _ = mark_gone(tab, "Ana")
  enter(tab, "Ed")
  tab.click("Wait for flight 2")
  press(tab, "Let them in")
  wait(1m)
  expect not tab.is_visible(refusal)
  tab.click("Back? Ana")
  expect tab.is_visible(refusal) and not tab.is_visible("Let them in")
  expect carry_until(tab, "Ask for favorites").map(glass => glass.0) == ["Bo", "Cy", "Di", "Ed"]
  expect the_three.all(guest => tab.is_visible("{guest} prefers {code}"))
}

test "a late list's repeats are pointed out, and typing on after a comma doesn't answer the dialog" {
  (tab, _) = begin()
  obey_until(tab, "Pour tray 2")
  tab.paste("Guests' names", "Jules\nHugo\nJules\nKarim")
  press(tab, "Let them in")
  expect tab.is_visible(
    "Left out as a repeat: Hugo, Jules. Add an initial to tell the guests apart."
  )
  expect roster(tab)[9..] == ["Jules", "Karim"]
  obey_until(tab, "Every glass is out")
  obey(tab)
  tab.type("Guests' names", "Léa,")
  for key in ["space", "m", "enter"] { tab.press(key) }
  expect tab.is_visible("Léa has arrived") and roster(tab).size == 11
}

test "two windows can't both let in the same latecomer" {
  (tab, _) = begin()
  obey_until(tab, "Pour tray 2")
  other = open_tab("/")
  for window in [tab, other] { enter(window, "Jules") }
  press(other, "Let them in")
  expect roster(tab).size == 10 and not tab.is_visible("Let them in")
  expect is_overtaken(tab)
}

fn at_tray_1(guests: [Text]) -> BrowserTab {
  tab = begin_plan(two_whites(guests))
  obey_until(tab, "Pour tray 1")
  tab
}

fn pouring_back(filled: [Poured]) -> List<Text> {
  filled.map(it => "Pour {it.guest}'s glass of {it.code} back into {it.source}.")
}

test "a no-show at tray 1 lists her glass, and just those others that are no longer next" {
  tab = at_tray_1(the_six)
  (filled, before) = (glasses(tab), saved_text(tab))
  tab.click("Remove: Flo")
  expect chores(tab) == pouring_back(filled.filter(it => it.guest == "Flo"))
  expect tab.is_visible("If you've already filled these for tray 1")
  press(tab, "Cancel")
  expect glasses(tab) == filled and tab.is_visible("Remove: Flo") and not is_warned(tab)
  expect saved_text(tab) == before

  // Everyone moves up a row of the table without Ana, but only Ed and Flo do without Di.
  (absent, listed) = each(("Ana", 6), ("Di", 3))
  tab.click("Remove: {absent}")
  said = chores(tab)
  press(tab, "Remove them")
  expect said == pouring_back(filled.filter(it => not glasses(tab).has(it))) and said.size == listed
  expect is_warned(tab) and tab.is_visible("Undo the last cork")
  end_tasting(tab)
  expect tab.is_visible("5 guests")
}

test "a latecomer who shrinks the pours at tray 1 has every filled glass poured back" {
  tab = at_tray_1(crowd(15))
  filled = glasses(tab)
  expect filled.map(it => it.ml) == [50, 50, 50, 50, 50]
  enter(tab, "Gus")
  expect warnings(tab) == [filled[0], filled[4]].map(it => {
    "Pours of {it.source} ({it.code}) will be 45 ml, in place of 50 ml."
  })

  expect chores(tab) == pouring_back(filled)
  press(tab, "Let them in")
  expect glasses(tab).map(it => it.ml) == [45, 45, 45, 45, 45, 45]
}

test "nothing is asked if no glass would be listed" {
  tab = open_tab("/")
  press(tab, "Begin the tasting")
  tab.click("Remove: Amélie")
  expect tab.count(css("dialog")) == 0 and tab.count(css(".chip")) == 8
  enter(tab, "Amélie")
  obey_until(tab, "Pour tray 1")
  filled = glasses(tab)
  enter(tab, "Jules")
  expect tab.count(css("dialog")) == 0 and tab.count(css(".chip")) == 10
  expect glasses(tab) == filled and not is_warned(tab)

  // A corrected name is the same guest's.
  tab.click("Bastien")
  enter(tab, "Bastien R.")
  expect tab.count(css("dialog")) == 0 and on_the_tray(tab)[0] == "Bastien R."
}

test "a glass that a latecomer moved on to tray 2 is still listed, even after a reload" {
  tab = at_tray_1(the_six)
  filled = glasses(tab)
  enter(tab, "Gus")
  expect tab.count(css("dialog")) == 0 and on_the_tray(tab) == the_six[..4]
  tab.reload()
  tab.click("Remove: Flo")
  expect chores(tab) == pouring_back(filled.filter(it => it.guest == "Flo"))
}

test "the dialog for a filled tray also names a wine that would be withdrawn, and asks only once" {
  halves =
    List.filled_by(2, id => Wine { id, name: "Wine {id}", style: :red, bottles: 2, format: :half })
  tab = begin_plan(Setup { lineup: Lineup([halves]), guests: crowd(18) })
  code = bag_codes(tab)["Wine 0"]
  tab.click("Spoiled? Wine 0, bottle 1")
  press(tab, "Rework the pours")
  obey_until(tab, "Pour tray 1")
  enter(tab, "Gus")
  expect warnings(tab)
    .has("Wine 0 ({code}) will be withdrawn, since there isn't enough to go round.")
  expect chores(tab).count(line => line.contains(code)) == 3
  expect fetch_advice(tab).contains("Wine 0")
  press(tab, "Let them in")
  expect tab.count(css("dialog")) == 0
    and tab.is_visible("Withdrawn")
    and tab.is_visible("Remove: Gus")
}

test "a name that's still in the field isn't lost to a press that removes a guest" {
  tab = at_tray_1(crowd(15))
  tab.type("Guests' names", "Gus")
  tab.click("Remove: Guest 15")
  wait(1s)
  press(tab, "Let them in")
  expect tab.count(css(".chip")) == 16 and tab.is_visible("Remove: Gus")
}

test "a no-show's dialog closes if another window changes the list, or serves the tray" {
  tab = at_tray_1(the_six)
  other = open_tab("/")
  tab.click("Remove: Flo")
  if each(true, false) { enter(other, "Gus") } else { obey(other) }
  expect tab.count(css("dialog")) == 0
  expect is_overtaken(tab)
}

// The pourer fills each glass that's shown, unless its guest has one waiting, which has to be it.
fn fill(tab: BrowserTab, edit filled: List<Poured>) {
  for glass in glasses(tab) {
    if filled.first_where(it => it.guest == glass.guest) is some(waiting) {
      expect waiting == glass
    } else {
      filled.push(glass)
    }
  }
}

// She does as any dialog says, and it lists no glass that she hasn't filled or could have kept.
fn agree(tab: BrowserTab, edit filled: List<Poured>) {
  if tab.count(css("dialog")) == 0 { return }
  said = chores(tab)
  listed = filled.filter(it => {
    said.has(pouring_back([it])[0]) or said.has("Empty {it.guest}'s glass of {it.code}.")
  })

  expect listed.size == said.size
  press(tab, css("dialog :is(.primary, .danger)"))
  expect not glasses(tab).any(glass => listed.has(glass))
  filled.retain(glass => not listed.has(glass))
}

test "whatever changes before tray 1, a pourer who does as she's told serves the right glasses" {
  set_time_limit(120s)
  var dice = random.new(each(0..20)), filled = List<Poured>()
  wines =
    List.filled_by(5, id => Wine { id, name: "Wine {id}", style: :red, bottles: 2, format: :half })
  tab = begin_plan(Setup {
    lineup: Lineup([wines[..3], wines[3..]]),
    guests: crowd(5 + dice.below(4)),
    tray_size: 3 + dice.below(5),
    pour_ml: [50, 60, 100][dice.below(3)],
  })

  obey_until(tab, "Pour tray 1")
  for turn in 0..7 {
    fill(tab, edit filled)
    names = seated(tab)
    spoiled = "Spoiled? Wine {dice.below(3)}, bottle 1"
    match dice.below(11) {
      0..=3 => enter(tab, "Latecomer {turn}")
      4..=6 if names.size > 1 => tab.click("Remove: {names[dice.below(names.size)]}")
      7 if tab.is_visible(spoiled) => tab.click(spoiled)
      8 => tab.click("Another bottle of Wine {dice.below(3)}")
      9 => tab.click("Serve next: flight 2")
      else => tab.reload()
    }

    agree(tab, edit filled)
    if title(tab) == "Open the bottles" and dice.below(2) == 0 { obey_until(tab, "Pour tray 1") }
  }

  // Each filled glass is its guest's first, so none is left once the second round is shown.
  while not tab.has_text(css(".prompt .eyebrow"), "round 2") {
    fill(tab, edit filled)
    filled.retain(glass => not glasses(tab).has(glass))
    obey(tab)
  }

  expect filled.is_empty()
}

test "an Undo that changes a filled glass warns of it, and any other doesn't" {
  tab = at_tray_1(crowd(15))
  for _ in 0..2 { add_bottle(tab, "Chablis") }

  enter(tab, "Gus")
  press(tab, "Let them in")
  obey_until(tab, "Pour tray 1")
  wait(1m)
  for step in ["the last cork", "the added bottle"] { press(tab, "Undo {step}") }
  expect not is_warned(tab)
  press(tab, "Undo the added bottle")
  expect glasses(tab).all(it => it.ml == 45) and is_warned(tab)
}

// An earlier release wrote this, once Gus had been added to the six at tray 1.
const saved_with_gus = `{"setup":{"lineup":[[{"id":1,"name":"Muscadet","note":"","style":"white","bottles":1,"format":"standard","breathing_minutes":0},{"id":2,"name":"Chablis","note":"","style":"white","bottles":1,"format":"standard","breathing_minutes":0}]],"guests":["Ana","Bo","Cy","Di","Ed","Flo","Gus"],"glasses":24,"tray_size":6,"pour_ml":50,"round_minutes":5,"reveal_time":"at_the_end"},"seed":736563870,"events":["bagged",{"opened":[{"flight":0,"wine":0,"bottle":0},"2027-03-01T09:00:01.000252Z"]},{"opened":[{"flight":0,"wine":1,"bottle":0},"2027-03-01T09:00:01.500252Z"]}],"filled":{"after":3,"glasses":[{"guest":0,"wine":0,"bottle":0,"ml":50},{"guest":1,"wine":1,"bottle":0,"ml":50},{"guest":2,"wine":0,"bottle":0,"ml":50},{"guest":3,"wine":1,"bottle":0,"ml":50},{"guest":4,"wine":0,"bottle":0,"ml":50},{"guest":5,"wine":1,"bottle":0,"ml":50}]}}`

test "a tasting that was saved with filled glasses carries on with them" {
  tab = open_tab("/")
  tab.store(:unsent, "tasting", saved_with_gus)
  tab.reload()
  wait(2s)
  expect title(tab) == "Pour tray 1"
  expect tray(tab) == [("Ana", "569"), ("Bo", "856"), ("Cy", "569"), ("Di", "856")]
  tab.click("Remove: Flo")
  expect chores(tab) == ["Pour Flo's glass of 856 back into Chablis."]
  press(tab, "Cancel")
  obey(tab)
  expect title(tab) == "Pour tray 2"
  expect tray(tab) == [("Ed", "569"), ("Flo", "856"), ("Gus", "569")]
}

test "a latecomer who'd have no glass is turned down, both before tray 1 and after it" {
  tab = begin_plan(Setup { ..two_whites(the_six), glasses: 6 })
  obey_until(tab, "Pour tray 1")
  filled = glasses(tab)
  enter(tab, "Gus")
  expect tab.count(css("dialog")) == 0 and glasses(tab) == filled
  expect tab.is_visible("You need at least 7 glasses, one for each guest.")
  obey(tab)
  enter(tab, "Gus")
  expect tab.count(css("dialog")) == 0 and roster(tab) == the_six
  expect tab.is_visible(
    "That would make 7 guests, and you have only 6 glasses. Each guest needs one."
  )
}

test "the only guest can't be removed at tray 1, and her glass stays" {
  tab = at_tray_1(["Ana"])
  filled = glasses(tab)
  tab.click("Remove: Ana")
  expect tab.is_visible("Add at least one guest.") and tab.count(css("dialog")) == 0
  expect filled.size == 1 and glasses(tab) == filled and not is_warned(tab)
}

test "a guest who's back and waits gets just the next flight, and votes only in that" {
  tab = begin_plan(two_flights(the_six))
  codes = bag_codes(tab)
  obey_until(tab, "Pour tray 2")
  _ = mark_gone(tab, "Flo")
  tab.click("Back? Flo")
  lacking = "They get only the wines that they lack."
  expect tab.texts(css("dialog .detail")) == ["They join flight 1. {lacking}"]
  tab.click("Wait for flight 2")
  expect tab.texts(css("dialog .detail")) == ["They start with flight 2. {lacking}"]
  press(tab, "Let them in")
  expect tab.is_visible("Undo the return")
  expect codes_for("Flo", carry_until(tab, "Ask for favorites")).sorted()
    == [codes["Morgon"], codes["Chinon"]].sorted()
  expect ballots(tab) == [the_six[..5], the_six]
  expect tab.is_visible("23 glasses on 4 trays")
}
