import test_tabs { BrowserTab, css, open_tab, wait }
import ../rules/helpers { the_six, the_three }
import ../rules/lineup { Lineup }
import ../rules/setup { RevealTime, Setup }
import ../rules/wine { Wine }
import ./pourer {
  add_bottle, bag_codes, begin, begin_plan, carry_until, chores, codes_for, end_tasting, enter,
  glasses, is_overtaken, is_warned, obey, obey_until, pouring_back, press, title, tray, two_flights,
  unheard,
}

with test_tabs

const whites: List<Text> = ["Chablis 2022", "Sancerre 2023", "Savennières 2021"]
const reds: List<Text> = ["Chinon 2020", "Morgon 2022", "Saint-Joseph 2021"]

fn serve_next(tab: BrowserTab, flight: Int) {
  tab.click("Serve next: flight {flight}")
  press(tab, "Change the order")
}

// The numbers of the flights that have the button.
fn movable(tab: BrowserTab) -> List<Int> {
  numbers: List<Int> = [1, 2, 3, 4]
  numbers.filter(number => tab.is_visible("Serve next: flight {number}"))
}

// The wines that the prompt asks to have opened.
fn to_open(tab: BrowserTab) -> List<Text> {
  tab.texts(css(".prompt .corks strong")).map(name => "{name.cut(',').0}")
}

fn charted_orders(tab: BrowserTab, flight: Int) -> List<Text> {
  tab.click("Flight {flight}")
  tab.texts(css(".serving"))
}

test "the reds go first with the same codes and orders, and are revealed first" {
  set_time_limit(120s)
  (tab, codes) = begin()
  (white_orders, red_orders) = (charted_orders(tab, 1), charted_orders(tab, 2))
  serve_next(tab, 2)
  expect white_orders.size == 27
    and charted_orders(tab, 1) == red_orders
    and charted_orders(tab, 2) == white_orders
  expect tab.texts(css(".prompt .eyebrow")) == ["Flight 1 · dry"] and not is_warned(tab)
  expect to_open(tab) == ["Saint-Joseph 2021", "Chinon 2020", "Morgon 2022"]
  expect tab.texts(css(".prompt .corks .code")) == to_open(tab).map(name => codes[name])
  expect tab.texts(css(".prompt .corks small"))[0] == "Now · breathes 15 min"
  obey(tab)

  // Each of the others falls due five minutes after the last.
  for minutes in [10, 5] {
    wait(295s)
    expect tab.texts(css(".prompt .corks small"))[0].starts_with("At ")
    wait(5s)
    expect tab.texts(css(".prompt .corks small"))[0] == "Now · breathes {minutes} min"
    obey(tab)
  }

  obey_until(tab, "Ask for favorites")
  for _ in reds { obey(tab) }
  expect tab.texts(css(".identity")).sorted() == reds
  obey_until(tab, "The results")
  expect tab.is_visible("72 glasses on 16 trays")
  expect tab.texts(css(".named strong"))[..3].sorted() == reds
  expect tab.texts(css("td:nth-child(2)")).join("") == "11122233"
}

test "a filled first tray goes back, and the move outlasts a reload and a new guest" {
  set_time_limit(120s)
  (tab, codes) = begin()
  obey_until(tab, "Pour tray 1")
  filled = tray(tab)
  sources = Map.of(tab.texts(css(".source")), name => (codes[name.cut(',').0], name))
  tab.click("Serve next: flight 2")
  expect filled.size == 5 and sources[codes["Sancerre 2023"]] == "Sancerre 2023, bottle 1"
  expect chores(tab).sorted()
    == filled.map(it => "Pour {it.0}'s glass of {it.1} back into {sources[it.1]}.").sorted()
  expect tab.is_visible("If you've already filled these for tray 1")
  press(tab, "Cancel")
  expect tray(tab) == filled and tab.is_visible("Undo the last cork") and not is_warned(tab)

  serve_next(tab, 2)
  expect to_open(tab).sorted() == reds and is_warned(tab)
  tab.reload()
  expect to_open(tab).sorted() == reds
  press(tab, "Undo the move")
  expect title(tab) == "Pour tray 1" and tray(tab) == filled and not is_warned(tab)

  serve_next(tab, 2)
  enter(tab, "Jules")
  var carried = List<(Text, Text)>()
  while title(tab) != "Ask for favorites" {
    expect not tab.texts(css(".corks strong")).any(name => whites.has(name.cut(',').0))
    carried.append(tray(tab))
    obey(tab)
  }

  expect codes_for("Jules", carried).sorted() == codes.values().sorted()
  expect codes_for("Jules", carried)[..3].sorted() == reds.map(name => codes[name]).sorted()
}

test "a flight can be moved at the bagging, but a sweet one only once the dry ones have begun" {
  tab = open_tab("/")
  tab.click("Begin the tasting")
  expect movable(tab) == [2]
  expect tab.texts(css(".stays-behind")) == ["It stays behind the dry flights."]
  serve_next(tab, 2)
  expect title(tab) == "Bag the bottles" and tab.texts(css(".bag-name"))[..3].sorted() == reds
  obey_until(tab, "Pour tray 2")
  expect movable(tab).is_empty() and tab.count(css(".stays-behind")) == 1
  obey_until(tab, "Pour tray 8")
  expect movable(tab).is_empty() and tab.count(css(".stays-behind")) == 0
}

fn four_flights(reveal_time: RevealTime = :at_the_end) -> BrowserTab {
  flights: List<List<Wine>> = [
    [
      Wine { id: 1, name: "Muscadet", style: :white },
      Wine { id: 2, name: "Chablis", style: :white },
    ],
    [Wine { id: 3, name: "Morgon", style: :red, bottles: 2, breathing_minutes: 30 }],
    [Wine { id: 4, name: "Chinon", style: :red }],
    [Wine { id: 5, name: "Cahors", style: :red }],
  ]

  begin_plan(Setup { lineup: Lineup(flights), guests: the_three, reveal_time })
}

// The flight and the bottles of the tray that's shown.
fn flight_and_bottles(tab: BrowserTab) -> Text {
  "{tab.texts(css(".prompt .eyebrow"))[0].cut_text(" · ").0}: {tab.texts(css(".source")).join(" + ")}"
}

// Each wine in the results, after the number of its flight.
fn results(tab: BrowserTab) -> List<Text> {
  (numbers, names) = (tab.texts(css("td:nth-child(2)")), tab.texts(css(".named strong")))
  List.filled_by(names.size, row => "{numbers[row]} {names[row]}")
}

test "a flight that's under way is finished first, and the others are numbered as they're served" {
  tab = four_flights()
  codes = bag_codes(tab)
  room = open_tab("/?view=guests")
  obey_until(tab, "Pour tray 2")
  filled = tray(tab)
  expect movable(tab) == [3, 4]
  tab.click("Serve next: flight 4")
  expect tab.texts(css("dialog .detail"))
    == ["It becomes flight 2, and the codes stay the same. Flight 1 is finished first."]
  expect tab.texts(css(".new-order strong")) == List.filled_by(4, it => "Flight {it + 1} · dry")
  expect tab.texts(css(".new-order small")) == ["Under way", "Next"]
  listed = tab.texts(css(".new-order .wines"))
  expect listed[0].split_text(" and ").list().sorted() == ["Chablis", "Muscadet"]
  expect listed[1..] == ["Cahors", "Morgon", "Chinon"] and chores(tab).is_empty()
  press(tab, "Change the order")
  expect title(tab) == "Pour tray 2" and tray(tab) == filled and not is_warned(tab)

  for index, name in ["Cahors", "Morgon", "Chinon"] {
    obey_until(tab, "Pour tray {index + 3}")
    expect flight_and_bottles(tab).cut(',').0 == "Flight {index + 2}: {name}"
    obey(tab)
    expect title(room) == "Flight {index + 2} · dry"
    expect room.texts(css(".mystery")) == ["No. {codes[name]}"]
  }

  obey_until(tab, "The results")
  expect tab.is_visible("15 glasses on 5 trays")
  expect results(tab)[2..] == ["2 Cahors", "3 Morgon", "4 Chinon"]
  end_tasting(tab)
  expect tab.texts(css(".wine-name")) == ["Muscadet", "Chablis", "Morgon", "Chinon", "Cahors"]
}

test "a later flight is served while a spare breathes" {
  tab = four_flights()
  code = bag_codes(tab)["Morgon"]
  obey_until(tab, "Pour tray 2")
  tab.click("Serve tray 2 early")
  wait(1m)
  obey_until(tab, "Pour tray 3")
  tab.click("Spoiled? Morgon, bottle 1")
  press(tab, "Rework the pours")
  wait(58500ms)
  tab.click("Opened Morgon, bottle 2")
  expect tab.texts(css(".timing")) == ["Let the wine breathe. Pour in 30:00"]

  // That was two minutes after tray 2.
  tab.click("Serve next: flight 3")
  expect tab.texts(css(".new-order small")) == ["Closed", "Next"]
  expect chores(tab)
    == the_three.map(guest => "Pour {guest}'s glass of {code} back into Morgon, bottle 2.")
  tab.click("Change the order")
  wait(1m)
  tab.click("Opened Chinon")
  expect title(tab) == "Pour tray 3" and flight_and_bottles(tab) == "Flight 2: Chinon"
  expect tab.texts(css(".timing")) == ["The guests are still tasting. Pour in 2:00"]
  wait(2m)
  for _ in 0..2 { obey(tab) }

  // Those presses took a second. The countdown ticks only once a second, and a reload makes it
  // exact.
  tab.reload()
  expect title(tab) == "Pour tray 4" and flight_and_bottles(tab) == "Flight 3: Morgon, bottle 2"
  expect tab.texts(css(".amount")) == ["3 × 50 ml"]
  expect tab.texts(css(".timing")) == ["Let the wine breathe. Pour in 26:59"]
  expect tab.texts(css(".standing"))[0] == "No. 1 · Corked"
}

test "a guest who waits starts with the flight that's now next, which keeps its added bottle" {
  tab = four_flights()
  codes = bag_codes(tab)
  obey_until(tab, "Pour tray 2")
  enter(tab, "Di")
  tab.click("Wait for flight 2")
  press(tab, "Let them in")
  add_bottle(tab, "Cahors")
  serve_next(tab, 4)
  expect codes_for("Di", carry_until(tab, "Pour tray 3")).is_empty()
  expect flight_and_bottles(tab) == "Flight 2: Cahors, bottle 1"
  expect tab.texts(css(".standing"))[..2] == ["No. 1 · 750 ml left", "No. 2 · Sealed spare"]
  expect codes_for("Di", carry_until(tab, "Ask for favorites"))
    == ["Cahors", "Morgon", "Chinon"].map(name => codes[name])
  for index, name in ["Chablis", "Cahors", "Morgon", "Chinon"] {
    obey_until(tab, "Ask for favorites")
    expect tab.is_visible("Ana prefers {codes[name]}")
    expect tab.is_visible("Di prefers {codes[name]}") == (index > 0)
    obey(tab)
  }

  obey_until(tab, "The results")
  expect tab.is_visible("18 glasses on 5 trays")
}

test "a reveal goes on through a move, with its votes" {
  tab = four_flights(reveal_time: :after_each_flight)
  code = bag_codes(tab)["Chablis"]
  obey_until(tab, "Ask for favorites")
  for guest in ["Ana", "Bo"] { tab.click("{guest} prefers {code}") }
  serve_next(tab, 3)
  expect tab.texts(css(".prompt .eyebrow")) == ["The reveal · Flight 1 · dry"]
  expect tab.texts(css(".turnout")) == ["2 of 3 chosen. Voting ends at the first bag."]
  obey_until(tab, "Pour tray 3")
  expect flight_and_bottles(tab) == "Flight 2: Chinon"
  obey_until(tab, "Take off the bags")
  expect tab.texts(css(".prompt .eyebrow")) == ["The reveal · Flight 2 · dry"]
  expect tab.texts(css(".identity")) == ["Chinon"]
  obey_until(tab, "The results")
  expect results(tab) == ["1 Chablis", "1 Muscadet", "2 Chinon", "3 Morgon", "4 Cahors"]
  expect tab.texts(css("td:nth-child(4)"))[0] == "Ana, Bo"
}

test "one sweet flight can pass another" {
  flights: List<List<Wine>> = [
    [Wine { id: 1, name: "Muscadet", style: :white }],
    [Wine { id: 2, name: "Sauternes", style: :sweet_white }],
    [Wine { id: 3, name: "Banyuls", style: :sweet_red }],
  ]

  tab = begin_plan(Setup { lineup: Lineup(flights), guests: the_three })
  obey_until(tab, "Pour tray 1")
  expect movable(tab).is_empty()
  obey(tab)
  press(tab, "Close flight 1")
  serve_next(tab, 3)
  obey_until(tab, "Pour tray 2")
  expect flight_and_bottles(tab) == "Flight 2: Banyuls"
  obey_until(tab, "Pour tray 3")
  expect flight_and_bottles(tab) == "Flight 3: Sauternes"
}

test "an open dialog stays with its wine when another window moves the flight, or undoes that" {
  tab = four_flights()
  other = open_tab("/")
  tab.click("Spoiled? Morgon, bottle 2")
  tab.click("It was good, but got spilled")
  serve_next(other, 4)
  expect tab.texts(css("dialog legend")) == ["Morgon, bottle 2"]
  press(tab, "Rework the pours")
  expect tab.texts(css(".standing"))[4] == "No. 2 · Spilled"

  serve_next(other, 4)
  tab.click("Another bottle of Chinon")
  press(other, "Undo the move")
  press(tab, "Add the bottle")
  expect tab.is_visible("Spoiled? Chinon, bottle 2") and tab.is_visible("Spoiled? Cahors")
}

test "the dialog for a move stays with its flight, and closes if another window makes that next" {
  tab = four_flights()
  other = open_tab("/")
  tab.click("Serve next: flight 3")
  serve_next(other, 4)
  expect tab.texts(css("dialog h2")) == ["Serve flight 4 next"]
  expect tab.texts(css(".new-order .wines"))[..2] == ["Chinon", "Cahors"]
  serve_next(other, 4)
  expect not tab.is_visible("Change the order")
  expect is_overtaken(tab)
  press(tab, "Undo the move")
  expect not tab.is_visible("Change the order")
}

test "a window that has missed a move doesn't record its tray for the other flight" {
  tab = four_flights()
  obey_until(tab, "Pour tray 1")
  unheard(tab, () => {
    serve_next(tab, 3)
    obey(tab)
  })

  expect flight_and_bottles(tab).starts_with("Flight 1: ")
    and flight_and_bottles(tab).contains("Muscadet")
  obey(tab)
  expect title(tab) == "Pour tray 1" and flight_and_bottles(tab) == "Flight 1: Chinon"
}

test "on a phone, the dialog fits, and the prompt of the flight that's now next comes into sight" {
  (tab, _) = begin()
  tab.resize(360, 640)
  tab.click("Serve next: flight 2")
  expect not tab.overflows_horizontally(css("html"))
    and not tab.overflows_horizontally(css("dialog"))
  expect tab.bounding_box(css("h1")).y < 0.0
  press(tab, "Change the order")
  expect title(tab) == "Open the bottles" and tab.bounding_box(css("h1")).y >= 0.0
}

test "taking back a move warns of the glasses that were filled for the other flight" {
  tab = four_flights()
  obey_until(tab, "Pour tray 1")
  serve_next(tab, 3)
  obey_until(tab, "Pour tray 1")
  serve_next(tab, 2)
  wait(1m)
  expect title(tab) == "Pour tray 1" and not is_warned(tab)
  press(tab, "Undo the move")
  expect flight_and_bottles(tab) == "Flight 1: Chinon" and is_warned(tab)
}

test "moving back lists every glass, though the two trays look alike but for their codes" {
  tab = begin_plan(two_flights(the_six))
  obey_until(tab, "Pour tray 1")
  first = glasses(tab)
  serve_next(tab, 2)
  obey_until(tab, "Pour tray 1")
  second = glasses(tab)
  expect second.map(it => (it.guest, it.ml)) == first.map(it => (it.guest, it.ml))
  wait(1m)
  expect not is_warned(tab)

  tab.click("Serve next: flight 2")
  expect chores(tab) == pouring_back(second)
  for wine in ["Morgon", "Chinon"] { expect second.count(it => it.source == wine) == 3 }
  press(tab, "Change the order")
  expect title(tab) == "Pour tray 1" and glasses(tab) == first and is_warned(tab)
  expect tab.texts(css(".source")).sorted() == ["Chablis", "Muscadet"]
}
