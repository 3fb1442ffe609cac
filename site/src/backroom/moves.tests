import test_tabs { BrowserTab, css, open_tab, wait }
import ../rules/lineup { Lineup }
import ../rules/setup { RevealTime, Setup }
import ../rules/wine { Wine }
import ./pourer {
  bag_codes, begin, begin_plan, carry_until, chores, codes_for, is_warned, obey, obey_until, press,
  title, tray,
}

with test_tabs

const whites: List<Text> = ["Chablis 2022", "Sancerre 2023", "Savennières 2021"]
const reds: List<Text> = ["Chinon 2020", "Morgon 2022", "Saint-Joseph 2021"]

fn serve_next(tab: BrowserTab, flight: Int) {
  tab.click("Serve next: flight {flight}")
  press(tab, "Change the order")
}

// The numbers of the flights that have the button.
fn movable(tab: BrowserTab) -> List<Int> {
  numbers: List<Int> = [1, 2, 3, 4]
  numbers.filter(number => tab.is_visible("Serve next: flight {number}"))
}

// The wines that the prompt asks to have opened.
fn to_open(tab: BrowserTab) -> List<Text> {
  tab.texts(css(".prompt .corks strong")).map(name => "{name.cut(',').0}")
}

fn orders(tab: BrowserTab, flight: Int) -> List<Text> {
  tab.click("Flight {flight}")
  tab.texts(css(".serving"))
}

test "the reds go first with the same codes and orders, and are revealed first" {
  set_time_limit(120s)
  (tab, codes) = begin()
  (white_orders, red_orders) = (orders(tab, 1), orders(tab, 2))
  serve_next(tab, 2)
  expect white_orders.size == 27 and orders(tab, 1) == red_orders and orders(tab, 2) == white_orders
  expect tab.texts(css(".prompt .eyebrow")) == ["Flight 1 · dry"] and not is_warned(tab)
  expect to_open(tab) == ["Saint-Joseph 2021", "Chinon 2020", "Morgon 2022"]
  expect tab.texts(css(".prompt .corks .code")) == to_open(tab).map(name => codes[name])
  expect tab.texts(css(".prompt .corks small"))[0] == "Now · breathes 15 min"
  obey(tab)

  // Each of the others falls due five minutes after the last.
  for minutes in [10, 5] {
    wait(295s)
    expect tab.texts(css(".prompt .corks small"))[0].starts_with("At ")
    wait(5s)
    expect tab.texts(css(".prompt .corks small"))[0] == "Now · breathes {minutes} min"
    obey(tab)
  }

  obey_until(tab, "Ask for favorites")
  for _ in reds { obey(tab) }
  expect tab.texts(css(".identity")).sorted() == reds
  obey_until(tab, "The results")
  expect tab.is_visible("72 glasses on 16 trays")
  expect tab.texts(css(".named strong"))[..3].sorted() == reds
  expect tab.texts(css("td:nth-child(2)")).join("") == "11122233"
}

test "a filled first tray goes back, and the move outlasts a reload and a new guest" {
  set_time_limit(120s)
  (tab, codes) = begin()
  obey_until(tab, "Pour tray 1")
  filled = tray(tab)
  sources = Map.of(tab.texts(css(".source")), name => (codes[name.cut(',').0], name))
  tab.click("Serve next: flight 2")
  expect filled.size == 5 and sources[codes["Sancerre 2023"]] == "Sancerre 2023, bottle 1"
  expect chores(tab).sorted()
    == filled.map(it => "Pour {it.0}'s glass of {it.1} back into {sources[it.1]}.").sorted()
  expect tab.is_visible("If you've already filled these for tray 1")
  press(tab, "Cancel")
  expect tray(tab) == filled and tab.is_visible("Undo the last cork") and not is_warned(tab)

  serve_next(tab, 2)
  expect to_open(tab).sorted() == reds and is_warned(tab)
  tab.reload()
  expect to_open(tab).sorted() == reds
  press(tab, "Undo the move")
  expect title(tab) == "Pour tray 1" and tray(tab) == filled

  serve_next(tab, 2)
  tab.type("Guests' names", "Jules")
  tab.press("enter")
  var carried = List<(Text, Text)>()
  while title(tab) != "Ask for favorites" {
    expect not tab.texts(css(".corks strong")).any(name => whites.has(name.cut(',').0))
    carried.append(tray(tab))
    obey(tab)
  }

  expect codes_for("Jules", carried).sorted() == codes.values().sorted()
  expect codes_for("Jules", carried)[..3].sorted() == reds.map(name => codes[name]).sorted()
}

test "a flight can be moved at the bagging, but a sweet one only once the dry ones have begun" {
  tab = open_tab("/")
  tab.click("Begin the tasting")
  expect movable(tab) == [2]
  expect tab.texts(css(".stays-behind")) == ["It stays behind the dry flights."]
  serve_next(tab, 2)
  expect title(tab) == "Bag the bottles" and tab.texts(css(".bag-name"))[..3].sorted() == reds
  obey_until(tab, "Pour tray 2")
  expect movable(tab).is_empty() and tab.count(css(".stays-behind")) == 1
  obey_until(tab, "Pour tray 8")
  expect movable(tab).is_empty() and tab.count(css(".stays-behind")) == 0
}
