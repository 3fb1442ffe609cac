import ./bottle { PourMl }
import ./helpers { Carried, Crowd, Few, Purchase, bottle_of, crowd, drawn_plan, follow, started }
import ./lineup { Lineup }
import ./sample
import ./setup { RevealTime }
import ./wine

// The first letter of each step in the backroom.
fn steps(glasses: Int) -> Text {
  var night = started(Setup { ..sample.tasting(), glasses }), letters = ""
  while night.closed < night.flights.size {
    letters.add(night.step().name.first_bytes(1))
    follow(edit night)
  }

  letters
}

test "glasses are washed between flights if there are enough, and else between rounds" {
  expect steps(72) == "oppppppc" + "oppppppc" + "oppppc"
  expect steps(71) == "oppppppc" + "oppppppc" + "owppppc"
  expect steps(48) == "oppppppc" + "owppppppc" + "oppppc"
  expect steps(14) == "oppwppwppc" + "owppwppwppc" + "owppwppc"
}

test "nothing can be done out of turn" {
  var night = started()
  expect night.serve_tray(Moment.epoch()) fails OutOfTurn {}
  expect night.close_flight() fails OutOfTurn {}
  expect night.spoil(bottle_of(night, "Chablis", bottle: 1), :corked) fails OutOfTurn {}
  while night.closed == 0 { follow(edit night) }
  expect night.spoil(bottle_of(night, "Sancerre"), :corked) fails OutOfTurn {}
}

fn at_tray(tray: Int) -> Evening {
  var night = started()
  while night.trays_served < tray - 1 or night.step() != :pour { follow(edit night) }
  night
}

test "a change that the evening doesn't allow is refused" {
  var night = at_tray(1)
  expect night.change(:arrival(["Jules"], false)) fails OutOfTurn {}
  expect night.change(:departure(0)) fails OutOfTurn {}
  night = at_tray(7)
  expect night.change(:another_bottle(0, 0)) fails OutOfTurn {}
  expect night.change(:arrival(["Jules"], true)) fails OutOfTurn {}
  night = at_tray(14)
  night.change(:departure(7))
  refused: List<Change> = [
    :departure(7),
    :departure(9),
    :comeback(0, false),
    :comeback(7, true),
    :arrival([], false),
    :arrival(["hugo"], false),
    :arrival(["Jules", "Jules"], false),
    :arrival(crowd(41), false),
  ]

  for change in refused { expect night.change(change) fails OutOfTurn {} }
  night.change(:arrival(crowd(40), false))
  expect night.change(:comeback(7, false)) fails OutOfTurn {}
  while night.closed < 3 { follow(edit night) }
  expect night.change(:departure(0)) fails OutOfTurn {}
}

test "a crowd catches up a round at a time, and nobody else's order changes" {
  var night = at_tray(3)
  night.change(:arrival(["Jules"], false))
  while night.flights[0].round() < 2 { follow(edit night) }
  before = copy night.flights[0].seats
  night.change(:arrival(crowd(7), false))
  expect night.flights[0].seats[..10] == before
  var trays = List<List<Size>>()
  while night.flights[0].is_catching_up() {
    if night.step() == :pour { trays.push(night.next_tray().map(pour => pour.guest)) }
    follow(edit night)
  }

  expect trays == [[10, 11, 12, 13], [14, 15, 16], [10, 11, 12, 13], [14, 15, 16]]
}

test "glasses that wait for the room can't be used for catching up" {
  var night = started(Setup { ..sample.tasting(), glasses: 10, tray_size: 9 })
  while night.trays_served < 2 or night.step() != :pour { follow(edit night) }
  night.change(:arrival(["Jules"], false))
  night.serve_tray(Moment.epoch())
  expect night.clean_glasses == 9 and night.step() == :wash
}

test "each wine has its own code" {
  expect Set.of(started().flights.flat_map(flight => flight.entries.map(it => it.code))).size == 8
}

test "the most wines that a tasting can have still get a code each" (seed: Int) {
  wines = List.filled_by(84, id => Wine { id, name: "Wine {id}", style: :red })
  flights: List<List<Wine>> = [wines[..1], wines[1..50], wines[50..53], wines[53..]]
  night = begin(Setup { lineup: Lineup(flights), guests: ["Ana"] }, seed) else panic("it's refused")
  expect Set.of(night.flights.flat_map(flight => flight.entries.map(it => it.code))).size == 84
}

test "over many tastings, neither a wine's code nor its place on the shelf gives it away" {
  nights = List.filled_by(600, seed => started(seed: seed))

  // The three whites can stand in six orders, so each should come about 100 times.
  var shelves = Map<List<Int>, Int>()
  for night in nights {
    shelves.get_or_insert(night.flights[0].entries.map(it => it.wine.id), 0) += 1
  }

  expect shelves.size == 6 and shelves.all((_, times) => 70 <= times <= 130)

  // 600 fair draws from the 504 possible codes give about 350 different ones.
  for wine in sample.tasting().lineup.wines() {
    expect Set.of(nights.map(night => night.entry(bottle_of(night, wine.name)).code)).size >= 320
  }
}

data Mishap { after_steps: Crowd, flight: Few, wine: Few, bottle: Few, fault: Fault }

fn watch_step(edit night: Evening, edit carried: List<Carried>) {
  if night.step() == :pour {
    tray = night.next_tray()
    expect 1 <= tray.size <= min(night.setup.tray_size, night.clean_glasses)
    for pour in tray {
      from = BottleId { flight: night.closed, wine: pour.wine, bottle: pour.bottle }
      source = night.entry(from).stock.bottles[pour.bottle]
      expect source.opened_at is not none and source.fault is none
      carried.push(Carried { guest: pour.guest, from, ml: pour.ml })
    }
  }

  follow(edit night)
}

fn expect_rules_kept(night: Evening, carried: [Carried]) {
  sweetness = carried.map(glass => night.entry(glass.from).wine.style.is_sweet)
  expect sweetness == sweetness.sorted()
  for entry in night.flights.flat_map(flight => flight.entries) {
    glasses = carried.filter(glass => night.entry(glass.from).code == entry.code)
    for bottle in 0..entry.wine.bottles {
      expect glasses.filter(it => it.from.bottle == bottle).sum(it => it.ml) <= entry.wine.format.ml
    }

    if not entry.stock.is_available() { continue }
    drinkers = glasses.filter(it => not entry.is_corked(it.from.bottle)).map(it => Int(it.guest))
    expect drinkers.sorted() == List.filled_by(night.setup.guests.size, guest => Int(guest))
  }
}

// Each guest's wines in a flight, in the order that they came, of those that count in the end.
fn orders_carried(night: Evening, flight: Size, carried: [Carried]) -> List<List<Size>> {
  var orders = List.filled(night.setup.guests.size, List<Size>())
  for glass in carried {
    entry = night.entry(glass.from)
    counts = entry.stock.is_available() and not entry.is_corked(glass.from.bottle)
    if glass.from.flight == flight and counts { orders[glass.guest].push(glass.from.wine) }
  }

  orders
}

// How many guests had each of the wines at this place, from the fewest to the most.
fn shares(orders: [List<Size>], wines: [Size], place: Size) -> List<Int> {
  wines.map(wine => Int(orders.count(order => order.get(place) == wine))).sorted()
}

// `drunk` is how many glasses had gone out when the flight's last bad bottle was reported.
fn expect_balance(night: Evening, flight: Size, carried: [Carried], drunk: Size) {
  wines = night.flights[flight].available()
  if wines.is_empty() { return }
  orders = orders_carried(night, flight, carried)
  if not carried[..drunk].any(glass => glass.from.flight == flight) {
    for place in 0..wines.size {
      times = shares(orders, wines, place)
      expect times[wines.size - 1] - times[0] <= 1
    }
  }

  // At best, each guest who had no good glass yet starts with the wine that's been first the least.
  settled = orders_carried(night, flight, carried[..drunk])
  var fairest = shares(settled, wines, 0)
  for _ in 0..settled.count(order => order.is_empty()) {
    fairest[0] += 1
    fairest.sort()
  }

  expect shares(orders, wines, 0) == fairest
}

test "the trays keep the rules, whatever goes wrong" (
  purchases: [Purchase; 6],
  guests: Crowd,
  extra_glasses: Crowd,
  tray_size: Crowd,
  mishaps: List<Mishap>,
  pour_ml: PourMl,
  reveal_time: RevealTime,
  seed: Int,
) {
  plan = drawn_plan(purchases, guests, extra_glasses, tray_size, pour_ml, reveal_time)
  var night = started(plan, seed: seed), carried = List<Carried>()
  var drunk_at_report = List.filled(night.flights.size, Size(0))
  for mishap in mishaps {
    for _ in 0..mishap.after_steps % 5 { watch_step(edit night, edit carried) }
    id = BottleId {
      flight: night.closed + mishap.flight / 2,
      wine: mishap.wine,
      bottle: mishap.bottle,
    }

    if night.is_in_play(id) {
      night.spoil(id, mishap.fault)
      drunk_at_report[id.flight] = carried.size
    }
  }

  while night.step() != :done { watch_step(edit night, edit carried) }
  expect_rules_kept(night, carried)
  for flight, drunk in drunk_at_report { expect_balance(night, flight, carried, drunk) }
}

test "whenever a bottle is reported, the first glasses are shared as evenly as they still can be" {
  wines =
    List.filled_by(each(2..6), id => Wine { id, name: "{id}", style: :red, bottles: 1 + id % 2 })
  guests = crowd(each(1, 5, 7, 12, 20, 36))
  var night = started(Setup { lineup: Lineup([wines]), guests, glasses: 60, tray_size: 3 })
  var carried = List<Carried>()
  for _ in 0..each(0..11) {
    if night.step() != :close { watch_step(edit night, edit carried) }
  }

  drunk = carried.size
  night.spoil(bottle_of(night, each("0", "1")), each(Fault.corked, :spilled))
  while night.step() != :done { watch_step(edit night, edit carried) }
  expect_rules_kept(night, carried)
  expect_balance(night, 0, carried, drunk)
}
