import ./helpers { bottle_of, follow, started }
import ./lineup { Lineup }
import ./sample
import ./wine { Format, Style }

// The first letter of each step in the backroom.
fn steps(glasses: Int) -> Text {
  var night = started(Setup { ..sample.tasting(), glasses }), letters = ""
  while night.closed < night.flights.size {
    letters.add(night.step().name.first_bytes(1))
    follow(edit night)
  }

  letters
}

test "glasses are washed between flights if there are enough, and else between rounds" {
  expect steps(72) == "oppppppc" + "oppppppc" + "oppppc"
  expect steps(71) == "oppppppc" + "oppppppc" + "owppppc"
  expect steps(48) == "oppppppc" + "owppppppc" + "oppppc"
  expect steps(14) == "oppwppwppc" + "owppwppwppc" + "owppwppc"
}

test "nothing can be done out of turn" {
  var night = started()
  expect night.serve_tray(Moment.epoch()) fails OutOfTurn {}
  expect night.close_flight() fails OutOfTurn {}
  expect night.spoil(bottle_of(night, "Chablis", bottle: 1), :corked) fails OutOfTurn {}
  while night.closed == 0 { follow(edit night) }
  expect night.spoil(bottle_of(night, "Sancerre"), :corked) fails OutOfTurn {}
}

test "each wine has its own code" {
  expect Set.of(started().flights.flat_map(flight => flight.entries.map(it => it.code))).size == 8
}

test "the most wines that a tasting can have still get a code each" (seed: Int) {
  wines = List.filled_by(84, id => Wine { id, name: "Wine {id}", style: :red })
  flights: List<List<Wine>> = [wines[..1], wines[1..50], wines[50..53], wines[53..]]
  night = begin(Setup { lineup: Lineup(flights), guests: ["Ana"] }, seed) else panic("it's refused")
  expect Set.of(night.flights.flat_map(flight => flight.entries.map(it => it.code))).size == 84
}

test "over many tastings, neither a wine's code nor its place on the shelf gives it away" {
  nights = List.filled_by(600, seed => started(seed: seed))

  // The three whites can stand in six orders, so each should come about 100 times.
  var shelves = Map<List<Int>, Int>()
  for night in nights {
    shelves.get_or_insert(night.flights[0].entries.map(it => it.wine.id), 0) += 1
  }

  expect shelves.size == 6 and shelves.all((_, times) => 70 <= times <= 130)

  // 600 fair draws from the 504 possible codes give about 350 different ones.
  for wine in sample.tasting().lineup.wines() {
    expect Set.of(nights.map(night => night.entry(bottle_of(night, wine.name)).code)).size >= 320
  }
}

type Few = Int where 0 <= it <= 2
type Crowd = Int where 1 <= it <= 18
data Purchase { flight: Few, spares: Few, style: Style, format: Format }
data Mishap { after_steps: Crowd, flight: Few, wine: Few, bottle: Few, fault: Fault }

// What someone who stood at the backroom's door would have written down.
data Carried { guest: Size, from: BottleId, ml: Int }

fn watch_step(edit night: Evening, edit carried: List<Carried>) {
  if night.step() == :pour {
    tray = night.next_tray()
    expect 1 <= tray.size <= min(night.setup.tray_size, night.clean_glasses)
    for pour in tray {
      from = BottleId { flight: night.closed, wine: pour.wine, bottle: pour.bottle }
      source = night.entry(from).stock.bottles[pour.bottle]
      expect source.opened_at is not none and source.fault is none
      carried.push(Carried { guest: pour.guest, from, ml: pour.ml })
    }
  }

  follow(edit night)
}

fn expect_rules_kept(night: Evening, carried: [Carried]) {
  sweetness = carried.map(glass => night.entry(glass.from).wine.style.is_sweet)
  expect sweetness == sweetness.sorted()
  for entry in night.flights.flat_map(flight => flight.entries) {
    glasses = carried.filter(glass => night.entry(glass.from).code == entry.code)
    for bottle in 0..entry.wine.bottles {
      expect glasses.filter(it => it.from.bottle == bottle).sum(it => it.ml) <= entry.wine.format.ml
    }

    if not entry.stock.is_available() { continue }
    drinkers = glasses.filter(it => not entry.is_corked(it.from.bottle)).map(it => Int(it.guest))
    expect drinkers.sorted() == List.filled_by(night.setup.guests.size, guest => Int(guest))
  }
}

test "the trays keep the rules, whatever goes wrong" (
  purchases: [Purchase; 6],
  guests: Crowd,
  extra_glasses: Crowd,
  tray_size: Crowd,
  mishaps: List<Mishap>,
) {
  var flights = List.filled(3, List<Wine>())
  for id, bought in purchases {
    flights[bought.flight].push(Wine {
      id,
      name: "{id}",
      style: bought.style,
      bottles: bought.spares + 1,
      format: bought.format,
    })
  }

  var carried = List<Carried>()
  var night = started(Setup {
    lineup: Lineup(flights),
    guests: List.filled_by(guests, guest => "{guest}"),
    glasses: guests + extra_glasses - 1,
    tray_size,
  })

  for mishap in mishaps {
    for _ in 0..mishap.after_steps % 5 { watch_step(edit night, edit carried) }
    id = BottleId {
      flight: night.closed + mishap.flight / 2,
      wine: mishap.wine,
      bottle: mishap.bottle,
    }

    if night.is_in_play(id) { night.spoil(id, mishap.fault) }
  }

  while night.step() != :done { watch_step(edit night, edit carried) }
  expect_rules_kept(night, carried)
}
