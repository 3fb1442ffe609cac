// Serving another flight next.
import ./evening { Evening, OutOfTurn }
import ./helpers { bottle_of, crowd, follow, minute, started, the_three }
import ./lineup { Lineup }
import ./schedule
import ./setup { Setup }
import ./wine { Style, Wine }

// Each flight has one wine, which is named by a letter.
fn lettered(styles: [Style]) -> Setup {
  flights: List<List<Wine>> = List.filled_by(styles.size, id => {
    [Wine { id, name: ["A", "B", "C", "D", "E"][id], style: styles[id] }]
  })

  Setup { lineup: Lineup(flights), guests: the_three, tray_size: 2 }
}

fn order(night: Evening) -> Text { night.flights.map(it => it.entries[0].wine.name).join("") }

fn movable(night: Evening) -> Text {
  all: List<Size> = List.filled_by(night.flights.size, index => index)
  all
    .filter(it => night.can_serve_next(it))
    .map(it => night.flights[it].entries[0].wine.name)
    .join("")
}

fn serve_until(edit night: Evening, trays: Int) {
  while night.trays_served < trays { follow(edit night) }
}

test "the chosen flight goes behind the one that's under way, and the others keep their order" {
  var night = started(lettered([:red, :red, :red, :red, :red]))
  night.serve_next(3)
  expect order(night) == "DABCE"
  serve_until(edit night, 1)
  night.serve_next(4)
  expect order(night) == "DEABC"
  serve_until(edit night, 2)
  night.close_flight()
  night.serve_next(3)
  expect order(night) == "DBEAC" and night.planned_places == [3, 1, 4, 0, 2]
  for refused in [0, 1, 5] { expect night.serve_next(refused) fails OutOfTurn {} }
}

test "a sweet flight can be served next only once every dry one has begun" {
  var night = started(lettered([:white, :red, :sweet_white, :sweet_red]))
  expect movable(night) == "B"
  expect night.serve_next(2) fails OutOfTurn {}
  serve_until(edit night, 1)
  expect movable(night) == ""
  serve_until(edit night, 3)
  expect movable(night) == "D"
  while night.step() != :done { follow(edit night) }
  expect movable(night) == ""
}

test "a flight with no wine left can be put off until there's a bottle, but not behind a sweet one" {
  var night = started(lettered([:white, :red, :sweet_white]))
  night.spoil(bottle_of(night, "A"), :corked)
  expect night.step() == :close
  night.serve_next(1)
  serve_until(edit night, 1)
  expect order(night) == "BAC" and movable(night) == ""
  night.change(:another_bottle(1, 0))
  serve_until(edit night, 4)
  expect night.flights[1].voters() == [0, 1, 2]
}

test "a move leaves a pour as it is, even one that a change would let grow" {
  scarce = Wine { id: 9, name: "Scarce", style: :red, bottles: 2, format: :half }
  plan = lettered([:red, :red])
  var night = started(Setup {
    lineup: Lineup([[scarce]] + plan.lineup.flights),
    guests: crowd(5),
    pour_ml: 150,
    tray_size: 3,
  })

  // The first bottle gives three glasses of 125 ml, so the second could give two of 150 ml.
  serve_until(edit night, 1)
  night.serve_next(2)
  expect night.next_tray().map(pour => pour.ml) == [125, 125]
  night.change(:another_bottle(1, 0))
  expect night.next_tray().map(pour => pour.ml) == [150, 150]
}

test "the washing follows the new order" {
  wines = List.filled_by(5, id => Wine { id, name: "{id}", style: :red })
  flights: List<List<Wine>> = [wines[..2], wines[2..4], wines[4..]]
  var night = started(Setup { lineup: Lineup(flights), guests: the_three, glasses: 9 })
  while night.step() != :wash { follow(edit night) }
  night.serve_next(2)
  follow(edit night)
  expect night.step() == :pour and night.clean_glasses == 3
  while night.closed < 2 { follow(edit night) }
  expect night.step() == :wash
}

test "the timetable follows the new order, and an open bottle keeps the time that it has breathed" {
  slow = Wine { id: 9, name: "Madiran", style: :red, breathing_minutes: 30 }
  plan = lettered([:red, :red])
  var night = started(Setup { ..plan, lineup: Lineup([[slow]] + plan.lineup.flights) })
  night.open(bottle_of(night, "Madiran"), minute(0))
  night.serve_next(1)
  night.serve_next(2)
  times = schedule.timetable(night, minute(12))
  expect times.slots.map(slot => slot.starts_at) == [minute(20), minute(25), minute(30)]
  expect times.corks.map(cork => night.entry(cork.id).wine.name) == ["B", "A"]
}
