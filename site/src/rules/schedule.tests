import ./helpers { bottle_of, follow, minute, started }
import ./lineup { Lineup }
import ./setup { Setup }
import ./wine { Wine }

// The first flight takes ten minutes, and the red that follows it needs an hour.
fn slow_red() -> Setup {
  whites: List<Wine> = [
    Wine { id: 1, name: "Aligoté", style: :white },
    Wine { id: 2, name: "Meursault", style: :white, bottles: 2, breathing_minutes: 20 },
  ]
  reds: List<Wine> = [Wine { id: 3, name: "Madiran", style: :red, breathing_minutes: 60 }]
  Setup { lineup: Lineup([whites, reds]), guests: ["Ana", "Bo", "Cy", "Di"], tray_size: 2 }
}

fn corks(night: Evening, now: Int) -> List<Text> {
  timetable(night, minute(now)).corks.map(cork => {
    "{night.entry(cork.id).wine.name} {cork.open_at.ms() / 60_000}"
  })
}

test "each cork is timed so that its wine has just breathed when its flight begins" {
  night = started(slow_red())
  expect corks(night, 0) == ["Madiran 0", "Meursault 30", "Aligoté 50"]
  expect timetable(night, minute(0)).slots.map(slot => slot.starts_at) == [minute(50), minute(60)]
  expect timetable(night, minute(0)).ends_at == minute(65)
}

test "a start time is kept if the wines can breathe by then" {
  night = started(Setup { ..slow_red(), starts_at: minute(120) })
  expect corks(night, 0) == ["Madiran 70", "Meursault 100", "Aligoté 120"]
  expect corks(night, 200) == ["Madiran 200", "Meursault 230", "Aligoté 250"]
}

test "a reveal between flights gives the next one time to breathe" {
  night = started(Setup { ..slow_red(), reveal_time: :after_each_flight })
  expect corks(night, 0) == ["Madiran 0", "Meursault 25", "Aligoté 45"]
}

test "a tray waits for the start, for the guests, and for a spare to breathe" {
  var night = started(slow_red())
  night.open(bottle_of(night, "Madiran"), minute(0))
  follow(edit night, now: minute(10))
  expect hold(night, minute(10)) == Hold { reason: :too_early, until: minute(50) }
  expect hold(night, minute(50)) is none
  night.serve_tray(minute(50))
  expect hold(night, minute(51)) is none
  night.serve_tray(minute(51))
  expect hold(night, minute(52)) == Hold { reason: :still_tasting, until: minute(56) }
  night.spoil(bottle_of(night, "Meursault"), :corked)
  expect corks(night, 53) == ["Meursault 53"]
  follow(edit night, now: minute(53))
  expect hold(night, minute(54)) == Hold { reason: :breathing, until: minute(73) }
}

test "closing a flight doesn't take its reveal out of the timetable" {
  white = Wine { id: 1, name: "Aligoté", style: :white }
  red = Wine { id: 2, name: "Morgon", style: :red, breathing_minutes: 15 }
  var night = started(Setup {
    lineup: Lineup([[white], [red]]),
    guests: ["Ana"],
    round_minutes: 15,
    reveal_time: :after_each_flight,
  })

  while night.step() != :close { follow(edit night) }
  expect corks(night, 0) == ["Morgon 15"]
  night.close_flight()
  expect corks(night, 0) == ["Morgon 15"]
}
