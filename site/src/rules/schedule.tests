import ./helpers { bottle_of, follow, minute, started, the_six, the_three }
import ./lineup { Lineup }
import ./setup { RevealTime, Setup }
import ./wine { Wine }

// The first flight takes ten minutes, and the red that follows it needs an hour.
fn slow_red() -> Setup {
  whites: List<Wine> = [
    Wine { id: 1, name: "Aligoté", style: :white },
    Wine { id: 2, name: "Meursault", style: :white, bottles: 2, breathing_minutes: 20 },
  ]
  reds: List<Wine> = [Wine { id: 3, name: "Madiran", style: :red, breathing_minutes: 60 }]
  Setup { lineup: Lineup([whites, reds]), guests: the_six[..4], tray_size: 2 }
}

fn corks(night: Evening, now: Int) -> List<Text> {
  timetable(night, minute(now)).corks.map(cork => {
    "{night.entry(cork.id).wine.name} {cork.open_at.ms() / 60_000}"
  })
}

test "each cork is timed so that its wine has just breathed when its flight begins" {
  night = started(slow_red())
  expect corks(night, 0) == ["Madiran 0", "Meursault 30", "Aligoté 50"]
  expect timetable(night, minute(0)).slots.map(slot => slot.starts_at) == [minute(50), minute(60)]
  expect timetable(night, minute(0)).ends_at == minute(65)
}

test "a start time is kept if the wines can breathe by then" {
  night = started(Setup { ..slow_red(), starts_at: minute(120) })
  expect corks(night, 0) == ["Madiran 70", "Meursault 100", "Aligoté 120"]
  expect corks(night, 200) == ["Madiran 200", "Meursault 230", "Aligoté 250"]
}

test "a reveal between flights gives the next one time to breathe" {
  night = started(Setup { ..slow_red(), reveal_time: :after_each_flight })
  expect corks(night, 0) == ["Madiran 0", "Meursault 25", "Aligoté 45"]
}

test "a tray waits for the start, for the guests, and for a spare to breathe" {
  var night = started(slow_red())
  night.open(bottle_of(night, "Madiran"), minute(0))
  follow(edit night, now: minute(10))
  expect hold(night, minute(10)) == Hold { reason: :too_early, until: minute(50) }
  expect hold(night, minute(50)) is none
  night.serve_tray(minute(50))
  expect hold(night, minute(51)) is none
  night.serve_tray(minute(51))
  expect hold(night, minute(52)) == Hold { reason: :still_tasting, until: minute(56) }
  night.spoil(bottle_of(night, "Meursault"), :corked)
  expect corks(night, 53) == ["Meursault 53"]
  follow(edit night, now: minute(53))
  expect hold(night, minute(54)) == Hold { reason: :breathing, until: minute(73) }
}

test "closing a flight doesn't take its reveal out of the timetable" {
  white = Wine { id: 1, name: "Aligoté", style: :white }
  red = Wine { id: 2, name: "Morgon", style: :red, breathing_minutes: 15 }
  var night = started(Setup {
    lineup: Lineup([[white], [red]]),
    guests: ["Ana"],
    round_minutes: 15,
    reveal_time: :after_each_flight,
  })

  while night.step() != :close { follow(edit night) }
  expect corks(night, 0) == ["Morgon 15"]
  night.close_flight()
  expect corks(night, 0) == ["Morgon 15"]
}

// The example, with a tray served each minute.
fn after_trays(trays: Int) -> Evening {
  var night = started()
  while night.trays_served < trays { follow(edit night, now: minute(night.trays_served + 1)) }
  night
}

test "catching up neither waits for the pace, nor delays the room's next round or flight" {
  (trays, catch_ups) = each((2, 1), (3, 1), (4, 2), (6, 3))
  var night = after_trays(trays)
  now = minute(trays)
  room = copy night
  night.change(:arrival(["Jules", "Karim"], false))
  for _ in 0..catch_ups {
    expect night.next_tray().map(pour => pour.guest) == [9, 10] and hold(night, now) is none
    expect timetable(night, now).ends_at == timetable(room, now).ends_at
    night.serve_tray(now + 30s)
  }

  expect night.next_tray().first() == room.next_tray().first()
  expect hold(night, now) == hold(room, now)
  expect timetable(night, now).slots == timetable(room, now).slots
}

test "a guest who's back for more glasses than the room had still takes no round" {
  var night = after_trays(1)
  corked = BottleId { flight: 0, wine: night.flights[0].seats[1].had[0].wine, bottle: 0 }
  night.change(:another_bottle(0, corked.wine))
  night.change(:departure(1))
  night.spoil(corked, :corked)
  while night.step() != :close { follow(edit night, now: minute(20)) }
  ends_at = timetable(night, minute(20)).ends_at
  night.change(:comeback(1, false))
  for _ in 0..3 {
    expect hold(night, minute(21)) is none and timetable(night, minute(20)).ends_at == ends_at
    night.serve_tray(minute(21))
  }

  expect night.flights[0].rounds() == 4 and night.step() == :close
  expect timetable(night, minute(20)).ends_at == ends_at
}

type UpToThree = Int where 1 <= it <= 3
type Minutes = Int where 0 <= it <= 20
data Breather { flight: UpToThree, breathing: Minutes }

// A punctual pourer does all that's due, and gives a reveal the time that was promised for it.
fn can_go_on(night: Evening, promised: Timetable, now: Moment) -> Bool {
  match night.step() {
    :open | :done => false
    :pour => hold(night, now) is none
    :unveil => now >= (promised.slots.get(night.closed)?.starts_at else promised.ends_at)
    :bag | :wash | :close => true
  }
}

test "no time changes in an evening that's on time, and each wine breathes as long as was asked" (
  breathers: [Breather; 5],
  tray_size: UpToThree,
  round_minutes: UpToThree,
  reveal_time: RevealTime,
  start: Minutes?,
) {
  var flights = List.filled(3, List<Wine>())
  for id, wine in breathers {
    flights[wine.flight - 1].push(Wine {
      id,
      name: "{id}",
      style: :red,
      breathing_minutes: wine.breathing,
    })
  }

  var night = started(Setup {
    lineup: Lineup(flights),
    guests: the_three,
    tray_size,
    round_minutes,
    reveal_time,
    starts_at: start.map(it => minute(it)),
  })

  var now = minute(0)
  promised = timetable(night, now)
  while night.step() != :done {
    times = timetable(night, now)
    expect times.ends_at == promised.ends_at and times.corks.all(cork => promised.corks.has(cork))
    expect times.slots.all(it => night.flights[it.flight].has_begun() or promised.slots.has(it))
    for cork in times.corks.filter(it => it.open_at <= now) { night.open(cork.id, now) }
    if not can_go_on(night, promised, now) {
      now += 1m
      continue
    }

    if night.step() == :pour and not night.flights[night.closed].has_begun() {
      for entry in night.flights[night.closed].entries {
        expect entry.stock.bottles[0].opened_at == now - 1m * entry.wine.breathing_minutes
      }
    }

    follow(edit night, now: now)
  }
}
