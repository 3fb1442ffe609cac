import crc
import random
import ./helpers { bottle_of, crowd, follow, minute, night_of, started, the_three }
import ./lineup { Lineup }
import ./sample
import ./schedule

fn ready_to_pour() -> Journal {
  var journal = Journal(sample.tasting())
  journal.begin(7)
  expect journal.record(:bagged)
  for name in ["Sancerre", "Chablis", "Savennières"] {
    expect journal.record(:opened(bottle_of(night_of(journal), name), minute(0)))
  }

  journal
}

// Does as the dialog says with any filled glasses.
fn reseat(edit journal: Journal, guests: [Text], given_up: [Wine] = []) {
  filled = night_of(journal).filled_glasses().pours
  journal.change_guests(guests, given_up: given_up, cleared: filled)
}

fn serve(edit journal: Journal) -> Bool {
  journal.record(:served(minute(1)), seen: night_of(journal).labeled_tray())
}

test "a saved journal gives back the same evening, and Undo the one before" {
  var journal = ready_to_pour()
  before = night_of(journal)
  expect serve(edit journal)
  var loaded = json.decode<Journal>(json.encode(journal))
  expect night_of(loaded) == night_of(journal) and night_of(loaded).trays_served == 1
  loaded.undo()
  expect night_of(loaded) == before
}

test "a tasting that's under way ignores a new setup, a second start and an event out of turn" {
  var journal = ready_to_pour()
  journal.change_setup(Setup { ..journal.setup, glasses: 99 })
  journal.begin(8)
  expect not journal.record(:unveiled)
  expect journal == ready_to_pour()
}

test "the guests can change until the first tray, and the codes and open bottles stay" {
  var journal = ready_to_pour()
  codes = night_of(journal).flights[0].entries.map(entry => entry.code)
  reseat(edit journal, ["Ana", "Bo"])
  reseat(edit journal, [])
  expect night_of(journal).flights[0].entries.map(entry => entry.code) == codes
  expect serve(edit journal)
  reseat(edit journal, ["Cy"])
  expect journal.setup.guests == ["Ana", "Bo"]
}

// A window compares the two to tell whether it's behind, so any difference would block its presses.
test "a journal is read back just as it was saved" (starts_at: Moment?, events: List<Event>) {
  journal = Journal { setup: Setup { ..sample.tasting(), starts_at }, seed: 7, events }
  expect json.decode<Journal>(json.encode(journal)) == journal
}

// A save doesn't have the codes or the served glasses, which are worked out again. So if this
// fails, the release would change them in a tasting that's under way.
test "a journal from the first release still replays to the same codes and glasses" {
  var events: List<Event> = [:bagged]
  for wine in 0..3 {
    events.push(:opened(BottleId { flight: 0, wine, bottle: 0 }, minute(0)))
  }

  events.push(:served(minute(1)))
  events.push(:spoiled(bottle_of(started(), "Chablis"), :corked))
  for _ in 0..4 { events.push(:served(minute(2))) }
  night = night_of(Journal { setup: sample.tasting(), seed: 7, events })
  entries = night.flights.flat_map(flight => flight.entries)
  expect entries.map(it => "{it.wine.id}:{it.code}").join(" ")
    == "3:396 1:971 2:987 4:284 5:461 6:573 8:345 7:432"
  had = night.flights[0].seats.map(seat => seat.had.map(pour => "{pour.wine}").join(""))
  expect had.join(" ") == "01 10 201 210 01 10 01 10 01"
}

// Every prompt, tray and time of an evening with few glasses and many reports.
fn transcript(seed: Int) -> Text {
  var dice = random.new(seed), lines = "", now = minute(0)
  plan = Setup { ..sample.tasting(), glasses: 9 + dice.below(12), tray_size: 1 + dice.below(6) }
  var night = started(plan, seed: seed)
  while night.closed < night.flights.size {
    now += 1m
    times = schedule.timetable(night, now)
    due = schedule.hold(night, now)?.until else now
    lines.add("{night.step().name} {due} {times.ends_at}")
    for pour in night.next_tray() {
      lines.add(" {pour.guest}/{pour.wine}/{pour.bottle}/{pour.ml}")
    }

    id = BottleId { flight: night.closed, wine: dice.below(3), bottle: dice.below(2) }
    if dice.below(6) == 0 and night.is_in_play(id) {
      apply(edit night, :spoiled(id, Fault.all[dice.below(2)]))
    } else {
      follow(edit night, now: now)
    }
  }

  lines
}

// The sum was taken from the release before guests and bottles could be added.
test "journals with many reports still replay to the same prompts, trays and times" {
  expect crc.crc32(0, List.filled_by(200, seed => transcript(seed)).join("\n")) == 4065142613
}

test "a glass that stays for a later round isn't free, unless an earlier release had it poured back" {
  wines = List.filled_by(2, id => Wine { id, name: "{id}", style: :red, bottles: 4, format: :half })
  var night =
    started(Setup { lineup: Lineup([wines]), guests: the_three, pour_ml: 150, glasses: 9 })
  while night.step() != :close { follow(edit night) }
  night.spoil(BottleId { flight: 0, wine: 1, bottle: 0 }, :corked)
  night.spoil(BottleId { flight: 0, wine: 0, bottle: 1 }, :corked)
  while night.clean_glasses > 1 or night.step() != :pour { follow(edit night) }

  // The last clean glass is filled for Bo, and then Cy is owed one from an earlier round.
  id = BottleId { flight: 0, wine: 1, bottle: 1 }
  is_earlier_release = each(false, true)
  apply(edit night, if is_earlier_release { :spoiled(id, :corked) } else { :reported(id, :corked) })
  while night.step() == :open { follow(edit night) }
  expect night.step() == if is_earlier_release { :pour } else { :wash }
}

test "a reported bottle stays reported when the guests change, and what's left is shared afresh" {
  var journal = ready_to_pour()
  id = bottle_of(night_of(journal), "Sauternes")
  expect journal.record(:spoiled(id, :corked))
  sauternes = night_of(journal).entry(id).wine
  expect journal.rehearse_guests(crowd(19)) is :allowed(_, it) and it.lost == [sauternes]
  reseat(edit journal, crowd(19))
  expect journal.setup.guests.size == 9
  reseat(edit journal, crowd(19), given_up: [sauternes])
  expect night_of(journal).entry(id).stock.pour_ml is none
  reseat(edit journal, crowd(18))
  expect night_of(journal).entry(id).stock.pour_ml == 20
}

test "a latecomer costs a wine only if it's given up" {
  var journal = ready_to_pour()
  expect serve(edit journal)
  arrival = Event.changed(:arrival(crowd(17), true))
  jurancon = night_of(journal).entry(bottle_of(night_of(journal), "Jurançon")).wine
  expect not journal.record(arrival) and night_of(journal).guests.size == 9
  expect journal.record(arrival, given_up: [jurancon]) and night_of(journal).guests.size == 26
}

test "a saved event that's out of turn is skipped, and the later ones still count" {
  var journal = ready_to_pour()
  before = night_of(journal)
  journal.events.insert(1, :unveiled)
  journal.events.insert(1, :spoiled(BottleId { flight: 0, wine: 9, bottle: 0 }, :corked))
  expect night_of(journal) == before
}

test "moves are saved, and a bottle stays with its wine even when the guests then change" {
  var journal = ready_to_pour()
  expect journal.record(:reported(bottle_of(night_of(journal), "Chinon"), :corked))
  before = night_of(journal)
  expect journal.record(:moved(1))
  chablis = bottle_of(night_of(journal), "Chablis")
  expect journal.record(:changed(:another_bottle(chablis.flight, chablis.wine)))
  var loaded = json.decode<Journal>(json.encode(journal))
  reseat(edit loaded, ["Ana", "Bo"])
  night = night_of(loaded)
  expect night.planned_places == [1, 0, 2] and night.guests == ["Ana", "Bo"]
  expect night.entry(bottle_of(night, "Chinon")).is_corked(0)
  expect night.entry(chablis).stock.bottles.map(it => it.opened_at) == [some(minute(0)), none]
  for _ in 0..2 { journal.undo() }
  expect night_of(journal) == before
}

// The release before flights could be moved wrote this, and gave these codes and this tray.
test "a tasting that was saved before there were moves carries on, and can have one" {
  wines = [
    `[{"id":1,"name":"Muscadet","note":"","style":"white","bottles":1,"format":"standard","breathing_minutes":0}]`,
    `[{"id":2,"name":"Morgon","note":"","style":"red","bottles":2,"format":"standard","breathing_minutes":0}]`,
    `[{"id":3,"name":"Chinon","note":"","style":"red","bottles":1,"format":"standard","breathing_minutes":0}]`,
  ]
  service = `"guests":["Ana","Bo"],"glasses":24,"tray_size":6,"pour_ml":50,"round_minutes":5,"reveal_time":"at_the_end"`
  events = [
    `"bagged"`,
    `{"opened":[{"flight":0,"wine":0,"bottle":0},"1970-01-01T00:00:00.000Z"]}`,
    `{"served":"1970-01-01T00:01:00.000Z"}`,
    `{"reported":[{"flight":1,"wine":0,"bottle":0},"corked"]}`,
    `{"changed":{"another_bottle":[2,0]}}`,
    `{"changed":{"arrival":[["Di"],true]}}`,
    `"closed_flight"`,
    `{"opened":[{"flight":1,"wine":0,"bottle":1},"1970-01-01T00:02:00.000Z"]}`,
  ]

  var journal = json.decode<Journal>(
    "\{\"setup\":\{\"lineup\":[{wines.join(",")}],{service}\},\"seed\":7,\"events\":[{events.join(",")}]\}"
  )

  night = night_of(journal)
  expect night.flights.map(flight => flight.entries[0].code) == [971, 987, 396]
  expect night.next_tray().map(it => "{it.guest}/{it.bottle}/{it.ml}")
    == ["0/1/50", "1/1/50", "2/1/50"]
  expect journal.record(:moved(2))
  expect night_of(journal).flights == [0, 2, 1].map(index => night.flights[index])
}

test "a filled glass stays through a change of guests and an Undo, unless its flight is put off" {
  var journal = ready_to_pour()
  filled = night_of(journal).filled_glasses().pours
  without_amelie = copy journal.setup.guests[1..]
  journal.change_guests(without_amelie)
  expect journal == ready_to_pour()

  journal.change_guests(journal.setup.guests + ["Jules"])
  journal.undo()
  var loaded = json.decode<Journal>(json.encode(journal))
  expect night_of(loaded).step() == :open and night_of(loaded).filled_glasses().pours == filled

  expect loaded.record(:moved(1))
  for name in ["Morgon", "Chinon", "Saint-Joseph"] {
    expect loaded.record(:opened(bottle_of(night_of(loaded), name), minute(0)))
  }

  loaded.change_guests(sample.tasting().guests)
  for _ in 0..3 { loaded.undo() }
  expect night_of(loaded).filled_glasses().pours.size == 5
  loaded.undo()
  expect night_of(loaded).filled_glasses().pours.is_empty()
}
