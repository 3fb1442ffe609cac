import ./helpers { bottle_of, minute }
import ./sample

fn night_of(journal: Journal) -> Evening { journal.replay() else panic("it hasn't begun") }

fn ready_to_pour() -> Journal {
  var journal = Journal(sample.tasting())
  journal.begin(7)
  expect journal.record(:bagged)
  for name in ["Sancerre", "Chablis", "Savennières"] {
    expect journal.record(:opened(bottle_of(night_of(journal), name), minute(0)))
  }

  journal
}

test "a saved journal gives back the same evening, and Undo the one before" {
  var journal = ready_to_pour()
  before = night_of(journal)
  expect journal.record(:served(minute(1)))
  var loaded = json.decode<Journal>(json.encode(journal))
  expect night_of(loaded) == night_of(journal) and night_of(loaded).trays_served == 1
  loaded.undo()
  expect night_of(loaded) == before
}

test "a tasting that's under way ignores a new setup, a second start and an event out of turn" {
  var journal = ready_to_pour()
  journal.change_setup(Setup { ..journal.setup, glasses: 99 })
  journal.begin(8)
  expect not journal.record(:unveiled)
  expect journal == ready_to_pour()
}

test "the guests can change until the first tray, and the codes and open bottles stay" {
  var journal = ready_to_pour()
  codes = night_of(journal).flights[0].entries.map(entry => entry.code)
  journal.change_guests(["Ana", "Bo"])
  journal.change_guests([])
  expect night_of(journal).flights[0].entries.map(entry => entry.code) == codes
  expect journal.record(:served(minute(1)))
  journal.change_guests(["Cy"])
  expect journal.setup.guests == ["Ana", "Bo"]
}

// A window compares the two to tell whether it's behind, so any difference would block its presses.
test "a journal is read back just as it was saved" (starts_at: Moment?, events: List<Event>) {
  journal = Journal { setup: Setup { ..sample.tasting(), starts_at }, seed: 7, events }
  expect json.decode<Journal>(json.encode(journal)) == journal
}
