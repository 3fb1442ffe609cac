// What a tasting will take, if no bottle is spoiled.
import ./evening { BottleId, Evening }
import ./schedule
import ./setup { Setup }

// `lead` is the time from the first cork to the first tray.
pub data Figures { glasses: Int, trays: Int, washes: Int, lead: Duration, length: Duration }

// The figures come from a rehearsal, so they can't disagree with the evening itself. Returns none
// if the setup has a problem.
pub fn of(setup: Setup) -> Figures? {
  if not setup.problems().is_empty() { return none }
  now = Moment.epoch()
  var night = try evening.begin(Setup { ..setup, starts_at: none }, 0), washes = 0
  times = schedule.timetable(night, now)
  start = (try times.slots.first()).starts_at
  glasses = night.flights.sum(flight => flight.glasses_to_come())
  while night.closed < night.flights.size {
    if night.step() == :wash { washes += 1 }
    follow(edit night, now) catch _ { panic("the evening refused its own step") }
  }

  Figures {
    glasses,
    trays: night.trays_served,
    washes,
    lead: start - now,
    length: times.ends_at - start,
  }
}

// Does what the current step asks for.
pub fn follow(edit night: Evening, now: Moment) {
  match night.step() {
    :bag => night.bag()
    :open => for wine, entry in copy night.flights[night.closed].entries {
      for bottle in entry.stock.bottles_to_open() {
        night.open(BottleId { flight: night.closed, wine, bottle }, now)
      }
    }
    :wash => night.wash()
    :pour => night.serve_tray(now)
    :close => night.close_flight()
    :unveil => night.unveil() catch _ { night.end_reveal() }
    :done => {}
  }
}
