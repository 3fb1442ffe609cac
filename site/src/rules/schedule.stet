// When each cork should come out. It's all worked out afresh from the present, so a tasting that
// runs late takes its timetable with it.
import ./evening { BottleId, Evening }
import ./flight { Entry, Flight }

pub data Cork { key id: BottleId, open_at: Moment }
pub data Slot { key flight: Size, starts_at: Moment }

// It has the flights that aren't over, and the bottles that they still need, soonest first.
pub data Timetable { slots: List<Slot>, corks: List<Cork>, ends_at: Moment }

// When a bottle will have breathed, supposing that a sealed one is opened now.
pub fn ready_at(entry: Entry, bottle: Size, now: Moment) -> Moment {
  (entry.stock.bottles[bottle].opened_at else now) + entry.wine.breathing()
}

fn flight_ready_at(flight: Flight, now: Moment) -> Moment {
  times = flight.entries.flat_map(entry => {
    entry.stock.needed_bottles().map(bottle => ready_at(entry, bottle, now))
  })

  times.max() else now
}

// A reveal between flights counts as one more round.
fn time_for_reveal(evening: Evening) -> Duration {
  if evening.setup.reveal_time == :after_each_flight { evening.setup.round_time() } else { 0s }
}

// How long a flight's reveal will take, with the rounds that haven't begun.
fn time_left(evening: Evening, flight: Flight) -> Duration {
  evening.setup.round_time() * flight.rounds_to_come() + time_for_reveal(evening)
}

// The first tray waits for the slowest wine of all, so that guests don't wait between flights.
fn next_round_at(evening: Evening, now: Moment) -> Moment {
  if evening.last_tray_at is some(last) {
    unveiling = if evening.step() == :unveil { time_for_reveal(evening) } else { 0s }
    return max(now, last + evening.setup.round_time() + unveiling)
  }

  var start = max(now, evening.setup.starts_at else now), offset = 0s
  for flight in evening.flights[evening.closed..] {
    start = max(start, flight_ready_at(flight, now) - offset)
    offset += time_left(evening, flight)
  }

  start
}

// A spare that's needed in the middle of a flight is already late, so it's due now.
fn corks_for(flight: Flight, slot: Slot, now: Moment) -> List<Cork> {
  var corks = List<Cork>()
  for wine, entry in flight.entries {
    open_at = if flight.has_begun() { now } else { slot.starts_at - entry.wine.breathing() }
    for bottle in entry.stock.bottles_to_open() {
      corks.push(Cork { id: BottleId { flight: slot.flight, wine, bottle }, open_at })
    }
  }

  corks
}

pub fn timetable(evening: Evening, now: Moment) -> Timetable {
  var slots = List<Slot>(), corks = List<Cork>(), free_at = next_round_at(evening, now)
  for index in evening.closed..evening.flights.size {
    flight = evening.flights[index]
    slot = Slot { flight: index, starts_at: max(free_at, flight_ready_at(flight, now)) }
    corks.append(corks_for(flight, slot, now))
    free_at = slot.starts_at + time_left(evening, flight)
    slots.push(slot)
  }

  Timetable { slots, corks: corks.sorted_by(cork => cork.open_at), ends_at: free_at }
}

pub type Reason = breathing | too_early | still_tasting

// Why the next tray should wait, and until when. It's only advice.
pub data Hold { reason: Reason, until: Moment }

pub fn hold(evening: Evening, now: Moment) -> Hold? {
  flight = try evening.flights.get(evening.closed)
  times = evening.next_tray().map(pour => ready_at(flight.entries[pour.wine], pour.bottle, now))
  breathed = times.max() else now
  is_round_under_way = flight.rounds_begun() > flight.round()
  due = if is_round_under_way or flight.is_catching_up() {
    now
  } else {
    next_round_at(evening, now)
  }

  if max(breathed, due) <= now { return none }
  if breathed >= due { return Hold { reason: :breathing, until: breathed } }
  Hold { reason: if evening.trays_served == 0 { :too_early } else { :still_tasting }, until: due }
}
