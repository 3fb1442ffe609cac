// What's saved is the setup, the seed of the codes, a list of what has happened, and the glasses
// that were filled when the plan's guests last changed. The evening is rebuilt from those by its
// own rules, so saved data can't break them, and Undo still works after a reload.
import json { Json }
import ./bottle { Fault }
import ./evening { BottleId, Change, Evening, LabeledGlass }
import ./rework { Rehearsal }
import ./seat { Pour }
import ./setup { Problem, Setup }
import ./wine { Wine }

pub type Event =
  | bagged
  | opened(id: BottleId, at: Moment)
  // A report from an earlier release, which had any glass for a later tray poured back.
  | spoiled(id: BottleId, fault: Fault)
  | washed
  | served(at: Moment)
  | closed_flight
  | voted(guest: Size, favorite: Size?)
  | unveiled
  | ended_reveal
  | reported(id: BottleId, fault: Fault)
  | changed(change: Change)
  // This flight was made the next to begin. An event knows a flight by its place at the time.
  | moved(flight: Size)

fn apply(edit night: Evening, event: Event) {
  // An event that's out of turn leaves no trace.
  claim if fails { identical(night, old night) }

  // Only a tray gives anyone a glass, and only "Unveil" takes off a bag.
  claim if event is not :served(_) {
    every index, flight in night.flights { flight.has_same_record((old night).flights[index]) }
  }

  // Only a change adds a bottle, or alters who's here or in a flight, wherever that flight goes.
  claim if event is not :changed(_) {
    night.guests == (old night).guests
      and night.is_here == (old night).is_here
      and every index, flight in night.flights {
        every was, place in (old night).planned_places {
          place != night.planned_places[index] or flight.is_same_flight((old night).flights[was])
        }
      }
  }

  // Only a move alters the order of the flights.
  claim if event is not :moved(_) { night.planned_places == (old night).planned_places }

  // Only a report or a change reworks a flight.
  claim if event is not (:changed(_) | :reported(_, _) | :spoiled(_, _)) {
    every index, flight in night.flights {
      flight.is_reworked == (old night).flights[index].is_reworked
    }
  }

  claim if event != :unveiled {
    every index, unveiling in night.unveilings {
      unveiling.unveiled == (old night).unveilings[index].unveiled
    }
  }

  match event {
    :bagged => night.bag()
    :opened(id, at) => night.open(id, at)
    :reported(id, fault) => night.spoil(id, fault)
    :spoiled(id, fault) => {
      night.spoil(id, fault)
      night.keep_only_the_next_tray()
    }
    :changed(change) => night.change(change)
    :moved(flight) => night.serve_next(flight)
    :washed => night.wash()
    :served(at) => night.serve_tray(at)
    :closed_flight => night.close_flight()
    :voted(guest, favorite) => night.vote(guest, favorite)
    :unveiled => night.unveil()
    :ended_reveal => night.end_reveal()
  }
}

// The glasses that were filled when the plan's guests last changed, and how many events came before
// that. Replaying those events for the new guests wouldn't find them.
data Filled { after: Size = 0, glasses: List<Pour> = [] }

pub type Journal {
  pub readonly setup: Setup,
  // The codes are drawn from this. It's none until the tasting begins.
  seed: Int? = none,
  pub readonly events: List<Event> = [],
  filled: Filled = Filled {},
} where filled.after <= events.size

pub Journal is Json

pub fn Journal.new(take setup: Setup) -> Journal { Journal { setup } }

fn apply_all(edit night: Evening, events: [Event]) {
  for event in events {
    // Only a journal that was edited by hand has an event out of turn, and the rest is still good.
    apply(edit night, event) catch _ { continue }
  }
}

// Returns none until the tasting has begun.
pub fn Journal.replay(self) -> Evening? {
  claim if result is some(night) { night.setup == @setup }

  var night = try evening.begin(@setup, try @seed)
  apply_all(edit night, @events[..@filled.after])
  if @filled != Filled {} { night.keep(night.as_filled(@filled.glasses), :rework) }
  apply_all(edit night, @events[@filled.after..])
  night
}

pub fn Journal.change_setup(edit self, setup: Setup) {
  // A change to the plan never erases a tasting that's under way.
  claim if (old self).replay() returns some(_) { identical(self, old self) }

  if @replay() is none { self = Journal(setup) }
}

// What would come of a new list of guests for the plan, once the tasting has begun.
pub type Verdict = allowed(changed: Journal, rehearsal: Rehearsal) | unworkable(Problem) | too_late

// The same events are replayed for the new guests.
pub fn Journal.rehearse_guests(self, guests: [Text]) -> Verdict {
  before = @replay() else return :too_late
  if problem_with(before, guests) is some(problem) { return :unworkable(problem) }
  if not before.is_list_open() { return :too_late }
  glasses = before.filled_glasses().pours.filter_map(pour => pour.reseated(before.guests, guests))
  changed = Journal {
    ..self,
    setup: Setup { ..@setup, guests },
    filled: Filled { after: @events.size, glasses },
  }

  after = changed.replay() else panic("a plan with no problem couldn't begin")
  :allowed(changed, rework.rehearsal(:rework, before, after))
}

// Why the plan can't have these guests, counting any bottles that were added. A shortage of wine
// only stands in the way of more guests.
fn problem_with(night: Evening, guests: [Text]) -> Problem? {
  problems = Setup { ..night.setup, lineup: night.stocked_lineup(), guests }.problems()
  problems.first_where(
    problem => problem is not :too_little(_) or guests.size > night.setup.guests.size
  )
}

// Does nothing unless the pourer has `given_up` each wine that it would cost, and has `cleared`
// each filled glass that can't stay.
pub fn Journal.change_guests(
  edit self,
  guests: [Text],
  given_up: [Wine] = [],
  cleared: [Pour] = [],
) {
  claim identical(self, Journal {
    ..old self,
    setup: Setup { ..old @setup, guests: @setup.guests },
    filled: @filled,
  })

  // A glass that's been served can't pass to another name.
  claim if (old self).replay() returns some(before) and before.flights.any(it => it.has_begun()) {
    identical(self, old self)
  }

  // A latecomer costs the guests no wine but those that the pourer has agreed to give up.
  claim if (old self).replay() returns some(before) and @replay() returns some(after) {
    every wine: Wine {
      if before.offers(wine) { after.offers(wine) or given_up.has(wine) }
    }
  }

  // Any filled glass that she hasn't been told of is still its guest's next.
  claim if not identical(self, old self)
      and (old self).replay() returns some(before)
      and @replay() returns some(after)
      and before.filled_glasses() returns filled
      and after.next_glasses() returns next {
    every pour in filled.pours {
      cleared.has(pour) or filled.is_among(pour, next, after.guests)
    }
  }

  :allowed(changed, rehearsal) = take @rehearse_guests(guests) else return
  if not rehearsal.lost.all(wine => given_up.has(wine)) { return }
  if not rehearsal.leftovers.listed().all(pour => cleared.has(pour)) { return }
  self = changed
}

pub fn Journal.begin(edit self, seed: Int) {
  // The codes that are on the bags are never drawn again.
  claim if old @seed is not none { identical(self, old self) }

  // A tasting begins just if its plan has no problem.
  claim if old @seed is none { (@seed is not none) == @setup.problems().is_empty() }

  if @seed is none and @setup.problems().is_empty() { @seed = seed }
}

pub fn Journal.return_to_setup(edit self) { self = Journal(@setup) }

// Returns false, and records nothing, if the event is out of turn, is a change that would cost a
// wine that isn't given up, or would serve other glasses than were seen.
pub fn Journal.record(
  edit self,
  event: Event,
  given_up: [Wine] = [],
  seen: [LabeledGlass] = [],
) -> Bool {
  claim identical(self, Journal { ..old self, events: @events })
  claim if result { @events == old @events + [event] } else { @events == old @events }

  // After the first tray too, a latecomer costs no wine but those that the pourer has given up.
  claim if event is :changed(_)
      and (old self).replay() returns some(before)
      and @replay() returns some(after) {
    every wine: Wine {
      if before.offers(wine) { after.offers(wine) or given_up.has(wine) }
    }
  }

  // A tray is recorded only with the glasses that the pourer saw.
  claim if result and event is :served(_) and (old self).replay() returns some(before) {
    before.labeled_tray() == seen
  }

  var night = @replay() else return false
  if event is :served(_) and night.labeled_tray() != seen { return false }
  longer = Journal { ..self, events: @events + [event] }
  if event is :changed(_) and longer.replay() is some(after) {
    if not rework.wines_lost(night, after).all(wine => given_up.has(wine)) { return false }
  }

  apply(edit night, event) catch _ { return false }
  self = longer
  true
}

// Returns whether it took back a report, a change or a move, and so left a filled glass that can't
// stay.
pub fn Journal.undo(edit self) -> ignorable Bool {
  last = @events.last() else return false
  may_upset = last is :reported(_, _) | :spoiled(_, _) | :changed(_) | :moved(_)
  has_saved_glasses = @filled.after == @events.size and not @filled.glasses.is_empty()

  // A replay takes time, so it's left out where there's nothing to find.
  earlier: Evening? = if may_upset or (has_saved_glasses and last == :bagged) {
    @replay()
  } else {
    none
  }

  @filled.after = min(@filled.after, @events.size - 1)
  @events.pop()
  before = earlier else return false
  after = @replay() else return false

  // A change of guests isn't undone, so its glasses are now saved as of an earlier event. Each
  // replay checks them against the pours, but can't tell that their flight has gone out of hand.
  if has_saved_glasses {
    @filled.glasses = before.as_filled(@filled.glasses).staying(:move, after)
  }

  filled = before.filled_glasses()
  may_upset and filled.staying(:rework, after) != filled.pours
}
