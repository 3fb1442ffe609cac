// What a report, a change or a move would lead to, so that the pourer sees it before she agrees.
import ./bottle { Fault, PourMl }
import ./evening { BottleId, Change, Evening }
import ./flight { Entry, Flight }
import ./seat { Pour }

pub data Outcome {
  // The size of the remaining pours, or none if the wine would be withdrawn.
  pour_ml: PourMl?,
  // The bottles that weren't needed before, and would be.
  spares: List<Size>,
  // The guests whose glasses would no longer count.
  tainted: List<Size>,
  // Those whose glasses wouldn't count either, but who are no longer there for the flight.
  missed: List<Size>,
  // How many guests would then be without a good glass.
  waiting: Int,
}

pub fn preview(flight: Flight, wine: Size, bottle: Size, fault: Fault) -> Outcome {
  before = flight.entries[wine]
  var after = copy before
  after.stock.spoil(bottle, fault)
  drinkers = before.stock.bottles[bottle].glasses.map(glass => glass.guest)
  Outcome {
    pour_ml: after.stock.pour_ml,
    spares: Shift { before, after }.spares(),
    tainted: drinkers.filter(guest => after.stock.is_waiting[guest]).sorted(),
    missed: drinkers
      .filter(guest => not flight.company[guest] and not after.stock.was_tasted_by(guest))
      .sorted(),
    waiting: after.stock.waiting(),
  }
}

// Returns none if the change would be refused.
pub fn changed(night: Evening, change: Change) -> Evening? {
  var after = copy night
  after.change(change) catch _ { return none }
  after
}

// Returns none if the flight can't be served next.
pub fn moved(night: Evening, flight: Size) -> Evening? {
  var after = copy night
  after.serve_next(flight) catch _ { return none }
  after
}

// One wine, on either side of a report or a change.
pub data Shift { before: Entry, after: Entry }

// Every wine of the flights that aren't over.
pub fn shifts(before: Evening, after: Evening) -> List<Shift> {
  var found = List<Shift>()
  for index in before.closed..before.flights.size {
    for wine, entry in before.flights[index].entries {
      found.push(Shift { before: entry, after: after.flights[index].entries[wine] })
    }
  }

  found
}

pub fn Shift.withdraws(self) -> Bool {
  @before.stock.is_available() and not @after.stock.is_available()
}

// Whether the wine is withdrawn or its pours shrink, and it has room for another bottle.
pub fn Shift.wants_a_bottle(self) -> Bool {
  shrinks = (@before.stock.pour_ml, @after.stock.pour_ml) is (some(from), some(to)) and to < from
  (shrinks or @withdraws()) and @before.has_room()
}

// The bottles that weren't needed before, and are now.
pub fn Shift.spares(self) -> List<Size> {
  needed = @before.stock.needed_bottles()
  @after.stock.needed_bottles().filter(index => not needed.has(index))
}

// What to do with the glasses that are filled and not yet served. Any that isn't listed stays.
pub data Leftovers { to_empty: List<Pour> = [], to_pour_back: List<Pour> = [] }

pub fn Leftovers.listed(self) -> List<Pour> { @to_empty + @to_pour_back }

pub fn reported(night: Evening, id: BottleId, fault: Fault) -> Evening {
  claim result.closed == night.closed
    and result.entry(id).stock.bottles[id.bottle].fault is not none

  var after = copy night
  after.spoil(id, fault) catch _ { panic("the bottle isn't in play") }
  after
}

// The glass's bottle has been reported.
spec fn is_source_spoiled(night: Evening, pour: Pour) -> Bool {
  if night.closed >= night.flights.size { return false }
  entry = night.flights[night.closed].entries.get(pour.wine) else return false
  entry.stock.bottles.get(pour.bottle) is some(source) and source.fault is not none
}

// The glass is among these, though its guest may have another place in the list by then.
pub fn is_among(pour: Pour, glasses: [Pour], before: Evening, after: Evening) -> Bool {
  claim if before.guests.get(pour.guest) is some(name) and after.guests.get(pour.guest) == name {
    result == glasses.has(pour)
  }

  // It never passes for a glass of another wine, bottle or amount, or for another guest's who was
  // on the list.
  claim if result {
    any glass in glasses {
      identical(glass, Pour { ..pour, guest: glass.guest })
        and after.guests.get(glass.guest) is some(owner)
        and (before.guests.get(pour.guest) == owner or not before.guests.has(owner))
    }
  }

  pour.reseated(before.guests, after.guests) is some(same) and glasses.has(same)
}

pub fn leftovers(before: Evening, after: Evening) -> Leftovers {
  // A filled glass is listed, once, just if it's no longer its guest's next. No other is listed.
  claim if before.filled_glasses() returns filled and after.next_glasses() returns next {
    every pour: Pour {
      result.to_empty.count_of(pour) + result.to_pour_back.count_of(pour)
        == if is_among(pour, next, before, after) { 0 } else { filled.count_of(pour) }
    }
  }

  // No good wine is thrown away, and none goes back into a reported bottle.
  claim every pour in result.to_empty { is_source_spoiled(after, pour) }
  claim every pour in result.to_pour_back { not is_source_spoiled(after, pour) }

  wanted = after.next_glasses()
  var told = Leftovers {}
  for pour in before.filled_glasses() {
    if is_among(pour, wanted, before, after) { continue }
    source = after.flights[after.closed].entries[pour.wine].stock.bottles[pour.bottle]
    if source.fault is none { told.to_pour_back.push(pour) } else { told.to_empty.push(pour) }
  }

  told
}

// A move puts off the flight that's in hand, unless that's under way, and none of its glasses can
// stay. A Pour doesn't say which flight it's of, so `leftovers` could take one for the new
// flight's.
pub fn leftovers_of_move(before: Evening) -> Leftovers {
  claim result.to_empty.is_empty()
  claim if before.closed < before.flights.size and before.filled_glasses() returns filled {
    if before.flights[before.closed].has_begun() {
      result.to_pour_back.is_empty()
    } else {
      result.to_pour_back == filled
    }
  }

  if before.next_to_begin() > before.closed { return Leftovers {} }
  Leftovers { to_pour_back: before.filled_glasses() }
}

// Whether there's a tray to pour, with a glass from this bottle.
pub fn is_on_the_tray(night: Evening, id: BottleId) -> Bool {
  night.step() == :pour
    and id.flight == night.closed
    and night.next_tray().any(pour => pour.wine == id.wine and pour.bottle == id.bottle)
}
