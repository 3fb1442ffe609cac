// What a report, a change or a move would lead to, so that the pourer sees it before she agrees.
import ./bottle { Fault }
import ./evening { BottleId, Change, Evening, Upset }
import ./flight { Entry }
import ./seat { Pour }
import ./wine { Wine }

// The evening as it would be, with the filled glasses and the wines that it would cost.
pub data Rehearsal { after: Evening, leftovers: Leftovers, lost: List<Wine> }

pub fn reported(night: Evening, id: BottleId, fault: Fault) -> Rehearsal {
  claim result.after.closed == night.closed
    and result.after.flight_in_hand() == night.flight_in_hand()
    and result.after.entry(id).stock.bottles[id.bottle].fault is not none
  claim if leftovers(:rework, night, result.after) returns told { result.leftovers == told }

  var after = copy night
  after.spoil(id, fault) catch _ { panic("the bottle isn't in play") }
  rehearsal(:rework, night, after)
}

// Returns none if the change would be refused.
pub fn changed(night: Evening, change: Change) -> Rehearsal? {
  claim if result is some(it) { it.after.flight_in_hand() == night.flight_in_hand() }
  claim if result is some(it) and leftovers(:rework, night, it.after) returns told {
    it.leftovers == told
  }

  var after = copy night
  after.change(change) catch _ { return none }
  rehearsal(:rework, night, after)
}

// Returns none if the flight can't be served next.
pub fn moved(night: Evening, flight: Size) -> Rehearsal? {
  // A move puts off the flight in hand, unless that's under way, and all its glasses then go back.
  claim if result is some(it) { it.leftovers.to_empty.is_empty() }
  claim if result is some(it) and night.filled_glasses() returns filled {
    if night.flights[night.closed].has_begun() {
      it.leftovers.to_pour_back.is_empty()
    } else {
      it.leftovers.to_pour_back == filled.pours
    }
  }

  var after = copy night
  after.serve_next(flight) catch _ { return none }
  rehearsal(:move, night, after)
}

pub fn rehearsal(upset: Upset, before: Evening, take after: Evening) -> Rehearsal {
  Rehearsal { leftovers: leftovers(upset, before, after), lost: wines_lost(before, after), after }
}

// The wines that were on offer, and no longer are.
pub fn wines_lost(before: Evening, after: Evening) -> List<Wine> {
  claim every wine: Wine {
    result.has(wine) == (before.offers(wine) and not after.offers(wine))
  }

  kept = after.wines_on_offer()
  before.wines_on_offer().filter(wine => not kept.has(wine))
}

// What to do with the glasses that are filled and not yet served. Any that isn't listed stays.
pub data Leftovers {
  // The place in the plan of the flight that they were filled for.
  flight: Size?,
  to_empty: List<Pour> = [],
  to_pour_back: List<Pour> = [],
}

pub fn Leftovers.listed(self) -> List<Pour> { @to_empty + @to_pour_back }

// The glass's bottle has been reported.
spec fn is_source_spoiled(night: Evening, pour: Pour) -> Bool {
  if night.closed >= night.flights.size { return false }
  entry = night.flights[night.closed].entries.get(pour.wine) else return false
  entry.stock.bottles.get(pour.bottle) is some(source) and source.fault is not none
}

fn leftovers(upset: Upset, before: Evening, after: Evening) -> Leftovers {
  // After a rework, a filled glass is listed, once, just if it's no longer its guest's next. No
  // other is listed.
  claim if upset == :rework
      and before.filled_glasses() returns filled
      and after.next_glasses() returns next {
    every pour: Pour {
      spec stays = before.flight_in_hand() is some(flight)
        and after.flight_in_hand() == flight
        and filled.is_among(pour, next, after.guests)
      result.to_empty.count_of(pour) + result.to_pour_back.count_of(pour)
        == if stays { 0 } else { filled.pours.count_of(pour) }
    }
  }

  // No good wine is thrown away, and none goes back into a reported bottle.
  claim every pour in result.to_empty { is_source_spoiled(after, pour) }
  claim if upset == :rework {
    every pour in result.to_pour_back { not is_source_spoiled(after, pour) }
  }

  filled = before.filled_glasses()
  staying = filled.staying(upset, after)
  var told = Leftovers { flight: filled.flight }
  for pour in filled.pours {
    if staying.has(pour) { continue }
    if upset == :rework and is_reported(after, pour) {
      told.to_empty.push(pour)
    } else {
      told.to_pour_back.push(pour)
    }
  }

  told
}

fn is_reported(night: Evening, pour: Pour) -> Bool {
  night.flights[night.closed].entries[pour.wine].stock.bottles[pour.bottle].fault is not none
}

// One wine, on either side of a report or a change.
pub data Shift { before: Entry, after: Entry }

// Every wine of the flights that aren't over.
pub fn shifts(before: Evening, after: Evening) -> List<Shift> {
  var found = List<Shift>()
  for index in before.closed..before.flights.size {
    for wine, entry in before.flights[index].entries {
      found.push(Shift { before: entry, after: after.flights[index].entries[wine] })
    }
  }

  found
}

// Whether its pours shrink, even to nothing, and it has room for another bottle.
pub fn Shift.wants_a_bottle(self) -> Bool {
  (from, to): (Int, Int) = (@before.stock.pour_ml else 0, @after.stock.pour_ml else 0)
  to < from and @before.has_room()
}

// The bottles that weren't needed before, and are now.
pub fn Shift.spares(self) -> List<Size> {
  needed = @before.stock.needed_bottles()
  @after.stock.needed_bottles().filter(index => not needed.has(index))
}

// The guests whose glasses from this bottle no longer count, and who are now waiting for another.
pub fn Shift.tainted(self, bottle: Size) -> List<Size> {
  @drinkers(bottle).filter(guest => @after.stock.is_waiting[guest])
}

// Those whose glasses don't count either, but who are no longer there for the flight.
pub fn Shift.missed(self, bottle: Size) -> List<Size> {
  stock = @after.stock
  @drinkers(bottle).filter(guest => not stock.company[guest] and not stock.was_tasted_by(guest))
}

fn Shift.drinkers(self, bottle: Size) -> List<Size> {
  @before.stock.bottles[bottle].glasses.map(glass => glass.guest).sorted()
}

// Whether there's a tray to pour, with a glass from this bottle.
pub fn is_on_the_tray(night: Evening, id: BottleId) -> Bool {
  night.step() == :pour
    and id.flight == night.closed
    and night.next_tray().any(pour => pour.wine == id.wine and pour.bottle == id.bottle)
}
