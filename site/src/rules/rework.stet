// What reporting a bottle would lead to, so that the pourer can see that before she does it.
import ./bottle { Fault, PourMl }
import ./evening { BottleId, Evening }
import ./flight { Flight }
import ./seat { Pour }

pub data Outcome {
  // The size of the remaining pours, or none if the wine would be withdrawn.
  pour_ml: PourMl?,
  // The bottles that weren't needed before, and would be.
  spares: List<Size>,
  // The guests whose glasses would no longer count.
  tainted: List<Size>,
  // How many guests would then be without a good glass.
  waiting: Int,
}

pub fn preview(flight: Flight, wine: Size, bottle: Size, fault: Fault) -> Outcome {
  before = flight.entries[wine].stock
  var after = copy before
  after.spoil(bottle, fault)
  needed = before.needed_bottles()
  drinkers = before.bottles[bottle].glasses.map(glass => glass.guest)
  Outcome {
    pour_ml: after.pour_ml,
    spares: after.needed_bottles().filter(index => not needed.has(index)),
    tainted: drinkers.filter(guest => after.is_waiting[guest]).sorted(),
    waiting: after.is_waiting.count(waits => waits),
  }
}

// What to do with the glasses that are filled and not yet served. Any that isn't listed stays.
pub data Leftovers { to_empty: List<Pour> = [], to_pour_back: List<Pour> = [] }

pub fn reported(night: Evening, id: BottleId, fault: Fault) -> Evening {
  var after = copy night
  after.spoil(id, fault) catch _ { panic("the bottle isn't in play") }
  after
}

// The glass's bottle has been reported.
spec fn is_source_spoiled(night: Evening, pour: Pour) -> Bool {
  if night.closed >= night.flights.size { return false }
  entry = night.flights[night.closed].entries.get(pour.wine) else return false
  entry.stock.bottles.get(pour.bottle) is some(source) and source.fault is not none
}

pub fn leftovers(before: Evening, after: Evening) -> Leftovers {
  // A filled glass is listed, once, just if it's no longer its guest's next. No other is listed.
  claim if before.filled_glasses() returns filled and after.next_glasses() returns next {
    every pour: Pour {
      result.to_empty.count_of(pour) + result.to_pour_back.count_of(pour)
        == if next.has(pour) { 0 } else { filled.count_of(pour) }
    }
  }

  // No good wine is thrown away, and none goes back into a reported bottle.
  claim every pour in result.to_empty { is_source_spoiled(after, pour) }
  claim every pour in result.to_pour_back { not is_source_spoiled(after, pour) }

  wanted = after.next_glasses()
  var told = Leftovers {}
  for pour in before.filled_glasses() {
    if wanted.has(pour) { continue }
    source = after.flights[after.closed].entries[pour.wine].stock.bottles[pour.bottle]
    if source.fault is none { told.to_pour_back.push(pour) } else { told.to_empty.push(pour) }
  }

  told
}

// Whether there's a tray to pour, with a glass from this bottle.
pub fn is_on_the_tray(night: Evening, id: BottleId) -> Bool {
  night.step() == :pour
    and id.flight == night.closed
    and night.next_tray().any(pour => pour.wine == id.wine and pour.bottle == id.bottle)
}
