// What reporting a bottle would lead to, so that the pourer can see that before she does it.
import ./bottle { Fault, PourMl }
import ./evening { BottleId, Evening }
import ./flight { Flight }
import ./seat { Pour }

pub data Outcome {
  // The size of the remaining pours, or none if the wine would be withdrawn.
  pour_ml: PourMl?,
  // The bottles that weren't needed before, and would be.
  spares: List<Size>,
  // The guests whose glasses would no longer count.
  tainted: List<Size>,
  // How many guests would then be without a good glass.
  waiting: Int,
}

pub fn preview(flight: Flight, wine: Size, bottle: Size, fault: Fault) -> Outcome {
  before = flight.entries[wine].stock
  var after = copy before
  after.spoil(bottle, fault)
  needed = before.needed_bottles()
  drinkers = before.bottles[bottle].glasses.map(glass => glass.guest)
  Outcome {
    pour_ml: after.pour_ml,
    spares: after.needed_bottles().filter(index => not needed.has(index)),
    tainted: drinkers.filter(guest => after.is_waiting[guest]).sorted(),
    waiting: after.is_waiting.count(waits => waits),
  }
}

// What to do with the glasses that are filled and not yet served. Any that isn't listed stays.
pub data Leftovers { to_empty: List<Pour> = [], to_pour_back: List<Pour> = [] }

pub fn leftovers(night: Evening, id: BottleId, fault: Fault) -> Leftovers { Leftovers {} }
