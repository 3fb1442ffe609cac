// The bottles of one wine, and how they're shared among the guests.
import ./bottle { Bottle, Fault, Glass, Ml, PourMl, smallest_pour }

// A pour is only cut to a multiple of this, so that it can be measured by hand.
const measure_ml = 5

pub type Stock {
  pub readonly bottles: List<Bottle>,
  // For each guest, whether they're there for the wine's flight.
  pub readonly company: List<Bool>,
  // For each guest, whether they're there and have yet to get a good glass.
  pub readonly is_waiting: List<Bool>,
  pub readonly full_pour: PourMl,
  // The size of each remaining pour. It's none if the wine is withdrawn.
  pub readonly pour_ml: PourMl?,
}
  // Nobody has had two good glasses.
  claim every guest: Int { good_glasses(@bottles, guest) <= 1 }
  claim is_who_waits(@is_waiting, @bottles, @company)
  // A wine that's on offer never runs out before the last guest has had it.
  claim if @pour_ml is some(ml) { servings(@bottles, ml) >= @is_waiting.count(waits => waits) }

pub spec fn good_glasses(bottles: [Bottle], guest: Int) -> Int {
  bottles.sum(bottle => bottle.good_glasses(guest))
}

// A guest is waiting just if they're there and have had no good glass.
spec fn is_who_waits(is_waiting: [Bool], bottles: [Bottle], company: [Bool]) -> Bool {
  is_waiting.size == company.size and every guest, waits in is_waiting {
    waits == (company[guest] and good_glasses(bottles, guest) == 0)
  }
}

fn gave_good_glass(bottles: [Bottle], guest: Int) -> Bool {
  claim result == (good_glasses(bottles, guest) > 0)

  bottles.any(bottle => bottle.gave_good_glass(guest))
}

fn who_waits(bottles: [Bottle], company: [Bool]) -> List<Bool> {
  claim is_who_waits(result, bottles, company)

  List.filled_by(company.size, guest => company[guest] and not gave_good_glass(bottles, guest))
}

fn servings(bottles: [Bottle], ml: PourMl) -> Int { bottles.sum(bottle => bottle.servings(ml)) }

// A pour may be the full one, or a smaller one in steps of 5 ml, and it has to go round.
spec fn is_allowed(ml: PourMl, bottles: [Bottle], guests: Int, full_pour: PourMl) -> Bool {
  (ml == full_pour or (ml < full_pour and ml % 5 == 0)) and servings(bottles, ml) >= guests
}

// The pour is allowed and no larger one is. It's none just if none is allowed.
spec fn is_largest(pour: PourMl?, bottles: [Bottle], guests: Int, full_pour: PourMl) -> Bool {
  every ml: PourMl {
    if ml >= (pour else smallest_pour) {
      is_allowed(ml, bottles, guests, full_pour) == (pour == ml)
    }
  }
}

// Returns the most that each of `guests` can be given, up to a full pour.
fn fair_pour(bottles: [Bottle], guests: Int, full_pour: PourMl) -> PourMl? {
  claim if result is some(ml) { ml <= full_pour and servings(bottles, ml) >= guests }
  claim if servings(bottles, full_pour) >= guests { result == full_pour }
  claim (result is none) == (servings(bottles, smallest_pour) < guests)
  claim is_largest(result, bottles, guests, full_pour)

  var ml = full_pour
  while servings(bottles, ml) < guests {
    if ml == smallest_pour { return none }
    ml = (ml - 1) / measure_ml * measure_ml
  }

  // No pour goes further than the smallest.
  prove every bottle in bottles { bottle.servings(ml) <= bottle.servings(smallest_pour) }
  ml
}

pub fn Stock.new(bottle_count: Size, size_ml: Ml, guests: Size, full_pour: PourMl) -> Stock {
  claim result.company == List.filled(guests, true) and result.is_waiting == result.company
  claim result.bottles.size == bottle_count
  claim every bottle in result.bottles { bottle.size_ml == size_ml and bottle.glasses.is_empty() }
  claim result.full_pour == full_pour
    and is_largest(result.pour_ml, result.bottles, guests, full_pour)
  claim result.is_available() == (bottle_count * (size_ml / 20) >= guests)

  bottles = List.filled(bottle_count, Bottle(size_ml))
  pour_ml = fair_pour(bottles, guests, full_pour)
  prove servings(bottles, 20) == bottle_count * (size_ml / 20)
  everyone = List.filled(guests, true)
  Stock { bottles, company: everyone, is_waiting: everyone, full_pour, pour_ml }
}

pub fn Stock.is_available(self) -> Bool { @pour_ml is not none }

pub fn Stock.waiting(self) -> Int { @is_waiting.count(waits => waits) }

// The pour is the largest that goes round those who are waiting.
pub spec fn Stock.is_shared_fairly(self) -> Bool {
  is_largest(@pour_ml, @bottles, @waiting(), @full_pour)
}

pub spec fn Stock.is_untouched(self) -> Bool {
  every bottle in @bottles { bottle.glasses.is_empty() }
}

pub fn Stock.owes(self, guest: Int) -> Bool { @is_available() and @is_waiting.get(guest) == true }

pub fn Stock.was_tasted_by(self, guest: Int) -> Bool { gave_good_glass(@bottles, guest) }

// Pours a guest's glass from the first bottle that has enough. Returns that bottle and the amount.
pub fn Stock.pour(edit self, guest: Size) -> (Size, PourMl) {
  proved require @owes(guest)
  claim @is_waiting == (old @is_waiting).with_item_at(guest, false)
  claim @pour_ml == old @pour_ml and @pour_ml == result.1
  claim @bottles[result.0].glasses
    == (old @bottles)[result.0].glasses + [Glass { guest, ml: result.1 }]

  ml = @pour_ml else panic("a withdrawn wine is owed to nobody")
  source = @bottles.find_where(bottle => bottle.servings(ml) > 0) else panic("the wine ran out")
  @bottles[source].pour(Glass { guest, ml })
  @is_waiting[guest] = false
  (source, ml)
}

// Takes a bottle out of service, and shares what's in the others among those who are now waiting.
pub fn Stock.spoil(edit self, bottle: Size, fault: Fault) {
  require bottle < @bottles.size
  claim @company == old @company

  // The pour is the largest that goes round, so the wine is withdrawn only if none would.
  claim is_largest(@pour_ml, @bottles, @is_waiting.count(waits => waits), old @full_pour)

  // The report marks that bottle alone, and forgets no glass that was poured.
  spec reported = (old @bottles)[bottle]
  claim @bottles == (old @bottles).with_item_at(bottle, @bottles[bottle])
  claim @bottles[bottle].glasses == reported.glasses
    and @bottles[bottle].fault == (reported.fault else fault)

  @bottles[bottle].spoil(fault)
  @is_waiting = who_waits(@bottles, @company)
  @pour_ml = fair_pour(@bottles, @is_waiting.count(waits => waits), @full_pour)
}

// The bottle is a spare until the wine is next shared.
pub fn Stock.add_bottle(edit self, size_ml: Ml) {
  claim identical(self, Stock { ..old self, bottles: @bottles })
  claim @bottles == old @bottles + [Bottle(size_ml)]

  @bottles.push(Bottle(size_ml))
}

// Shares what's left among those of this company who lack the wine, even if it had been withdrawn.
pub fn Stock.share(edit self, company: [Bool]) {
  claim @company == company and @bottles == old @bottles and @full_pour == old @full_pour
  claim @is_shared_fairly()

  @company = company
  @is_waiting = who_waits(@bottles, @company)
  @pour_ml = fair_pour(@bottles, @is_waiting.count(waits => waits), @full_pour)
}

// The bottles that the remaining pours will come from. Any others are spares, and stay sealed.
pub fn Stock.needed_bottles(self) -> List<Size> {
  ml = @pour_ml else return []
  var needed = List<Size>(), glasses: Int = @is_waiting.count(waits => waits)
  for index, bottle in @bottles {
    if glasses > 0 and bottle.servings(ml) > 0 { needed.push(index) }
    glasses -= bottle.servings(ml)
  }

  needed
}

pub fn Stock.bottles_to_open(self) -> List<Size> {
  @needed_bottles().filter(index => @bottles[index].opened_at is none)
}

pub fn Stock.open(edit self, bottle: Size, now: Moment) {
  require bottle < @bottles.size
  claim @is_waiting == old @is_waiting and @pour_ml == old @pour_ml

  @bottles[bottle].open(now)
}
