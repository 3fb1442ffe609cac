// A flight's wines and each guest's order of them, with the rules that every step has to keep.
import ./bottle { Fault, Glass }
import ./indexes
import ./orders
import ./rebalance { Tally }
import ./seat { Pour, Seat }
import ./stock { Stock }
import ./wine { BottleCount, Wine }

part flight/balance, flight/catching_up, flight/reworking, flight/serving

// The code is all that the guests know a wine by, until it's revealed.
pub data Entry { key code: Int, wine: Wine, stock: Stock }

pub fn Entry.is_corked(self, bottle: Size) -> Bool { @stock.bottles[bottle].fault == :corked }

// The wine with the bottles that it has now, including any that were added.
pub fn Entry.stocked(self) -> Wine { Wine { ..@wine, bottles: @stock.bottles.size } }

pub fn Entry.has_room(self) -> Bool { BottleCount.of(@stock.bottles.size + 1) is not none }

// It has the planned bottles and any that were added, all as large as the merchant said.
pub spec fn Entry.has_its_bottles(self) -> Bool {
  @wine.bottles <= @stock.bottles.size <= 12
    and every bottle in @stock.bottles { bottle.size_ml == @wine.format.ml }
}

pub type Flight {
  pub readonly is_sweet: Bool,
  pub readonly entries: List<Entry>,
  // For each guest, whether they're there for this flight. One who came too late may be left off.
  pub readonly company: List<Bool>,
  pub readonly seats: List<Seat>,
  // Whether the orders have been amended since the first glass went out.
  pub readonly is_reworked: Bool = false,
}
  claim @seats.size == @company.size
  claim every entry in @entries {
    entry.wine.style.is_sweet == @is_sweet and entry.stock.company == @company
  }
  claim every entry in @entries { entry.has_its_bottles() }
  // The wines are listed by code, since the order they were entered in would give them away.
  claim is_by_code(@entries)
  claim every guest, seat in @seats { is_whats_owed(seat.to_come, @entries, guest) }
  // The glasses that the guests were given are just those that came out of the bottles.
  claim every pour: Pour { times_given(@seats, pour) == times_poured(@entries, pour) }
  claim every guest, seat in @seats {
    every pour in seat.had { pour.guest == guest }
  }
  // Only a rework in the middle of the flight can take the orders off the balanced table.
  claim if @is_reworked {
    @has_begun()
  } else {
    follows_table(@seats, @company, available_in(@entries))
  }

pub spec fn times_given(seats: [Seat], pour: Pour) -> Int {
  if pour.guest < seats.size { seats[pour.guest].had.count_of(pour) } else { 0 }
}

spec fn times_poured(entries: [Entry], pour: Pour) -> Int {
  if pour.wine >= entries.size or pour.bottle >= entries[pour.wine].stock.bottles.size { return 0 }
  source = entries[pour.wine].stock.bottles[pour.bottle]
  source.glasses.count_of(Glass { guest: pour.guest, ml: pour.ml })
}

pub spec fn is_by_code(entries: [Entry]) -> Bool {
  every later in 0..entries.size {
    every earlier in 0..later { entries[earlier].code <= entries[later].code }
  }
}

// The list has each wine that the guest is owed exactly once, and nothing else.
spec fn is_whats_owed(wines: [Size], entries: [Entry], guest: Int) -> Bool {
  every wine: Size {
    wines.count_of(wine) == Int(wine < entries.size and entries[wine].stock.owes(guest))
  }
}

fn available_in(entries: [Entry]) -> List<Size> {
  claim result.all_distinct(wine => wine)
  claim every wine: Size {
    result.has(wine) == (wine < entries.size and entries[wine].stock.is_available())
  }

  indexes.matching(entries.size, wine => entries[wine].stock.is_available())
}

// Pouring and opening change a wine's stock, but not which wines are available.
proof fn same_available(after: [Entry], before: [Entry]) {
  require after.size == before.size
  require every wine, entry in after { entry.stock.pour_ml == before[wine].stock.pour_ml }
  claim available_in(after) == available_in(before)
}

pub fn Flight.new(take entries: List<Entry>, guests: Size, is_sweet: Bool) -> Flight {
  require every entry in entries { entry.wine.style.is_sweet == is_sweet }
  proved require is_by_code(entries) and every entry in entries {
    entry.has_its_bottles()
      and entry.stock.is_untouched()
      and entry.stock.company == List.filled(guests, true)
  }

  claim result.is_sweet == is_sweet and not result.is_reworked

  company = List.filled(guests, true)
  seats = balanced_seats(entries, company)
  Flight { is_sweet, entries, company, seats }
}

// It has the same wines, under the same codes.
pub spec fn Flight.has_same_wines(self, before: Flight) -> Bool {
  @is_sweet == before.is_sweet
    and @entries.map(entry => entry.wine) == before.entries.map(entry => entry.wine)
    and every wine, entry in @entries {
      entry.code == before.entries[wine].code
        and entry.stock.full_pour == before.entries[wine].stock.full_pour
    }
}

// It has as many bottles, and is for the same guests.
pub spec fn Flight.is_same_flight(self, before: Flight) -> Bool {
  @has_same_wines(before) and @has_same_bottles(before) and @company == before.company
}

// No glass has been served, changed or forgotten. Any new guests have had none.
pub spec fn Flight.has_same_record(self, before: Flight) -> Bool {
  @seats.size >= before.seats.size and every guest, seat in @seats {
    if guest < before.seats.size {
      seat.had == before.seats[guest].had
    } else {
      seat.had.is_empty()
    }
  }
}

pub spec fn Flight.bottle_count(self, wine: Size) -> Int { @entries[wine].stock.bottles.size }

pub spec fn Flight.has_same_bottles(self, before: Flight) -> Bool {
  @entries.size == before.entries.size
    and every wine in 0..@entries.size { @bottle_count(wine) == before.bottle_count(wine) }
}

pub fn Flight.available(self) -> List<Size> { available_in(@entries) }

pub fn Flight.has_begun(self) -> Bool { @seats.any(seat => not seat.had.is_empty()) }

pub fn Flight.is_poured(self) -> Bool { @seats.all(seat => seat.to_come.is_empty()) }

// Once a flight is poured, each guest who's there has had exactly one good glass of each available
// wine.
pub proof fn each_guest_gets_each_wine_once(flight: Flight, guest: Size, wine: Size) {
  require flight.is_poured(), guest < flight.seats.size, wine < flight.entries.size
  require flight.company[guest], flight.entries[wine].stock.is_available()
  claim stock.good_glasses(flight.entries[wine].stock.bottles, guest) == 1

  // The wine isn't still to come, so it isn't owed, so the guest has had it.
  prove flight.seats[guest].to_come.count_of(wine) == 0
}

pub fn Flight.open(edit self, wine: Size, bottle: Size, now: Moment) {
  claim @is_same_flight(old self) and @seats == old @seats and @is_reworked == old @is_reworked

  @entries[wine].stock.open(bottle, now)
  proof same_available(@entries, old @entries)
}

// The wines that a guest has had and can still judge, in order. A corked glass or a withdrawn wine
// takes no place in that, so the advantage of being first passes to the next glass.
pub fn Flight.tasted(self, seat: Seat) -> List<Size> {
  good = seat.had.filter(pour => not @entries[pour.wine].is_corked(pour.bottle))
  good.map(pour => pour.wine).filter(wine => @entries[wine].stock.is_available())
}

// A guest can compare the wines only if they've had them all, whether or not they're still here.
pub fn Flight.can_vote(self, guest: Size) -> Bool {
  guest < @seats.size
    and @entries.all(entry => not entry.stock.is_available() or entry.stock.was_tasted_by(guest))
}

pub fn Flight.voters(self) -> List<Size> {
  indexes.matching(@seats.size, guest => @can_vote(guest))
}
