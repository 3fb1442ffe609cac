// Reworking a flight's pours, when a bottle is reported or added, or the guests change.
part of flight

// Takes a bottle out of service, and reworks the remaining pours.
pub fn Flight.spoil(edit self, wine: Size, bottle: Size, fault: Fault) {
  claim @is_same_flight(old self)
  claim @entries[wine].stock.bottles[bottle].fault
    == ((old @entries)[wine].stock.bottles[bottle].fault else fault)
  claim if not old @has_begun() { not @has_begun() }
  claim every guest, seat in @seats { seat.had == (old @seats)[guest].had }

  var entries = copy @entries
  entries[wine].stock.spoil(bottle, fault)
  @rework(entries, copy @company)
}

pub fn Flight.add_bottle(edit self, wine: Size) {
  require wine < @entries.size, @entries[wine].has_room()
  claim @has_same_wines(old self) and @company == old @company and @seats == old @seats
  claim @available() == old @available() and @is_reworked == old @is_reworked
  claim every other in 0..@entries.size {
    @bottle_count(other) == (old self).bottle_count(other) + Int(other == wine)
  }

  @entries[wine].stock.add_bottle(@entries[wine].wine.format.ml)
  proof same_available(@entries, old @entries)
}

// Shares each wine afresh among this company. The orders change only if that's a new one, or if a
// wine goes or returns.
pub fn Flight.share(edit self, company: [Bool]) {
  require company.size >= @company.size
  claim @has_same_wines(old self) and @has_same_bottles(old self) and @has_same_record(old self)
  claim @company == company and every entry in @entries { entry.stock.is_shared_fairly() }
  claim if company == old @company and @available() == old @available() {
    @seats == old @seats and @is_reworked == old @is_reworked
  }

  var entries = copy @entries
  for edit entry in entries { entry.stock.share(company) }
  if company == @company and available_in(entries) == @available() {
    @entries = entries
  } else {
    @rework(entries, company)
  }
}

// They're the same wines and bottles, with the same glasses poured from each.
spec fn is_restocked(after: [Entry], before: [Entry]) -> Bool {
  after.size == before.size and every wine, entry in after {
    spec was = before[wine]
    entry.code == was.code
      and entry.wine == was.wine
      and entry.stock.full_pour == was.stock.full_pour
      and entry.stock.bottles.size == was.stock.bottles.size
      and every index, bottle in entry.stock.bottles {
        bottle.size_ml == was.stock.bottles[index].size_ml
          and bottle.glasses == was.stock.bottles[index].glasses
      }
  }
}

// Brings the orders into line with these stocks.
fn Flight.rework(edit self, take entries: List<Entry>, company: [Bool]) {
  proved require is_restocked(entries, @entries) and company.size >= @company.size
  proved require every entry in entries { entry.stock.company == company }
  claim @entries == old entries and @company == company and @is_sweet == old @is_sweet
  claim @has_same_record(old self)

  has_begun = @has_begun()
  joining = newcomers(@company, company)
  @entries = entries
  @company = company
  if has_begun {
    @seats = amended_seats(@entries, @seats, @company)
    @is_reworked = true
    @start_catching_up(joining)
    tally = @tally()
    tasted = @seats.map(seat => Int(@tasted(seat).size))
    rebalance.even_out(edit @seats, tasted, tally)
  } else {
    proof untouched_until_begun(old self)
    @seats = balanced_seats(@entries, @company)
  }
}

// Until a flight begins, nothing has come out of its bottles.
proof fn untouched_until_begun(flight: Flight) {
  require not flight.has_begun()
  claim every entry in flight.entries { entry.stock.is_untouched() }

  prove every wine, entry in flight.entries {
    every index, bottle in entry.stock.bottles {
      if bottle.glasses.first() is some(glass) {
        times_poured(flight.entries, Pour { guest: glass.guest, wine, bottle: index, ml: glass.ml })
          > 0
      }
    }
  }
}

// Keeps each guest's order, but drops a withdrawn wine. One that's owed again comes next. A guest
// who joins starts from a row of the table, so that the others' orders seldom have to change.
fn amended_seats(entries: [Entry], seats: [Seat], company: [Bool]) -> List<Seat> {
  claim result.size == company.size
  claim every guest, seat in result { is_whats_owed(seat.to_come, entries, guest) }

  available = available_in(entries)
  List.filled_by(company.size, guest => {
    var seat = seats.get(guest) else Seat { to_come: [] }
    if seat.to_come.is_empty() {
      seat.to_come = orders.order_for(row_of(company, guest), available)
    }

    Seat { ..seat, to_come: owed_wines(entries, guest, seat.to_come) }
  })
}

// The wines that a guest is owed, in the preferred order. Any that it leaves out go first.
fn owed_wines(entries: [Entry], guest: Size, preferred: [Size]) -> List<Size> {
  claim is_whats_owed(result, entries, guest)

  var owed = List<Size>()
  for wine, entry in entries {
    invariant is_whats_owed(owed, entries[..wine], guest)

    if entry.stock.owes(guest) { owed.push(wine) }
  }

  owed.sorted_by(wine => (preferred.has(wine), preferred.find(wine) else 0))
}

// Counts the good glasses, whether they've been served or are still to come.
pub fn Flight.tally(self) -> Tally {
  var tally: Tally = List.filled(@entries.size, List.filled(@available().size, 0))
  for seat in @seats {
    for place, wine in @tasted(seat) + seat.to_come { tally[wine][place] += 1 }
  }

  tally
}
