// A flight goes out in rounds. A round gives each guest one glass, on as many trays as that takes.
import ./bottle { Fault, Glass }
import ./orders
import ./rebalance { Tally }
import ./seat { Pour, Seat }
import ./stock { Stock }
import ./wine { BottleCount, Wine }

// The code is all that the guests know a wine by, until it's revealed.
pub data Entry { key code: Int, wine: Wine, stock: Stock }

// The wine with the bottles that it has now, including any that were added.
pub fn Entry.stocked(self) -> Wine { Wine { ..@wine, bottles: @stock.bottles.size } }

pub fn Entry.has_room(self) -> Bool { BottleCount.of(@stock.bottles.size + 1) is not none }

// It has the planned bottles and any that were added, all as large as the merchant said.
pub spec fn Entry.has_its_bottles(self) -> Bool {
  @wine.bottles <= @stock.bottles.size <= 12
    and every bottle in @stock.bottles { bottle.size_ml == @wine.format.ml }
}

pub type Flight {
  pub readonly is_sweet: Bool,
  pub readonly entries: List<Entry>,
  // For each guest, whether they're there for this flight. One who came too late may be left off.
  pub readonly company: List<Bool>,
  pub readonly seats: List<Seat>,
  // Whether the orders have been amended since the first glass went out.
  pub readonly is_reworked: Bool = false,
}
  claim @seats.size == @company.size
  claim every entry in @entries {
    entry.wine.style.is_sweet == @is_sweet and entry.stock.company == @company
  }
  claim every entry in @entries { entry.has_its_bottles() }
  // The wines are listed by code, since the order they were entered in would give them away.
  claim is_by_code(@entries)
  claim every guest, seat in @seats { is_whats_owed(seat.to_come, @entries, guest) }
  // The glasses that the guests were given are just those that came out of the bottles.
  claim every pour: Pour { times_given(@seats, pour) == times_poured(@entries, pour) }
  claim every guest, seat in @seats {
    every pour in seat.had { pour.guest == guest }
  }
  // Only a rework in the middle of the flight can take the orders off the balanced table.
  claim if @is_reworked {
    @has_begun()
  } else {
    follows_table(@seats, @company, available_in(@entries))
  }

// Those who are there take the table's rows in turn, so an absence leaves no gap.
fn row_of(company: [Bool], guest: Size) -> Size { company[..guest].count(is_there => is_there) }

// Each guest who's there has their row in the table for these wines, and the others have nothing.
spec fn follows_table(seats: [Seat], company: [Bool], wines: [Size]) -> Bool {
  seats.size == company.size and every guest, seat in seats {
    seat.order().size == (if company[guest] { wines.size } else { 0 })
      and every place, wine in seat.order() {
        wine == wines[orders.wine_at(row_of(company, guest), place, wines.size)]
      }
  }
}

pub spec fn times_given(seats: [Seat], pour: Pour) -> Int {
  if pour.guest < seats.size { seats[pour.guest].had.count_of(pour) } else { 0 }
}

spec fn times_poured(entries: [Entry], pour: Pour) -> Int {
  if pour.wine >= entries.size or pour.bottle >= entries[pour.wine].stock.bottles.size { return 0 }
  source = entries[pour.wine].stock.bottles[pour.bottle]
  source.glasses.count_of(Glass { guest: pour.guest, ml: pour.ml })
}

pub spec fn is_by_code(entries: [Entry]) -> Bool {
  every later in 0..entries.size {
    every earlier in 0..later { entries[earlier].code <= entries[later].code }
  }
}

// The list has each wine that the guest is owed exactly once, and nothing else.
spec fn is_whats_owed(wines: [Size], entries: [Entry], guest: Int) -> Bool {
  every wine: Size {
    wines.count_of(wine) == Int(wine < entries.size and entries[wine].stock.owes(guest))
  }
}

// The wines that a guest is owed, in the preferred order. Any that it leaves out go first.
fn owed_wines(entries: [Entry], guest: Size, preferred: [Size]) -> List<Size> {
  claim is_whats_owed(result, entries, guest)

  var owed = List<Size>()
  for wine, entry in entries {
    invariant is_whats_owed(owed, entries[..wine], guest)

    if entry.stock.owes(guest) { owed.push(wine) }
  }

  owed.sorted_by(wine => (preferred.has(wine), preferred.find(wine) else 0))
}

fn available_in(entries: [Entry]) -> List<Size> {
  claim result.all_distinct(wine => wine)
  claim every wine: Size {
    result.has(wine) == (wine < entries.size and entries[wine].stock.is_available())
  }

  all: List<Size> = List.filled_by(entries.size, wine => wine)
  all.filter(wine => entries[wine].stock.is_available())
}

// Pouring and opening change a wine's stock, but not which wines are available.
proof fn same_available(after: [Entry], before: [Entry]) {
  require after.size == before.size
  require every wine, entry in after { entry.stock.pour_ml == before[wine].stock.pour_ml }
  claim available_in(after) == available_in(before)
}

fn balanced_seats(entries: [Entry], company: [Bool]) -> List<Seat> {
  proved require every entry in entries {
    entry.stock.is_untouched() and entry.stock.company == company
  }

  claim result.size == company.size
  claim every guest, seat in result { is_whats_owed(seat.to_come, entries, guest) }
  claim follows_table(result, company, available_in(entries))

  // Nothing has been poured, so everyone who's there is owed every available wine.
  prove every entry in entries {
    every guest, waits in entry.stock.is_waiting { waits == company[guest] }
  }

  available = available_in(entries)
  List.filled_by(company.size, guest => Seat {
    to_come: if company[guest] { orders.order_for(row_of(company, guest), available) } else { [] },
  })
}

pub fn Flight.new(take entries: List<Entry>, guests: Size, is_sweet: Bool) -> Flight {
  require every entry in entries { entry.wine.style.is_sweet == is_sweet }
  proved require is_by_code(entries) and every entry in entries {
    entry.has_its_bottles()
      and entry.stock.is_untouched()
      and entry.stock.company == List.filled(guests, true)
  }

  claim result.is_sweet == is_sweet and not result.is_reworked

  company = List.filled(guests, true)
  seats = balanced_seats(entries, company)
  Flight { is_sweet, entries, company, seats }
}

// It has the same wines, under the same codes.
pub spec fn Flight.has_same_wines(self, before: Flight) -> Bool {
  @is_sweet == before.is_sweet
    and @entries.map(entry => entry.wine) == before.entries.map(entry => entry.wine)
    and every wine, entry in @entries {
      entry.code == before.entries[wine].code
        and entry.stock.full_pour == before.entries[wine].stock.full_pour
    }
}

// It has as many bottles, and is for the same guests.
pub spec fn Flight.is_same_flight(self, before: Flight) -> Bool {
  @has_same_wines(before) and @has_same_bottles(before) and @company == before.company
}

// No glass has been served, changed or forgotten. Any new guests have had none.
pub spec fn Flight.has_same_record(self, before: Flight) -> Bool {
  @seats.size >= before.seats.size and every guest, seat in @seats {
    if guest < before.seats.size {
      seat.had == before.seats[guest].had
    } else {
      seat.had.is_empty()
    }
  }
}

pub spec fn Flight.bottle_count(self, wine: Size) -> Int { @entries[wine].stock.bottles.size }

pub spec fn Flight.has_same_bottles(self, before: Flight) -> Bool {
  @entries.size == before.entries.size
    and every wine in 0..@entries.size { @bottle_count(wine) == before.bottle_count(wine) }
}

pub fn Flight.available(self) -> List<Size> { available_in(@entries) }

pub fn Flight.has_begun(self) -> Bool { @seats.any(seat => not seat.had.is_empty()) }

// Until a flight begins, nothing has come out of its bottles.
proof fn untouched_until_begun(flight: Flight) {
  require not flight.has_begun()
  claim every entry in flight.entries { entry.stock.is_untouched() }

  prove every wine, entry in flight.entries {
    every index, bottle in entry.stock.bottles {
      if bottle.glasses.first() is some(glass) {
        times_poured(flight.entries, Pour { guest: glass.guest, wine, bottle: index, ml: glass.ml })
          > 0
      }
    }
  }
}

pub fn Flight.is_poured(self) -> Bool { @seats.all(seat => seat.to_come.is_empty()) }

// Once a flight is poured, each guest who's there has had exactly one good glass of each available
// wine.
pub proof fn each_guest_gets_each_wine_once(flight: Flight, guest: Size, wine: Size) {
  require flight.is_poured(), guest < flight.seats.size, wine < flight.entries.size
  require flight.company[guest], flight.entries[wine].stock.is_available()
  claim stock.good_glasses(flight.entries[wine].stock.bottles, guest) == 1

  // The wine isn't still to come, so it isn't owed, so the guest has had it.
  prove flight.seats[guest].to_come.count_of(wine) == 0
}

// How many of these guests get the wine at this place, whether it's been served or is still to
// come.
pub spec fn turns(seats: [Seat], wine: Size, place: Size) -> Int {
  seats.count(seat => seat.order().get(place) == wine)
}

// When a flight starts, and to its end unless it's reworked, no wine comes first, or at any
// other place, for two guests more than another does.
pub proof fn is_balanced(flight: Flight, a: Size, b: Size, place: Size) {
  require not flight.has_begun() or not flight.is_reworked
  require a < flight.entries.size, flight.entries[a].stock.is_available()
  require b < flight.entries.size, flight.entries[b].stock.is_available()
  claim turns(flight.seats, a, place) <= turns(flight.seats, b, place) + 1

  // Each wine's turns are those that it has in the table, which is balanced.
  wines = flight.available()
  if place < wines.size and wines.find(a) is some(index_a) and wines.find(b) is some(index_b) {
    turns_in_table(flight.seats, flight.company, wines, index_a, place)
    turns_in_table(flight.seats, flight.company, wines, index_b, place)
    orders.no_wine_is_favored(
      row_of(flight.company, flight.seats.size),
      index_a,
      index_b,
      place,
      wines.size,
    )
  }
}

proof fn turns_in_table(seats: [Seat], company: [Bool], wines: [Size], index: Size, place: Size) {
  require follows_table(seats, company, wines), wines.all_distinct(wine => wine)
  require index < wines.size, place < wines.size
  claim turns(seats, wines[index], place)
    == orders.times_at(row_of(company, seats.size), index, place, wines.size)

  if seats.size > 0 {
    turns_in_table(seats[..seats.size - 1], company[..seats.size - 1], wines, index, place)
  }
}

pub fn Flight.rounds(self) -> Int {
  @seats.map(seat => seat.had.size + seat.to_come.size).max() else 0
}

pub fn Flight.rounds_begun(self) -> Int { @seats.map(seat => seat.had.size).max() else 0 }

// The rounds that haven't begun. Catching up takes none.
pub fn Flight.rounds_to_come(self) -> Int {
  begun = @rounds_begun()
  left = @seats.map(seat => seat.had.size + seat.to_come.size - max(begun, seat.level_at))
  left.filter(rounds => rounds > 0).max() else 0
}

// The round that the room's next tray is part of, counting from 0.
pub fn Flight.round(self) -> Int { round_of(@seats) else @rounds() }

fn round_of(seats: [Seat]) -> Size? {
  unfinished = seats.filter(seat => not seat.to_come.is_empty() and not seat.is_catching_up())
  unfinished.map(seat => seat.had.size).min()
}

pub fn Flight.is_catching_up(self) -> Bool { @seats.any(seat => seat.is_catching_up()) }

pub fn Flight.glasses_to_come(self) -> Int { @seats.sum(seat => seat.to_come.size) }

// The guests who have yet to get their glass in this round. Any who are catching up go first, in
// rounds of their own.
pub fn Flight.waiting_in_round(self) -> List<Size> {
  behind = @seats.filter(seat => seat.is_catching_up()).map(seat => seat.had.size).min()
  round = behind else @round()
  var guests = List<Size>()
  for guest, seat in @seats {
    if behind is not none and not seat.is_catching_up() { continue }
    if seat.had.size == round and not seat.to_come.is_empty() { guests.push(guest) }
  }

  guests
}

fn Flight.serve(edit self, guest: Size) -> Pour {
  require guest < @seats.size, not @seats[guest].to_come.is_empty()
  claim @is_same_flight(old self)

  // The glass that goes on the tray is the one that's entered against its bottle.
  claim @entries[result.wine].stock.bottles[result.bottle].glasses.last()
    == Glass { guest: result.guest, ml: result.ml }

  wine = @seats[guest].to_come.remove(0)
  (bottle, ml) = @entries[wine].stock.pour(guest)
  pour = Pour { guest, wine, bottle, ml }
  @seats[guest].had.push(pour)
  proof same_available(@entries, old @entries)
  pour
}

// Pours the next tray. A round is split evenly, so nine glasses go as five and four, and not as
// eight and one.
pub fn Flight.serve_tray(edit self, tray_size: Size) -> List<Pour> {
  require tray_size > 0
  claim @is_same_flight(old self)

  // What goes on the tray is just what's added to the guests' record.
  claim every pour: Pour {
    times_given(@seats, pour) == times_given(old @seats, pour) + result.count_of(pour)
  }

  // Nobody gets a glass of a flight that they aren't there for.
  claim every pour in result { @company.get(pour.guest) == true }

  // Each guest is given the next wine in their order, which stays as it was.
  claim @is_reworked == old @is_reworked
  claim every guest, seat in @seats { seat.order() == (old @seats)[guest].order() }

  waiting = @waiting_in_round()
  trays = max(1, waiting.size.ceil_div(tray_size))
  var tray = List<Pour>()
  for guest in waiting[..waiting.size.ceil_div(trays)] { tray.push(@serve(guest)) }
  tray
}

// This pours from a copy, so the tray that's shown can't differ from the one that's recorded.
pub fn Flight.next_tray(self, tray_size: Size) -> List<Pour> {
  var rehearsal = copy self
  rehearsal.serve_tray(tray_size)
}

// Each guest's next glass, on whichever tray it comes. The trays before it decide its bottle.
pub fn Flight.next_glasses(self, tray_size: Size) -> List<Pour> {
  var rehearsal = copy self, glasses = List<Pour>(), served = Set<Size>()
  waiting = @seats.count(seat => not seat.to_come.is_empty())
  while glasses.size < waiting {
    for pour in rehearsal.serve_tray(tray_size) {
      if served.add(pour.guest) { glasses.push(pour) }
    }
  }

  glasses
}

pub fn Flight.open(edit self, wine: Size, bottle: Size, now: Moment) {
  claim @is_same_flight(old self) and @seats == old @seats and @is_reworked == old @is_reworked

  @entries[wine].stock.open(bottle, now)
  proof same_available(@entries, old @entries)
}

pub fn Entry.is_corked(self, bottle: Size) -> Bool { @stock.bottles[bottle].fault == :corked }

// The wines that a guest has had and can still judge, in order. A corked glass or a withdrawn wine
// takes no place in that, so the advantage of being first passes to the next glass.
pub fn Flight.tasted(self, seat: Seat) -> List<Size> {
  good = seat.had.filter(pour => not @entries[pour.wine].is_corked(pour.bottle))
  good.map(pour => pour.wine).filter(wine => @entries[wine].stock.is_available())
}

// A guest can compare the wines only if they've had them all, whether or not they're still here.
pub fn Flight.can_vote(self, guest: Size) -> Bool {
  guest < @seats.size
    and @entries.all(entry => not entry.stock.is_available() or entry.stock.was_tasted_by(guest))
}

pub fn Flight.voters(self) -> List<Size> {
  all: List<Size> = List.filled_by(@seats.size, guest => guest)
  all.filter(guest => @can_vote(guest))
}

// Counts the good glasses, whether they've been served or are still to come.
pub fn Flight.tally(self) -> Tally {
  var tally: Tally = List.filled(@entries.size, List.filled(@available().size, 0))
  for seat in @seats {
    for place, wine in @tasted(seat) + seat.to_come { tally[wine][place] += 1 }
  }

  tally
}

// Takes a bottle out of service, and reworks the remaining pours.
pub fn Flight.spoil(edit self, wine: Size, bottle: Size, fault: Fault) {
  claim @is_same_flight(old self)
  claim @entries[wine].stock.bottles[bottle].fault
    == ((old @entries)[wine].stock.bottles[bottle].fault else fault)
  claim if not old @has_begun() { not @has_begun() }
  claim every guest, seat in @seats { seat.had == (old @seats)[guest].had }

  var entries = copy @entries
  entries[wine].stock.spoil(bottle, fault)
  @rework(entries, copy @company)
}

pub fn Flight.add_bottle(edit self, wine: Size) {
  require wine < @entries.size, @entries[wine].has_room()
  claim @has_same_wines(old self) and @company == old @company and @seats == old @seats
  claim @available() == old @available() and @is_reworked == old @is_reworked
  claim every other in 0..@entries.size {
    @bottle_count(other) == (old self).bottle_count(other) + Int(other == wine)
  }

  @entries[wine].stock.add_bottle(@entries[wine].wine.format.ml)
  proof same_available(@entries, old @entries)
}

// Shares each wine afresh among this company. The orders change only if that's a new one, or if a
// wine goes or returns.
pub fn Flight.share(edit self, company: [Bool]) {
  require company.size >= @company.size
  claim @has_same_wines(old self) and @has_same_bottles(old self) and @has_same_record(old self)
  claim @company == company and every entry in @entries { entry.stock.is_shared_fairly() }
  claim if company == old @company and @available() == old @available() {
    @seats == old @seats and @is_reworked == old @is_reworked
  }

  var entries = copy @entries
  for edit entry in entries { entry.stock.share(company) }
  if company == @company and available_in(entries) == @available() {
    @entries = entries
  } else {
    @rework(entries, company)
  }
}

// They're the same wines and bottles, with the same glasses poured from each.
spec fn is_restocked(after: [Entry], before: [Entry]) -> Bool {
  after.size == before.size and every wine, entry in after {
    spec was = before[wine]
    entry.code == was.code
      and entry.wine == was.wine
      and entry.stock.full_pour == was.stock.full_pour
      and entry.stock.bottles.size == was.stock.bottles.size
      and every index, bottle in entry.stock.bottles {
        bottle.size_ml == was.stock.bottles[index].size_ml
          and bottle.glasses == was.stock.bottles[index].glasses
      }
  }
}

// Brings the orders into line with these stocks.
fn Flight.rework(edit self, take entries: List<Entry>, company: [Bool]) {
  proved require is_restocked(entries, @entries) and company.size >= @company.size
  proved require every entry in entries { entry.stock.company == company }
  claim @entries == old entries and @company == company and @is_sweet == old @is_sweet
  claim @has_same_record(old self)

  has_begun = @has_begun()
  joining = newcomers(@company, company)
  @entries = entries
  @company = company
  if has_begun {
    @seats = amended_seats(@entries, @seats, @company)
    @is_reworked = true
    @start_catching_up(joining)
    tally = @tally()
    tasted = @seats.map(seat => Int(@tasted(seat).size))
    rebalance.even_out(edit @seats, tasted, tally)
  } else {
    proof untouched_until_begun(old self)
    @seats = balanced_seats(@entries, @company)
  }
}

fn newcomers(before: [Bool], after: [Bool]) -> List<Size> {
  all: List<Size> = List.filled_by(after.size, guest => guest)
  all.filter(guest => after[guest] and before.get(guest) != true)
}

// They catch up to the room's round. If the room has finished, all their glasses come that way.
fn Flight.start_catching_up(edit self, joining: [Size]) {
  claim identical(self, Flight { ..old self, seats: @seats }) and @has_same_record(old self)

  var room = List<Seat>()
  for guest, seat in @seats {
    if not joining.has(guest) { room.push(seat) }
  }

  (round, begun) = (round_of(room), @rounds_begun())
  for guest in joining {
    edit seat = @seats[guest]
    seat.level_at = round else max(begun, seat.had.size + seat.to_come.size)
  }
}

// Keeps each guest's order, but drops a withdrawn wine. One that's owed again comes next. A guest
// who joins starts from a row of the table, so that the others' orders seldom have to change.
fn amended_seats(entries: [Entry], seats: [Seat], company: [Bool]) -> List<Seat> {
  claim result.size == company.size
  claim every guest, seat in result { is_whats_owed(seat.to_come, entries, guest) }

  available = available_in(entries)
  List.filled_by(company.size, guest => {
    var seat = seats.get(guest) else Seat { to_come: [] }
    if seat.to_come.is_empty() {
      seat.to_come = orders.order_for(row_of(company, guest), available)
    }

    Seat { ..seat, to_come: owed_wines(entries, guest, seat.to_come) }
  })
}
