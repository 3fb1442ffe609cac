// A flight goes out in rounds. A round gives each guest one glass, on as many trays as that takes.
part of flight

pub fn Flight.rounds(self) -> Int {
  @seats.map(seat => seat.had.size + seat.to_come.size).max() else 0
}

pub fn Flight.rounds_begun(self) -> Int { @seats.map(seat => seat.had.size).max() else 0 }

// The rounds that haven't begun. Catching up takes none.
pub fn Flight.rounds_to_come(self) -> Int {
  begun = @rounds_begun()
  left = @seats.map(seat => seat.had.size + seat.to_come.size - max(begun, seat.level_at))
  left.filter(rounds => rounds > 0).max() else 0
}

// The round that the room's next tray is part of, counting from 0.
pub fn Flight.round(self) -> Int { round_of(@seats) else @rounds() }

fn round_of(seats: [Seat]) -> Size? {
  unfinished = seats.filter(seat => not seat.to_come.is_empty() and not seat.is_catching_up())
  unfinished.map(seat => seat.had.size).min()
}

pub fn Flight.glasses_to_come(self) -> Int { @seats.sum(seat => seat.to_come.size) }

// The guests who have yet to get their glass in this round. Any who are catching up go first, in
// rounds of their own.
pub fn Flight.waiting_in_round(self) -> List<Size> {
  behind = @seats.filter(seat => seat.is_catching_up()).map(seat => seat.had.size).min()
  round = behind else @round()
  var guests = List<Size>()
  for guest, seat in @seats {
    if behind is not none and not seat.is_catching_up() { continue }
    if seat.had.size == round and not seat.to_come.is_empty() { guests.push(guest) }
  }

  guests
}

fn Flight.serve(edit self, guest: Size) -> Pour {
  require guest < @seats.size, not @seats[guest].to_come.is_empty()
  claim @is_same_flight(old self)

  // The glass that goes on the tray is the one that's entered against its bottle.
  claim @entries[result.wine].stock.bottles[result.bottle].glasses.last()
    == Glass { guest: result.guest, ml: result.ml }

  wine = @seats[guest].to_come.remove(0)
  (bottle, ml) = @entries[wine].stock.pour(guest)
  pour = Pour { guest, wine, bottle, ml }
  @seats[guest].had.push(pour)
  proof same_available(@entries, old @entries)
  pour
}

// Pours the next tray. A round is split evenly, so nine glasses go as five and four, and not as
// eight and one.
pub fn Flight.serve_tray(edit self, tray_size: Size) -> List<Pour> {
  require tray_size > 0
  claim @is_same_flight(old self)

  // What goes on the tray is just what's added to the guests' record.
  claim every pour: Pour {
    times_given(@seats, pour) == times_given(old @seats, pour) + result.count_of(pour)
  }

  // Nobody gets a glass of a flight that they aren't there for.
  claim every pour in result { @company.get(pour.guest) == true }

  // Each guest is given the next wine in their order, which stays as it was.
  claim @is_reworked == old @is_reworked
  claim every guest, seat in @seats { seat.order() == (old @seats)[guest].order() }

  waiting = @waiting_in_round()
  trays = max(1, waiting.size.ceil_div(tray_size))
  var tray = List<Pour>()
  for guest in waiting[..waiting.size.ceil_div(trays)] { tray.push(@serve(guest)) }
  tray
}

// This pours from a copy, so the tray that's shown can't differ from the one that's recorded.
pub fn Flight.next_tray(self, tray_size: Size) -> List<Pour> {
  var rehearsal = copy self
  rehearsal.serve_tray(tray_size)
}

// Each guest's next glass, on whichever tray it comes. The trays before it decide its bottle.
pub fn Flight.next_glasses(self, tray_size: Size) -> List<Pour> {
  var rehearsal = copy self, glasses = List<Pour>(), served = Set<Size>()
  waiting = @seats.count(seat => not seat.to_come.is_empty())
  while glasses.size < waiting {
    for pour in rehearsal.serve_tray(tray_size) {
      if served.add(pour.guest) { glasses.push(pour) }
    }
  }

  glasses
}
