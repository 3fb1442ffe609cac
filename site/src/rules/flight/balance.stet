// The balanced orders that a flight starts with, and the proof that they favor no wine.
part of flight

// Those who are there take the table's rows in turn, so an absence leaves no gap.
fn row_of(company: [Bool], guest: Size) -> Size { company[..guest].count(is_there => is_there) }

// Each guest who's there has their row in the table for these wines, and the others have nothing.
spec fn follows_table(seats: [Seat], company: [Bool], wines: [Size]) -> Bool {
  seats.size == company.size and every guest, seat in seats {
    seat.order().size == (if company[guest] { wines.size } else { 0 })
      and every place, wine in seat.order() {
        wine == wines[orders.wine_at(row_of(company, guest), place, wines.size)]
      }
  }
}

fn balanced_seats(entries: [Entry], company: [Bool]) -> List<Seat> {
  proved require every entry in entries {
    entry.stock.is_untouched() and entry.stock.company == company
  }

  claim result.size == company.size
  claim every guest, seat in result { is_whats_owed(seat.to_come, entries, guest) }
  claim follows_table(result, company, available_in(entries))

  // Nothing has been poured, so everyone who's there is owed every available wine.
  prove every entry in entries {
    every guest, waits in entry.stock.is_waiting { waits == company[guest] }
  }

  available = available_in(entries)
  List.filled_by(company.size, guest => Seat {
    to_come: if company[guest] { orders.order_for(row_of(company, guest), available) } else { [] },
  })
}

// How many of these guests get the wine at this place, whether it's been served or is still to
// come.
pub spec fn turns(seats: [Seat], wine: Size, place: Size) -> Int {
  seats.count(seat => seat.order().get(place) == wine)
}

// When a flight starts, and to its end unless it's reworked, no wine comes first, or at any
// other place, for two guests more than another does.
pub proof fn is_balanced(flight: Flight, a: Size, b: Size, place: Size) {
  require not flight.has_begun() or not flight.is_reworked
  require a < flight.entries.size, flight.entries[a].stock.is_available()
  require b < flight.entries.size, flight.entries[b].stock.is_available()
  claim turns(flight.seats, a, place) <= turns(flight.seats, b, place) + 1

  // Each wine's turns are those that it has in the table, which is balanced.
  wines = flight.available()
  if place < wines.size and wines.find(a) is some(index_a) and wines.find(b) is some(index_b) {
    turns_in_table(flight.seats, flight.company, wines, index_a, place)
    turns_in_table(flight.seats, flight.company, wines, index_b, place)
    orders.no_wine_is_favored(
      row_of(flight.company, flight.seats.size),
      index_a,
      index_b,
      place,
      wines.size,
    )
  }
}

proof fn turns_in_table(seats: [Seat], company: [Bool], wines: [Size], index: Size, place: Size) {
  require follows_table(seats, company, wines), wines.all_distinct(wine => wine)
  require index < wines.size, place < wines.size
  claim turns(seats, wines[index], place)
    == orders.times_at(row_of(company, seats.size), index, place, wines.size)

  if seats.size > 0 {
    turns_in_table(seats[..seats.size - 1], company[..seats.size - 1], wines, index, place)
  }
}
