// A dry flight with a wine for each count of bottles.
fn dry_flight(bottles: [Size], guests: Size) -> Flight {
  entries = List.filled_by(bottles.size, id => Entry {
    code: 100 + id,
    wine: Wine { id, name: "Wine {id}", style: :red, bottles: bottles[id] },
    stock: Stock(bottles[id], 750, guests, 50),
  })

  Flight(entries, guests, false)
}

fn next(edit flight: Flight, tray_size: Size = 99) -> List<(Size, Size)> {
  flight.serve_tray(tray_size).map(pour => (pour.guest, pour.wine))
}

test "each round gives every guest a different wine from the last" {
  var flight = dry_flight([1, 1, 1], 3)
  expect next(edit flight) == [(0, 0), (1, 1), (2, 2)]
  expect next(edit flight) == [(0, 1), (1, 2), (2, 0)]
  expect flight.round() == 2 and not flight.is_poured()
  expect next(edit flight) == [(0, 2), (1, 0), (2, 1)]
  expect flight.is_poured() and next(edit flight).is_empty()
}

test "a round that doesn't fit one tray is split evenly, and ends before the next begins" {
  var flight = dry_flight([1, 1], 9)
  expect flight.serve_tray(8).map(pour => pour.guest) == [0, 1, 2, 3, 4]
  expect flight.serve_tray(8).map(pour => pour.guest) == [5, 6, 7, 8]
  expect flight.round() == 1 and flight.glasses_to_come() == 9
}

test "a flight starts with the orders that are proved to be balanced" {
  flight = dry_flight(List.filled(each(1..9), Size(2)), 17)
  expect flight.available().size == flight.entries.size
  for guest, seat in flight.seats {
    expect seat.to_come == orders.order_for(guest, flight.available())
  }
}

test "a wine that's lost before the flight begins leaves a balanced flight of the others" {
  var flight = dry_flight([1, 1, 1, 1], 6)
  flight.spoil(1, 0, :corked)
  expect flight.tally() == [[2, 2, 2], [0, 0, 0], [2, 2, 2], [2, 2, 2]]
  for guest, seat in flight.seats { expect seat.to_come == orders.order_for(guest, [0, 2, 3]) }
}

test "a corked glass is replaced from the spare, and the wine keeps its turn at being first" {
  var flight = dry_flight([2, 1, 1], 3)
  _ = next(edit flight)
  flight.spoil(0, 0, :corked)
  expect flight.seats.map(seat => seat.to_come) == [[0, 1, 2], [2, 0], [0, 1]]
  expect flight.tally() == [[1, 1, 1], [1, 1, 1], [1, 1, 1]]
  expect flight.next_tray(9)[2] == Pour { guest: 2, wine: 0, bottle: 1, ml: 50 }
}

test "a spilled bottle that has a spare changes nobody's order" {
  var flight = dry_flight([2, 1, 1], 7)
  _ = next(edit flight)
  before = copy flight.seats
  flight.spoil(0, 0, :spilled)
  expect flight.seats == before
}

test "a wine that's lost during the first round still leaves the first glasses shared evenly" {
  var flight = dry_flight(List.filled(each(3..7), Size(1)), each(4..16))
  _ = next(edit flight, tray_size: each(2, 5))
  flight.spoil(each(0..3), 0, :corked)
  tally = flight.tally()
  firsts = flight.available().map(wine => tally[wine][0]).sorted()
  expect firsts[firsts.size - 1] - firsts[0] <= 1
}

test "the places after a withdrawal are evened out" {
  var flight = dry_flight([1, 1, 1, 1], 12)
  _ = next(edit flight)
  flight.spoil(3, 0, :corked)
  expect flight.tally() == [[4, 4, 4], [4, 4, 4], [4, 4, 4], [0, 0, 0]]
}
