// Serving another flight next.
part of evening

// The place of the first open flight that hasn't begun. With none, it's the end of the list.
pub fn Evening.next_to_begin(self) -> Size {
  claim @closed <= result <= @flights.size
  claim every index in @closed..@flights.size { @flights[index].has_begun() == (index < result) }

  is_under_way = @closed < @flights.size and @flights[@closed].has_begun()
  if is_under_way { @closed + 1 } else { @closed }
}

// A sweet flight can't pass a dry one.
pub fn Evening.can_serve_next(self, flight: Size) -> Bool {
  next = @next_to_begin()
  next < flight < @flights.size and @flights[flight].is_sweet == @flights[next].is_sweet
}

// This isn't a Change, since sharing the wines afresh could alter the size of a pour.
pub fn Evening.serve_next(edit self, flight: Size) {
  // A flight can be chosen just if an earlier one has yet to begin, and it would pass no dry one
  // while being sweet.
  spec was = old @flights
  spec place = (old self).next_to_begin()
  claim succeeds
    == (place < flight < was.size
      and every passed in place..flight { was[passed].is_sweet or not was[flight].is_sweet })
  claim if fails { identical(self, old self) }

  // It becomes the next to begin, and the others keep their order. Each goes whole, with its codes,
  // pours, bottles, orders and guests.
  claim if succeeds {
    @flights == was[..place] + [was[flight]] + was[place..flight] + was[flight + 1..]
  }

  // A flight that's closed, or that anyone has tasted, keeps its number and its record.
  claim every index, before in was {
    if index < @closed or before.has_begun() { identical(@flights[index], before) }
  }

  // Nothing else changes, so the plan, the votes and the reveal are as they were.
  claim identical(self, Evening {
    ..old self,
    flights: @flights,
    planned_places: @planned_places,
    kept_glasses: @kept_glasses,
  })

  // No glass that was filled for one flight is kept for another.
  claim if succeeds {
    if was[@closed].has_begun() {
      @kept_glasses == old @kept_glasses
    } else {
      @kept_glasses.is_empty()
    }
  }

  if not @can_serve_next(flight) { fail OutOfTurn {} }
  next = @next_to_begin()
  kept = @as_filled(@kept_glasses)
  bring_forward(edit @flights, flight, next)
  bring_forward(edit @planned_places, flight, next)
  @keep(kept, :move)
}

fn bring_forward<T>(edit items: List<T>, from: Size, to: Size) {
  item = items.remove(from)
  items.insert(to, item)
}
