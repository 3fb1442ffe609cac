// The glasses that the pourer may have filled and hasn't served. `FilledGlasses.staying` is the
// rule for which of them stay, and all else that has to know asks it.
part of evening

// A Pour's numbers are places in one flight and one list of guests, so this says which. The flight
// is known by its place in the plan, which no move changes.
pub data FilledGlasses { flight: Size?, guests: List<Text>, pours: List<Pour> }

// The place in the plan of the flight that glasses are being filled for. There's none until the
// bottles are bagged, or once the last flight is closed.
pub fn Evening.flight_in_hand(self) -> Size? {
  if @is_bagged { @planned_places.get(@closed) } else { none }
}

// These pours, as glasses that were filled at this point of the evening.
pub fn Evening.as_filled(self, take pours: List<Pour>) -> FilledGlasses {
  FilledGlasses { flight: @flight_in_hand(), guests: @guests, pours }
}

// They're the tray that's on screen, and any that stayed from before.
pub fn Evening.filled_glasses(self) -> FilledGlasses {
  if @step() != :pour { return @as_filled(@kept_glasses) }
  tray = @next_tray()
  @as_filled(tray + @kept_glasses.filter(pour => not tray.has(pour)))
}

pub fn Evening.next_glasses(self) -> List<Pour> {
  flight = @flights.get(@closed) else return []
  flight.next_glasses(@setup.tray_size)
}

// What has happened since the glasses were filled. A move alters no flight's pours, and a rework
// may.
pub type Upset = move | rework

// A filled glass stays just if it's still its guest's next. So its flight has to be in hand, and
// after a rework its wine, amount and bottle have to be those that its guest now gets next.
pub fn FilledGlasses.staying(self, upset: Upset, after: Evening) -> List<Pour> {
  claim if upset == :move {
    result == if @is_for(after) { @pours } else { [] }
  }

  claim if upset == :rework and after.next_glasses() returns next {
    every pour: Pour {
      result.has(pour)
        == (@pours.has(pour) and @is_for(after) and @is_among(pour, next, after.guests))
    }
  }

  if @pours.is_empty() or not @is_for(after) { return [] }
  if upset == :move { return @pours }
  next = after.next_glasses()
  @pours.filter(pour => @is_among(pour, next, after.guests))
}

// The flight that they were filled for is the one in hand.
fn FilledGlasses.is_for(self, night: Evening) -> Bool {
  @flight is not none and @flight == night.flight_in_hand()
}

// The glass is among these others, though its guest may have another place in their list.
pub fn FilledGlasses.is_among(self, pour: Pour, others: [Pour], guests: [Text]) -> Bool {
  claim if @guests.get(pour.guest) is some(name) and guests.get(pour.guest) == name {
    result == others.has(pour)
  }

  // It never passes for a glass of another wine, bottle or amount, or for another guest's who was
  // on the list.
  claim if result {
    any glass in others {
      identical(glass, Pour { ..pour, guest: glass.guest })
        and guests.get(glass.guest) is some(owner)
        and (@guests.get(pour.guest) == owner or not @guests.has(owner))
    }
  }

  pour.reseated(@guests, guests) is some(same) and others.has(same)
}

// Remembers those that stay, since they may no longer be on screen.
pub fn Evening.keep(edit self, filled: FilledGlasses, upset: Upset) {
  @kept_glasses = filled.staying(upset, self)
}

// An earlier release had any glass for a later tray poured back after a report.
pub fn Evening.keep_only_the_next_tray(edit self) {
  wanted = @next_tray()
  @kept_glasses.retain(pour => wanted.has(pour))
}
