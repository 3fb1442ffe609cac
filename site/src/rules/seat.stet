// One guest's way through a flight.
import ./bottle { PourMl }
import ./names

// A wine is known by its place in the flight's list, and a bottle by its place in the wine's stock.
pub data Pour { guest: Size, wine: Size, bottle: Size, ml: PourMl }

// The same glass once the list of guests has changed, or none if its guest has been removed.
pub fn Pour.reseated(self, before: [Text], after: [Text]) -> Pour? {
  Pour { ..self, guest: try names.new_place(@guest, before, after) }
}

pub data Seat {
  had: List<Pour> = [],
  to_come: List<Size>,
  // A guest who joins a flight that's under way is level with the room after this many glasses.
  level_at: Size = 0,
}

pub fn Seat.is_catching_up(self) -> Bool { @had.size < @level_at and not @to_come.is_empty() }

// The wines that the guest has been given, and then those that they will be.
pub spec fn Seat.order(self) -> [Size] { @had.map(pour => pour.wine) + @to_come }
