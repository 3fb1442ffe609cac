// One guest's way through a flight.
import ./bottle { PourMl }

// A wine is known by its place in the flight's list, and a bottle by its place in the wine's stock.
pub data Pour { guest: Size, wine: Size, bottle: Size, ml: PourMl }

pub data Seat { had: List<Pour> = [], to_come: List<Size> }
