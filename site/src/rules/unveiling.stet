// A flight's reveal. The guests name their favorites, and then the bags come off one at a time.
import ./flight { Flight }
import ./indexes

pub data Unveiling { favorites: List<Size?>, unveiled: List<Size> = [] }

pub fn Unveiling.votes(self, wine: Size) -> Int { @favorites.count(favorite => favorite == wine) }

pub fn Unveiling.votes_cast(self) -> Int { @favorites.count(favorite => favorite is not none) }

// Wines that tie share the honor, and with no votes there's no winner.
pub fn Unveiling.is_winner(self, wine: Size) -> Bool {
  votes = @votes(wine)
  votes > 0 and not @favorites.any(favorite => favorite is some(other) and @votes(other) > votes)
}

// Withdrawn wines go first, and the favorite is kept for last.
pub fn Unveiling.next(self, flight: Flight) -> Size? {
  hidden = indexes.matching(flight.entries.size, wine => not @unveiled.has(wine))
  hidden.min_by(wine => (flight.entries[wine].stock.is_available(), @votes(wine)))
}

// How many guests chose the first good glass that they were given.
pub fn Unveiling.first_glass_votes(self, flight: Flight) -> Int {
  var votes = 0
  for guest, seat in flight.seats {
    if flight.tasted(seat).first() is some(first) and @favorites[guest] == first { votes += 1 }
  }

  votes
}
