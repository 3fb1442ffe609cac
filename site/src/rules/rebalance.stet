// Evens out the remaining orders, after a spoiled bottle has upset them partway through a flight.
import ./seat { Seat }

// For each wine, how many guests get it in each round.
pub type Tally = List<List<Int>>

// The first glass has the greatest advantage, so no gain in a later round is worth a loss there.
fn weight(round: Int) -> Int {
  if round == 0 { 1000 } else { 1 }
}

// How much more even a round becomes if one guest gets `to` in place of `from`.
fn gain(tally: Tally, round: Int, from: Size, to: Size) -> Int {
  weight(round) * (tally[from][round] - tally[to][round] - 1)
}

fn move_glass(edit tally: Tally, round: Int, from: Size, to: Size) {
  tally[from][round] -= 1
  tally[to][round] += 1
}

// Swaps two of a guest's remaining glasses, if that helps. Returns whether it did.
fn improve(edit seat: Seat, edit tally: Tally) -> Bool {
  claim is_permutation(seat.to_come, old seat.to_come) and seat.had == old seat.had

  served = seat.had.size
  for later in 0..seat.to_come.size {
    for earlier in 0..later {
      (a, b) = (seat.to_come[earlier], seat.to_come[later])
      if gain(tally, served + earlier, a, b) + gain(tally, served + later, b, a) > 0 {
        move_glass(edit tally, served + earlier, a, b)
        move_glass(edit tally, served + later, b, a)
        seat.to_come.swap(earlier, later)
        return true
      }
    }
  }

  false
}

// Orders change only where that helps, since a tray may be half poured already. Each swap lowers
// the weighted sum of the tally's squares, so this ends.
pub fn even_out(edit seats: List<Seat>, take tally: Tally) {
  claim is_reordering(seats, old seats)

  var has_improved = true
  while has_improved {
    invariant is_reordering(seats, old seats)

    has_improved = false
    for guest in 0..seats.size {
      invariant is_reordering(seats, old seats)

      if improve(edit seats[guest], edit tally) { has_improved = true }
    }
  }
}

// Nobody gains or loses a glass.
pub spec fn is_reordering(after: [Seat], before: [Seat]) -> Bool {
  after.size == before.size and every guest, seat in after {
    is_permutation(seat.to_come, before[guest].to_come) and seat.had == before[guest].had
  }
}
