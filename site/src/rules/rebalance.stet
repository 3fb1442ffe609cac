// Evens out the remaining orders when a flight is reworked partway through, whether for a spoiled
// bottle, a wine that goes or returns, or a guest who does.
import ./seat { Seat }

// For each wine, how many guests get it first, second and so on.
pub type Tally = List<List<Int>>

// The first glass has the greatest advantage, so no gain at a later place is worth a loss there.
fn weight(place: Int) -> Int {
  if place == 0 { 1000 } else { 1 }
}

// How much more even a place becomes if one guest gets `to` in place of `from`.
fn gain(tally: Tally, place: Int, from: Size, to: Size) -> Int {
  weight(place) * (tally[from][place] - tally[to][place] - 1)
}

fn move_glass(edit tally: Tally, place: Int, from: Size, to: Size) {
  tally[from][place] -= 1
  tally[to][place] += 1
}

// Swaps two of a guest's remaining glasses, if that helps. Returns whether it did.
fn improve(edit seat: Seat, tasted: Int, edit tally: Tally) -> Bool {
  claim is_permutation(seat.to_come, old seat.to_come) and seat.had == old seat.had

  for later in 0..seat.to_come.size {
    for earlier in 0..later {
      (a, b) = (seat.to_come[earlier], seat.to_come[later])
      if gain(tally, tasted + earlier, a, b) + gain(tally, tasted + later, b, a) > 0 {
        move_glass(edit tally, tasted + earlier, a, b)
        move_glass(edit tally, tasted + later, b, a)
        seat.to_come.swap(earlier, later)
        return true
      }
    }
  }

  false
}

// Orders change only where that helps, since a tray may be half poured already. Each swap lowers
// the weighted sum of the tally's squares, so this ends. `tasted` has how many glasses count so
// far, for each guest.
pub fn even_out(edit seats: List<Seat>, tasted: [Int], take tally: Tally) {
  claim is_reordering(seats, old seats)

  var has_improved = true
  while has_improved {
    invariant is_reordering(seats, old seats)

    has_improved = false
    for guest in 0..seats.size {
      if improve(edit seats[guest], tasted[guest], edit tally) { has_improved = true }
    }
  }
}

// Nobody gains or loses a glass.
pub spec fn is_reordering(after: [Seat], before: [Seat]) -> Bool {
  after.size == before.size and every guest, seat in after {
    is_permutation(seat.to_come, before[guest].to_come) and seat.had == before[guest].had
  }
}
