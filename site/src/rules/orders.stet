// Balanced serving orders, from a Williams design. That's a Latin square in which each wine also
// follows each other wine equally often, so that neither its place nor its neighbor favors it.

// How many wines along from a guest's first one they get at each place: 0, 1, -1, 2, -2 and so on.
// An odd number of wines needs two squares to balance its neighbors, the second one run backward.
fn shift(square: Size, place: Size, wines: Size) -> Size {
  require place < wines

  step = if wines % 2 == 1 and square % 2 == 1 { wines - 1 - place } else { place }
  if step == 0 { 0 } else if step % 2 == 1 { (step + 1) / 2 } else { wines - step / 2 }
}

// The wine that a guest gets at this place in a flight of `wines`.
pub fn wine_at(guest: Size, place: Size, wines: Size) -> Size {
  require place < wines

  wine: Int = guest % wines + shift(guest / wines, place, wines)
  if wine < wines { wine } else { wine - wines }
}

// A guest's order of the given wines.
pub fn order_for(guest: Size, wines: [Size]) -> List<Size> {
  claim result.size == wines.size
  claim every place, wine in result { wine == wines[wine_at(guest, place, wines.size)] }
  claim every wine in wines { result.has(wine) }
  claim if wines.all_distinct(wine => wine) { result.all_distinct(wine => wine) }

  proof one_place_each(guest, wines.size)
  List.filled_by(wines.size, place => wines[wine_at(guest, place, wines.size)])
}

// In any guest's order, each wine has exactly one place.
proof fn one_place_each(guest: Size, wines: Size) {
  claim every later in 0..wines {
    every earlier in 0..later {
      wine_at(guest, earlier, wines) != wine_at(guest, later, wines)
    }
  }

  claim every wine in 0..wines {
    any place in 0..wines { wine_at(guest, place, wines) == wine }
  }

  prove every wine in 0..wines { wine_at(guest, place_of(guest, wine, wines), wines) == wine }
}

// The inverse of wine_at.
spec fn place_of(guest: Size, wine: Size, wines: Size) -> Size {
  require wine < wines
  claim result < wines and wine_at(guest, result, wines) == wine

  gap = if wine >= guest % wines { wine - guest % wines } else { wine + wines - guest % wines }
  step = if gap == 0 { 0 } else if 2 * gap <= wines { 2 * gap - 1 } else { 2 * (wines - gap) }
  if wines % 2 == 1 and guest / wines % 2 == 1 { wines - 1 - step } else { step }
}

// How many of the first `guests` get this wine at this place.
pub spec fn times_at(guests: Size, wine: Size, place: Size, wines: Size) -> Int {
  require place < wines

  if guests == 0 { return 0 }
  times_at(guests - 1, wine, place, wines) + Int(wine_at(guests - 1, place, wines) == wine)
}

// However many guests there are, no wine comes first, or at any other place, for two guests more
// than another does.
pub proof fn no_wine_is_favored(guests: Size, a: Size, b: Size, place: Size, wines: Size) {
  require a < wines, b < wines, place < wines
  claim times_at(guests, a, place, wines) <= times_at(guests, b, place, wines) + 1

  // Each of the two has that place once in every whole square, and at most once in what's left.
  once_a_square(guests, a, place, wines)
  once_a_square(guests, b, place, wines)
}

proof fn once_a_square(guests: Size, wine: Size, place: Size, wines: Size) {
  require wine < wines, place < wines

  spec gap = wine - shift(guests / wines, place, wines)
  spec row = if gap < 0 { gap + wines } else { gap }
  claim times_at(guests, wine, place, wines) == guests / wines + Int(row < guests % wines)

  if guests > 0 { once_a_square(guests - 1, wine, place, wines) }
}
