// Guests, wines and flights are known by their places in a list, and this picks out such places.

// The indexes below `size` that pass the test, in order.
pub fn matching(size: Size, passes: pure fn(Size) -> Bool) -> List<Size> {
  all: List<Size> = List.filled_by(size, index => index)
  all.filter(index => passes(index))
}

expect matching(5, index => index != 1) == [0, 2, 3, 4] and matching(0, _ => true).is_empty()
