test "the first place is evened out whatever that costs a later one" {
  // Twelve magnums serve 900 guests at most, so no later place can be further out than this.
  var seats: List<Seat> = [Seat { to_come: [0, 1] }]
  even_out(edit seats, [0], [[2, 899], [0, 1]])
  expect seats[0].to_come == [1, 0]
}
