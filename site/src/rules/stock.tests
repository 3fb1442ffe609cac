// Half bottles, of which each fills seven 50 ml glasses. The first `served` guests have had theirs.
fn halves(bottles: Size, guests: Size, served: Size = 0) -> Stock {
  var stock = Stock(bottles, 375, guests, 50)
  for guest in 0..served { _ = stock.pour(guest) }
  stock
}

test "a pour moves to the next bottle when the first can't fill the glass" {
  var stock = halves(3, 10, served: 7)
  expect stock.pour(7) == (1, 50)
  expect stock.bottles.map(bottle => bottle.left_ml()) == [25, 325, 375]
}

test "pours shrink in steps of 5 ml, and no further than 20 ml" {
  expect halves(1, 7).pour_ml == 50
  expect halves(1, 8).pour_ml == 45
  expect halves(1, 18).pour_ml == 20
  expect halves(1, 19).pour_ml is none
  expect Stock(1, 375, 8, 48).pour_ml == 45
}

test "a spare stays sealed until a bottle is spoiled" {
  var stock = halves(3, 14)
  expect stock.bottles_to_open() == [0, 1]
  stock.open(0, Moment.epoch())
  stock.spoil(1, :corked)
  expect stock.bottles_to_open() == [2]
}

test "those who drank from a corked bottle are owed another glass, and nobody else is" {
  var stock = halves(3, 9, served: 9)
  stock.spoil(1, :corked)
  expect stock.is_waiting == [false, false, false, false, false, false, false, true, true]
  expect stock.pour(8) == (2, 50)
}

test "glasses from a spilled bottle still count" {
  var stock = halves(2, 4, served: 2)
  stock.spoil(0, :spilled)
  expect stock.is_waiting == [false, false, true, true]
}

test "without a spare the pours shrink, and with no bottle left the wine is withdrawn" {
  var stock = halves(2, 12, served: 3)
  stock.spoil(0, :corked)
  expect stock.pour_ml == 30
  stock.spoil(1, :spilled)
  expect not stock.is_available() and not stock.owes(0)
}

test "a shrunken pour is the largest that goes round, without topping up from a second bottle" {
  // Two halves hold 15 × 50 ml between them, but each fills only seven glasses.
  expect halves(2, 15).pour_ml == 45

  // Five guests are waiting for the 225 ml that's left, which is exactly 45 ml each.
  var stock = halves(2, 8, served: 3)
  stock.spoil(1, :spilled)
  expect stock.pour_ml == 45
}
