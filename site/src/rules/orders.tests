fn orders(guests: Size, wines: Size) -> List<List<Size>> {
  all: List<Size> = List.filled_by(wines, wine => wine)
  List.filled_by(guests, guest => order_for(guest, all))
}

expect orders(4, 4) == [[0, 1, 3, 2], [1, 2, 0, 3], [2, 3, 1, 0], [3, 0, 2, 1]]
expect order_for(5, []).is_empty()

test "over two squares, each wine follows each other wine twice" {
  wines = each(2..9)
  all = orders(2 * wines, wines)
  for first in 0..wines {
    for second in 0..wines {
      times = all.count(order => order.find(first).map(place => place + 1) == order.find(second))
      expect times == if first == second { 0 } else { 2 }
    }
  }
}
