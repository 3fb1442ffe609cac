// A wine's code. Its color goes by its place in the flight, which says nothing about the wine.

table palette(index: Int) -> Literal {
  0    => "#1d6a73"
  1    => "#b04a1c"
  2    => "#59479e"
  3    => "#47701f"
  4    => "#a52a66"
  5    => "#2659a8"
  6    => "#80600a"
  else => "#4d5259"
}

pub fn color(wine: Size) -> Literal { palette(wine % 8) }

pub view Code(code: Int, wine: Size, is_void: Bool = false) {
  <span class="code" class.void={is_void} style.background-color={color(wine)}>
    {code}
    if is_void { <span class="sr-only">" (spoiled)"</span> }
  </span>
}
