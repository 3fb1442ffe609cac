// The claims and the code both read these tables, so no proof would notice a wrong cell.

test "a style is served as dry or sweet just as its label says" {
  for style in Style.all {
    expect style.label.starts_with(if style.is_sweet { "Sweet " } else { "Dry " })
  }
}

test "a bottle holds what its label says" {
  for format in Format.all {
    expect format.label.cut(' ').0.to_float() == F64(format.ml) / 10.0
  }
}
