// Wording that several screens share.

pub fn sweetness(is_sweet: Bool) -> Str {
  if is_sweet { "sweet" } else { "dry" }
}

pub fn flight_title(index: Int, is_sweet: Bool) -> Text {
  "Flight {index + 1} · {sweetness(is_sweet)}"
}
