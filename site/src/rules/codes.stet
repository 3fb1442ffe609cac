// Three-digit codes, as tasting panels use, since "A" or "1" would suggest a ranking.
import random

// Every code, in a random order. No two have the same digits, so a hurried "471" for "417" can't
// name another wine. There are no zeros and no doubled digits, which people find memorable.
pub fn draw(seed: Int) -> List<Int> {
  var generator = random.new(seed), codes = List<Int>()
  for low in 1..=9 {
    for middle in low + 1..=9 {
      for high in middle + 1..=9 {
        var digits: List<Int> = [low, middle, high]
        generator.shuffle(edit digits)
        codes.push(digits[0] * 100 + digits[1] * 10 + digits[2])
      }
    }
  }

  generator.shuffle(edit codes)
  codes
}

test "there's a code for each of 84 wines, and no two have the same digits" (seed: Int) {
  codes = draw(seed)
  expect codes.size == 84 and codes.all(code => 123 <= code <= 987)
  expect Set.of(codes.map(code => "{code}".bytes.sorted())).size == 84
}
