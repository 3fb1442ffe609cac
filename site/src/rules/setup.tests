import ./helpers { crowd }
import ./sample

expect sample.tasting().problems().is_empty()
expect Setup { lineup: Lineup([]) }.problems() == [:no_wines, :no_guests]

test "each guest needs a glass" {
  expect Setup { ..sample.tasting(), glasses: 9 }.problems().is_empty()
  expect Setup { ..sample.tasting(), glasses: 8 }.problems() == [:too_few_glasses(9)]
}

test "a wine has to stretch to 20 ml for everyone" {
  var setup = Setup { ..sample.tasting(), guests: crowd(25) }
  expect setup.problems().is_empty()
  setup.guests.push("One more")
  expect setup.problems() == [:too_little("Jurançon 2020")]
}

test "there can't be more wines than codes" {
  wines = List.filled_by(85, id => Wine { id, name: "Wine {id}", style: :red })
  expect Setup { lineup: Lineup([wines]), guests: ["Ana"] }.problems() == [:too_many_wines]
}
