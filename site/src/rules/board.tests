import ./evening { OutOfTurn }
import ./helpers { bottle_of, follow, started }
import ./sample
import ./setup { Setup }

fn pour_until_reveal(edit night: Evening) {
  while night.step() != :unveil { follow(edit night) }
}

// Each name that the guests can see, with its votes and a star for a winner.
fn shown(night: Evening) -> List<Text> {
  known = for_guests(night).panels.flat_map(panel => panel.cards.filter_map(card => card.identity))
  known.map(it => "{it.wine.name}: {it.votes}{if it.is_winner { "*" } else { "" }}").sorted()
}

test "the bags come off from the least liked to the favorite, and the votes are then locked" {
  var night = started()
  pour_until_reveal(edit night)
  expect night.closed == 3 and shown(night).is_empty()
  for guest, name in ["Chablis", "Sancerre", "Chablis"] {
    night.vote(guest, bottle_of(night, name).wine)
  }

  night.unveil()
  expect shown(night) == ["Savennières 2021: 0"]
  expect night.vote(3, 0) fails OutOfTurn {}
  expect night.end_reveal() fails OutOfTurn {}
  night.unveil()
  night.unveil()
  expect shown(night) == ["Chablis 2022: 2*", "Sancerre 2023: 1", "Savennières 2021: 0"]
}

test "a withdrawn wine gets no votes and is unveiled first, and a tie has two winners" {
  var night = started()
  night.spoil(bottle_of(night, "Chablis"), :corked)
  pour_until_reveal(edit night)
  expect night.vote(0, bottle_of(night, "Chablis").wine) fails OutOfTurn {}
  for guest, name in ["Sancerre", "Savennières"] { night.vote(guest, bottle_of(night, name).wine) }
  night.unveil()
  expect shown(night) == ["Chablis 2022: 0"]
  night.unveil()
  night.unveil()
  expect shown(night) == ["Chablis 2022: 0", "Sancerre 2023: 1*", "Savennières 2021: 1*"]
}

test "a flight can be revealed before the next is poured" {
  var night = started(Setup { ..sample.tasting(), reveal_time: :after_each_flight })
  expect night.unveil() fails OutOfTurn {}
  pour_until_reveal(edit night)
  expect night.closed == 1
  while night.step() != :pour { follow(edit night) }
  expect for_guests(night).scene == :revealing(0)
  follow(edit night)
  expect for_guests(night).scene == :tasting(1) and shown(night).size == 3
}
