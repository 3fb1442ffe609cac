fn dry(id: Int) -> Wine { Wine { id, name: "Dry {id}", style: :white } }
fn sweet(id: Int) -> Wine { Wine { id, name: "Sweet {id}", style: :sweet_red } }

fn ids(lineup: Lineup) -> List<List<Int>> {
  lineup.flights.map(flight => flight.map(wine => wine.id))
}

test "mixed flights are split, empty ones go, and the dry ones keep their order" {
  expect ids(Lineup([[sweet(1), dry(2)], [], [dry(3)]])) == [[2], [3], [1]]
}

test "arranging never loses a wine or adds one" (flights: List<List<Wine>>) {
  before = flights.flat_map(flight => flight.map(wine => wine.id))
  expect Lineup(flights).wines().map(wine => wine.id).sorted() == before.sorted()
}

test "a new dry flight goes ahead of the sweet ones" {
  var lineup = Lineup([[dry(1)], [sweet(2)]])
  lineup.put(dry(3), none)
  expect ids(lineup) == [[1], [3], [2]]
}

test "an edited wine keeps its place, and a flight goes with its last wine" {
  var lineup = Lineup([[dry(1)], [dry(2), dry(3)]])
  lineup.put(dry(2), 1)
  expect ids(lineup) == [[1], [2, 3]]
  lineup.put(dry(1), 1, place: 1)
  expect ids(lineup) == [[2, 1, 3]]
}

test "a sweet flight can't be moved ahead of a dry one" {
  var lineup = Lineup([[dry(1)], [dry(2)], [sweet(3)]])
  lineup.serve_earlier(2)
  lineup.serve_earlier(1)
  expect ids(lineup) == [[2], [1], [3]]
}
