// The wines, in their flights, as the merchant arranges them.
import ./indexes
import ./wine { Wine }

pub type Lineup { pub readonly flights: List<List<Wine>> }
  // No flight is empty or mixes dry wines with sweet, and the dry flights come first.
  claim every flight in @flights { is_all(flight, is_sweet(flight)) }
  claim every later in 0..@flights.size {
    every earlier in 0..later { is_sweet(@flights[later]) or not is_sweet(@flights[earlier]) }
  }

pub spec fn is_all(flight: [Wine], sweet: Bool) -> Bool {
  flight.size > 0 and every wine in flight { wine.style.is_sweet == sweet }
}

pub fn is_sweet(flight: [Wine]) -> Bool { flight.size > 0 and flight[0].style.is_sweet }

// How many times the wine is listed, in all the flights together.
pub spec fn times_listed(flights: [List<Wine>], wine: Wine) -> Int {
  flights.sum(flight => flight.count_of(wine))
}

// The dry part of each flight that has one, or else the sweet part.
fn parts(flights: [List<Wine>], sweet: Bool) -> List<List<Wine>> {
  claim every part in result { is_all(part, sweet) }
  claim every wine: Wine {
    times_listed(result, wine)
      == if wine.style.is_sweet == sweet { times_listed(flights, wine) } else { 0 }
  }

  flights
    .map(flight => flight.filter(wine => wine.style.is_sweet == sweet))
    .filter(part => part.size > 0)
}

pub fn Lineup.new(flights: [List<Wine>]) -> Lineup {
  claim every wine: Wine {
    times_listed(result.flights, wine) == times_listed(flights, wine)
  }

  Lineup { flights: parts(flights, false) + parts(flights, true) }
}

pub Lineup is StandIn {
  fn stand_in(self) -> List<List<Wine>> { @flights }
  fn from_stand_in(take flights: List<List<Wine>>) -> Lineup? { Lineup(flights) }
}

pub fn Lineup.wines(self) -> List<Wine> {
  claim every flight in @flights {
    every wine in flight { result.has(wine) }
  }

  @flights.flat_map(flight => flight)
}

pub fn Lineup.wine(self, id: Int) -> Wine? { @wines().first_where(wine => wine.id == id) }

pub fn Lineup.flight_of(self, id: Int) -> Size? {
  @flights.find_where(flight => flight.any(wine => wine.id == id))
}

pub type Clash = removed | changed | rearranged

// Why a form that was opened on `seen` can no longer put this wine in this flight.
pub fn Lineup.clash_since(self, seen: Lineup, id: Int, flight: Size?) -> Clash? {
  if @wine(id) != seen.wine(id) {
    return if @wine(id) is none { :removed } else { :changed }
  }

  if @flight_of(id) != seen.flight_of(id) { return :rearranged }

  // A flight is known by its number, which may have passed to other wines.
  chosen = try flight
  is_another = @wines().any(wine => {
    seen.flight_of(wine.id) is some(was) and (was == chosen) != (@flight_of(wine.id) == chosen)
  })

  if is_another { :rearranged } else { none }
}

// The flights that a dry wine may join, or else those that a sweet one may.
pub fn Lineup.flights_for(self, sweet: Bool) -> List<Size> {
  indexes.matching(@flights.size, index => is_sweet(@flights[index]) == sweet)
}

fn Lineup.flights_without(self, id: Int) -> List<List<Wine>> {
  claim every wine: Wine {
    times_listed(result, wine) == if wine.id == id { 0 } else { times_listed(@flights, wine) }
  }

  @flights.map(flight => flight.filter(wine => wine.id != id))
}

pub fn Lineup.remove(edit self, id: Int) {
  claim every wine: Wine {
    times_listed(@flights, wine) == if wine.id == id { 0 } else { times_listed(old @flights, wine) }
  }

  self = Lineup(@flights_without(id))
}

// Adds a wine, or replaces the one that has its id. A `flight` of none is a new one. Without a
// `place`, the wine stays where it was in that flight, or else goes last.
pub fn Lineup.put(edit self, wine: Wine, flight: Size?, place: Size? = none) {
  claim every other: Wine {
    times_listed(@flights, other)
      == if other.id == wine.id { Int(other == wine) } else { times_listed(old @flights, other) }
  }

  var flights = @flights_without(wine.id)
  if flight is some(index) and index < flights.size {
    last = flights[index].size
    wanted = place else @flights[index].find_where(other => other.id == wine.id) else last
    flights[index].insert(min(wanted, last), wine)
  } else {
    flights.push([wine])
  }

  self = Lineup(flights)
}

pub fn Lineup.can_serve_earlier(self, flight: Size) -> Bool {
  0 < flight < @flights.size and is_sweet(@flights[flight]) == is_sweet(@flights[flight - 1])
}

pub fn Lineup.serve_earlier(edit self, flight: Size) {
  claim every wine: Wine {
    times_listed(@flights, wine) == times_listed(old @flights, wine)
  }

  if not @can_serve_earlier(flight) { return }
  var flights = copy @flights
  flights.swap(flight - 1, flight)
  self = Lineup(flights)
}
