// The tasting as it runs: how it begins, and the rules that hold from then to the end.
import ./bottle { Fault, PourMl }
import ./codes
import ./flight { Entry, Flight, times_given }
import ./indexes
import ./lineup { Lineup }
import ./names
import ./seat { Pour }
import ./setup { Setup }
import ./stock
import ./unveiling { Unveiling }
import ./wine { Wine }

part evening/changes, evening/filled, evening/moves, evening/steps, evening/votes

pub type Evening {
  pub readonly setup: Setup,
  // The plan's guests, and then the latecomers.
  pub readonly guests: List<Text>,
  // For each guest, whether they haven't been marked as gone.
  pub readonly is_here: List<Bool>,
  // They're in the order that they're served.
  pub readonly flights: List<Flight>,
  // For each flight, its place in the plan, which stays the same when it's moved.
  pub readonly planned_places: List<Size>,
  // This many flights are over, so it's also the position of the one that's being poured.
  pub readonly closed: Size = 0,
  pub readonly unveilings: List<Unveiling>,
  // This many flights have had their reveal.
  pub readonly revealed: Size = 0,
  pub readonly is_bagged: Bool = false,
  pub readonly clean_glasses: Int,
  pub readonly trays_served: Int = 0,
  // A tray for those who are catching up doesn't count here, so it doesn't set the pace.
  pub readonly last_tray_at: Moment? = none,
  // The filled glasses that stayed when the pours were last reworked, and haven't been served yet.
  kept_glasses: List<Pour> = [],
}
  claim @revealed <= @closed <= @flights.size and @unveilings.size == @flights.size
  // The flights are the ones that were planned, each once, from start to finish.
  claim @flights.size == @setup.lineup.flights.size and @planned_places.size == @flights.size
  claim @planned_places.all_distinct(place => place)
  claim every index, place in @planned_places {
    place < @flights.size and is_as_planned(@flights[index], @setup.lineup.flights[place], @setup)
  }
  claim @setup.guests.size <= @guests.size and @guests[..@setup.guests.size] == @setup.guests
  // Somebody is here, and there's a glass for each.
  claim @is_here.size == @guests.size and 1 <= @is_here.count(it => it) <= @setup.glasses
  // A flight that's still to begin is for everyone who's here, and no open flight is for anyone
  // else.
  claim every index in @closed..@flights.size { is_for(@flights[index], @is_here) }
  // Dry flights stay ahead of sweet ones.
  claim every later in 0..@flights.size {
    every earlier in 0..later { @flights[later].is_sweet or not @flights[earlier].is_sweet }
  }
  // A flight doesn't begin until those before it have been poured in full.
  claim every index in 0..@closed { @flights[index].is_poured() }
  claim every index in @closed + 1..@flights.size { not @flights[index].has_begun() }
  // Nobody has had a glass until a tray has gone out.
  claim @trays_served > 0
    or (@trays_served == 0 and every flight in @flights { not flight.has_begun() })
  // No glass is filled until the bottles are bagged.
  claim @is_bagged or @kept_glasses.is_empty()
  // Only a closed flight has votes, so a move can't pass one to another wine.
  claim every index in @closed..@flights.size {
    every favorite in @unveilings[index].favorites { favorite is none }
  }
  // No bag comes off before its flight is over and its reveal has come.
  claim every index, unveiling in @unveilings {
    unveiling.unveiled.is_empty() or (index < @closed and index <= @revealed)
  }
  // If the plan keeps the reveals for the end, no bag comes off until every flight is over.
  claim if @setup.reveal_time == :at_the_end and @closed < @flights.size {
    every unveiling in @unveilings { unveiling.unveiled.is_empty() }
  }

// The flight has just these wines, with the plan's pour.
spec fn is_as_planned(flight: Flight, wines: [Wine], setup: Setup) -> Bool {
  is_permutation(flight.entries.map(entry => entry.wine), wines)
    and every entry in flight.entries { entry.stock.full_pour == setup.pour_ml }
}

spec fn is_for(flight: Flight, is_here: [Bool]) -> Bool {
  if not flight.has_begun() { return flight.company == is_here }
  flight.company.size <= is_here.size
    and every guest, is_there in flight.company { is_here[guest] or not is_there }
}

// Once anyone has had a sweet wine, no dry one is still to come for anyone, even as a replacement.
pub proof fn no_dry_after_sweet(evening: Evening, a: Size, b: Size) {
  require a < evening.flights.size, b < evening.flights.size
  require any entry in evening.flights[a].entries { entry.wine.style.is_sweet }
  require any entry in evening.flights[b].entries { not entry.wine.style.is_sweet }
  claim if evening.flights[a].has_begun() { evening.flights[b].is_poured() }
}

// The wines are listed by code, so nothing that follows gives away the order they were entered in.
fn coded_flight(setup: Setup, wines: [Wine], unused_codes: [Int]) -> Flight {
  claim result.is_sweet == lineup.is_sweet(wines) and not result.has_begun()
  claim is_as_planned(result, wines, setup)
    and result.company == List.filled(setup.guests.size, true)
  claim every entry in result.entries {
    entry.stock.bottles.size == entry.wine.bottles
      and entry.stock.is_available() == setup.has_enough(entry.wine)
  }

  entries = List.filled_by(wines.size, index => {
    Entry { code: unused_codes[index], wine: wines[index], stock: setup.stock_of(wines[index]) }
  })

  Flight(entries.sorted_by(entry => entry.code), setup.guests.size, lineup.is_sweet(wines))
}

// A wine that's too little for the guests starts out withdrawn. That only happens if some of them
// were let in on the strength of a bottle that was added later.
pub fn begin(setup: Setup, seed: Int) -> Evening? {
  claim (result is not none) == setup.is_workable()
  claim if result is some(night) {
    night.setup == setup and night.guests == setup.guests and night.is_here.all(it => it)
  }

  // The flights start in their planned order.
  claim if result is some(night) {
    every index, place in night.planned_places { place == index }
  }

  // Each wine starts with its planned bottles, and is on offer if those are enough.
  claim if result is some(night) {
    every flight in night.flights {
      every entry in flight.entries {
        entry.stock.bottles.size == entry.wine.bottles
          and entry.stock.is_available() == setup.has_enough(entry.wine)
      }
    }
  }

  if not setup.is_workable() { return none }
  drawn = codes.draw(seed)
  planned = setup.lineup.flights
  flights = List.filled_by(planned.size, index => {
    used = planned[..index].sum(wines => wines.size)
    coded_flight(setup, planned[index], drawn[used..])
  })

  no_votes = Unveiling { favorites: List.filled(setup.guests.size, none) }
  unveilings = List.filled(flights.size, no_votes)
  is_here = List.filled(setup.guests.size, true)
  Evening {
    setup,
    guests: setup.guests,
    is_here,
    flights,
    planned_places: List.filled_by(planned.size, place => place),
    unveilings,
    clean_glasses: setup.glasses,
  }
}

// The guests who haven't gone.
pub fn Evening.present(self) -> List<Size> {
  indexes.matching(@is_here.size, guest => @is_here[guest])
}

pub fn Evening.head_count(self) -> Int { @is_here.count(it => it) }

// The wine is in one of the flights, and hasn't been withdrawn.
pub spec fn Evening.offers(self, wine: Wine) -> Bool {
  any flight in @flights {
    any entry in flight.entries { entry.wine == wine and entry.stock.is_available() }
  }
}

pub fn Evening.wines_on_offer(self) -> List<Wine> {
  claim every wine: Wine { result.has(wine) == @offers(wine) }

  @flights.flat_map(flight => flight.available().map(wine => flight.entries[wine].wine))
}

// The planned wines in their planned order, with any bottles that were added.
pub fn Evening.stocked_lineup(self) -> Lineup {
  entries = @flights.flat_map(flight => flight.entries)
  Lineup(@setup.lineup.flights.map(wines => wines.map(wine => {
    (entries.first_where(entry => entry.wine == wine) else panic("a wine was lost")).stocked()
  })))
}

pub data BottleId { flight: Size, wine: Size, bottle: Size }

pub fn Evening.entry(self, id: BottleId) -> read Entry { @flights[id.flight].entries[id.wine] }

// Whether there's such a bottle, in a flight that isn't over.
pub fn Evening.is_in_play(self, id: BottleId) -> Bool {
  @closed <= id.flight < @flights.size
    and id.wine < @flights[id.flight].entries.size
    and id.bottle < @entry(id).stock.bottles.size
}

// Each method that alters an evening fails with this, and does nothing, if it isn't the time for
// it.
pub data OutOfTurn {}
