// The tasting as it runs: which flight is being poured, and what the backroom has to do next.
import ./bottle { Fault, PourMl }
import ./codes
import ./flight { Entry, Flight, times_given }
import ./lineup { Lineup }
import ./names
import ./seat { Pour }
import ./setup { Setup }
import ./stock
import ./unveiling { Unveiling }
import ./wine { Wine }

pub type Evening {
  pub readonly setup: Setup,
  // The plan's guests, and then the latecomers.
  pub readonly guests: List<Text>,
  // For each guest, whether they haven't been marked as gone.
  pub readonly is_here: List<Bool>,
  // They're in the order that they're served.
  pub readonly flights: List<Flight>,
  // For each flight, its place in the plan, which stays the same when it's moved.
  pub readonly planned_places: List<Size>,
  // This many flights are over, so it's also the position of the one that's being poured.
  pub readonly closed: Size = 0,
  pub readonly unveilings: List<Unveiling>,
  // This many flights have had their reveal.
  pub readonly revealed: Size = 0,
  pub readonly is_bagged: Bool = false,
  pub readonly clean_glasses: Int,
  pub readonly trays_served: Int = 0,
  // A tray for those who are catching up doesn't count here, so it doesn't set the pace.
  pub readonly last_tray_at: Moment? = none,
  // The filled glasses that stayed when the pours were reworked, and haven't been served yet.
  kept_glasses: List<Pour> = [],
}
  claim @revealed <= @closed <= @flights.size and @unveilings.size == @flights.size
  // The flights are the ones that were planned, each once, from start to finish.
  claim @flights.size == @setup.lineup.flights.size and @planned_places.size == @flights.size
  claim @planned_places.all_distinct(place => place)
  claim every index, place in @planned_places {
    place < @flights.size and is_as_planned(@flights[index], @setup.lineup.flights[place], @setup)
  }
  claim @setup.guests.size <= @guests.size and @guests[..@setup.guests.size] == @setup.guests
  // Somebody is here, and there's a glass for each.
  claim @is_here.size == @guests.size and 1 <= @is_here.count(it => it) <= @setup.glasses
  // A flight that's still to begin is for everyone who's here, and no open flight is for anyone
  // else.
  claim every index in @closed..@flights.size { is_for(@flights[index], @is_here) }
  // Dry flights stay ahead of sweet ones.
  claim every later in 0..@flights.size {
    every earlier in 0..later { @flights[later].is_sweet or not @flights[earlier].is_sweet }
  }
  // A flight doesn't begin until those before it have been poured in full.
  claim every index in 0..@closed { @flights[index].is_poured() }
  claim every index in @closed + 1..@flights.size { not @flights[index].has_begun() }
  // Only a closed flight has votes, so a move can't pass one to another wine.
  claim every index in @closed..@flights.size {
    every favorite in @unveilings[index].favorites { favorite is none }
  }
  // No bag comes off before its flight is over and its reveal has come.
  claim every index, unveiling in @unveilings {
    unveiling.unveiled.is_empty() or (index < @closed and index <= @revealed)
  }
  // If the plan keeps the reveals for the end, no bag comes off until every flight is over.
  claim if @setup.reveal_time == :at_the_end and @closed < @flights.size {
    every unveiling in @unveilings { unveiling.unveiled.is_empty() }
  }

// The flight has just these wines, with the plan's pour.
spec fn is_as_planned(flight: Flight, wines: [Wine], setup: Setup) -> Bool {
  is_permutation(flight.entries.map(entry => entry.wine), wines)
    and every entry in flight.entries { entry.stock.full_pour == setup.pour_ml }
}

spec fn is_for(flight: Flight, is_here: [Bool]) -> Bool {
  if not flight.has_begun() { return flight.company == is_here }
  flight.company.size <= is_here.size
    and every guest, is_there in flight.company { is_here[guest] or not is_there }
}

// Once anyone has had a sweet wine, no dry one is still to come for anyone, even as a replacement.
pub proof fn no_dry_after_sweet(evening: Evening, a: Size, b: Size) {
  require a < evening.flights.size, b < evening.flights.size
  require any entry in evening.flights[a].entries { entry.wine.style.is_sweet }
  require any entry in evening.flights[b].entries { not entry.wine.style.is_sweet }
  claim if evening.flights[a].has_begun() { evening.flights[b].is_poured() }
}

// The wines are listed by code, so nothing that follows gives away the order they were entered in.
fn coded_flight(setup: Setup, wines: [Wine], unused_codes: [Int]) -> Flight {
  claim result.is_sweet == lineup.is_sweet(wines) and not result.has_begun()
  claim is_as_planned(result, wines, setup)
    and result.company == List.filled(setup.guests.size, true)
  claim every entry in result.entries {
    entry.stock.bottles.size == entry.wine.bottles
      and entry.stock.is_available() == setup.has_enough(entry.wine)
  }

  entries = List.filled_by(wines.size, index => {
    Entry { code: unused_codes[index], wine: wines[index], stock: setup.stock_of(wines[index]) }
  })

  Flight(entries.sorted_by(entry => entry.code), setup.guests.size, lineup.is_sweet(wines))
}

// A wine that's too little for the guests starts out withdrawn. That only happens if some of them
// were let in on the strength of a bottle that was added later.
pub fn begin(setup: Setup, seed: Int) -> Evening? {
  claim (result is not none) == setup.is_workable()
  claim if result is some(night) {
    night.setup == setup and night.guests == setup.guests and night.is_here.all(it => it)
  }

  // The flights start in their planned order.
  claim if result is some(night) {
    every index, place in night.planned_places { place == index }
  }

  // Each wine starts with its planned bottles, and is on offer if those are enough.
  claim if result is some(night) {
    every flight in night.flights {
      every entry in flight.entries {
        entry.stock.bottles.size == entry.wine.bottles
          and entry.stock.is_available() == setup.has_enough(entry.wine)
      }
    }
  }

  if not setup.is_workable() { return none }
  drawn = codes.draw(seed)
  planned = setup.lineup.flights
  flights = List.filled_by(planned.size, index => {
    used = planned[..index].sum(wines => wines.size)
    coded_flight(setup, planned[index], drawn[used..])
  })

  no_votes = Unveiling { favorites: List.filled(setup.guests.size, none) }
  unveilings = List.filled(flights.size, no_votes)
  is_here = List.filled(setup.guests.size, true)
  Evening {
    setup,
    guests: setup.guests,
    is_here,
    flights,
    planned_places: List.filled_by(planned.size, place => place),
    unveilings,
    clean_glasses: setup.glasses,
  }
}

pub type Step = bag | open | wash | pour | close | unveil | done

// The step never depends on the time, so a button can't change under the pourer's hand.
pub fn Evening.step(self) -> Step {
  if not @is_bagged { return :bag }
  is_reveal_time = @closed == @flights.size or @setup.reveal_time == :after_each_flight
  if is_reveal_time and @revealed < @closed { return :unveil }
  flight = @flights.get(@closed) else return :done
  if flight.is_poured() { return :close }
  if flight.entries.any(entry => not entry.stock.bottles_to_open().is_empty()) { return :open }
  if @clean_glasses < @glasses_wanted(flight) { :wash } else { :pour }
}

// Washing comes between flights if it can, so that guests keep a flight's glasses side by side.
// Failing that it comes between rounds, so that nobody loses a glass that they've just been given.
fn Evening.glasses_wanted(self, flight: Flight) -> Int {
  if not flight.has_begun() { return min(flight.glasses_to_come(), @setup.glasses) }

  // A glass that's filled for a later round is no use for this one.
  waiting = flight.waiting_in_round()
  waiting.size + @kept_glasses.count(pour => not waiting.has(pour.guest))
}

pub fn Evening.next_tray(self) -> List<Pour> {
  flight = @flights.get(@closed) else return []
  flight.next_tray(@setup.tray_size)
}

// A glass as the pourer knows it. A Pour's numbers depend on the guests and the flight in hand.
pub data LabeledGlass { guest: Text, code: Int, bottle: Size, ml: PourMl }

pub fn Evening.labeled_tray(self) -> List<LabeledGlass> {
  @next_tray().map(pour => LabeledGlass {
    guest: @guests[pour.guest],
    code: @flights[@closed].entries[pour.wine].code,
    bottle: pour.bottle,
    ml: pour.ml,
  })
}

pub fn Evening.next_glasses(self) -> List<Pour> {
  flight = @flights.get(@closed) else return []
  flight.next_glasses(@setup.tray_size)
}

// The glasses that the pourer may have filled, and hasn't served.
pub fn Evening.filled_glasses(self) -> List<Pour> {
  if @step() != :pour { return @kept_glasses }
  tray = @next_tray()
  tray + @kept_glasses.filter(pour => not tray.has(pour))
}

// The guests who haven't gone.
pub fn Evening.present(self) -> List<Size> {
  all: List<Size> = List.filled_by(@is_here.size, guest => guest)
  all.filter(guest => @is_here[guest])
}

// The wine is in one of the flights, and hasn't been withdrawn.
pub spec fn Evening.offers(self, wine: Wine) -> Bool {
  any flight in @flights {
    any entry in flight.entries { entry.wine == wine and entry.stock.is_available() }
  }
}

pub fn Evening.wines_on_offer(self) -> List<Wine> {
  claim every wine: Wine { result.has(wine) == @offers(wine) }

  @flights
    .flat_map(flight => flight.entries)
    .filter(entry => entry.stock.is_available())
    .map(entry => entry.wine)
}

// The planned wines in their planned order, with any bottles that were added.
pub fn Evening.stocked_lineup(self) -> Lineup {
  entries = @flights.flat_map(flight => flight.entries)
  Lineup(@setup.lineup.flights.map(wines => wines.map(wine => {
    (entries.first_where(entry => entry.wine == wine) else panic("a wine was lost")).stocked()
  })))
}

pub data BottleId { flight: Size, wine: Size, bottle: Size }

pub fn Evening.entry(self, id: BottleId) -> read Entry { @flights[id.flight].entries[id.wine] }

// Whether there's such a bottle, in a flight that isn't over.
pub fn Evening.is_in_play(self, id: BottleId) -> Bool {
  @closed <= id.flight < @flights.size
    and id.wine < @flights[id.flight].entries.size
    and id.bottle < @entry(id).stock.bottles.size
}

// Each change below fails with this, and does nothing, if it isn't the time for it.
pub data OutOfTurn {}

pub fn Evening.bag(edit self) {
  if @is_bagged { fail OutOfTurn {} }
  @is_bagged = true
}

pub fn Evening.open(edit self, id: BottleId, now: Moment) {
  if not @is_in_play(id) { fail OutOfTurn {} }
  @flights[id.flight].open(id.wine, id.bottle, now)
}

pub fn Evening.spoil(edit self, id: BottleId, fault: Fault) {
  // Until its flight is over, a report always takes the bottle out of service.
  claim succeeds == (old self).is_in_play(id)
  claim if succeeds {
    @entry(id).stock.bottles[id.bottle].fault
      == ((old self).entry(id).stock.bottles[id.bottle].fault else fault)
  }

  // It reworks no other flight.
  claim every index, flight in @flights { index == id.flight or flight == (old @flights)[index] }

  if not @is_in_play(id) { fail OutOfTurn {} }
  filled = @filled_glasses()
  @flights[id.flight].spoil(id.wine, id.bottle, fault)
  @keep(filled)
}

// A filled glass stays if it's still its guest's next.
pub fn Evening.keep(edit self, filled: [Pour]) {
  wanted = @next_glasses()
  @kept_glasses = filled.filter(pour => wanted.has(pour))
}

pub fn Evening.keep_only_the_next_tray(edit self) {
  wanted = @next_tray()
  @kept_glasses.retain(pour => wanted.has(pour))
}

// How the evening can depart from its plan, until the last flight is closed.
pub type Change =
  | another_bottle(flight: Size, wine: Size)
  | arrival(guests: List<Text>, waits: Bool)
  | departure(guest: Size)
  | comeback(guest: Size, waits: Bool)

// How many more guests would be here.
pub fn Change.entering(self) -> Size {
  match self {
    :arrival(guests, _) => guests.size
    :comeback(_, _) => 1
    :another_bottle(_, _) | :departure(_) => 0
  }
}

// Whether those who come wait for the next flight.
fn Change.waits(self) -> Bool { self is :arrival(_, true) | :comeback(_, true) }

pub fn Evening.head_count(self) -> Int { @is_here.count(it => it) }

// Until then, the guests are changed in the plan itself.
fn Evening.is_plan_fixed(self) -> Bool { @trays_served > 0 or @closed > 0 }

// A flight is under way, and there's another after it.
pub fn Evening.can_wait(self) -> Bool {
  @closed + 1 < @flights.size and @flights[@closed].has_begun()
}

pub fn Evening.has_glasses_for(self, change: Change) -> Bool {
  @head_count() + change.entering() <= @setup.glasses
}

pub fn Evening.allows(self, change: Change) -> Bool {
  if @closed == @flights.size or not @has_glasses_for(change) { return false }
  if change.waits() and not @can_wait() { return false }
  match change {
    :another_bottle(flight, wine) => {
      id = BottleId { flight, wine, bottle: 0 }
      @is_in_play(id) and @entry(id).has_room()
    }
    :arrival(guests, _) => @is_plan_fixed()
      and not guests.is_empty()
      and names.admit(@guests, guests).repeated.is_empty()
    :departure(guest) => @is_plan_fixed() and @is_here.get(guest) == true and @head_count() > 1
    :comeback(guest, _) => @is_here.get(guest) == false
  }
}

// Whether the guest is here once the change is made.
spec fn is_here_after(change: Change, was_here: [Bool], guest: Size) -> Bool {
  match change {
    :departure(gone) if gone == guest => false
    :comeback(back, _) if back == guest => true
    else => guest >= was_here.size or was_here[guest]
  }
}

pub fn Evening.change(edit self, change: Change) {
  claim succeeds == (old self).allows(change)
  claim if fails { identical(self, old self) }

  // Just those who are named come or go.
  claim if succeeds and change is :arrival(guests, _) {
    @guests == old @guests + guests
  } else {
    @guests == old @guests
  }

  claim if succeeds {
    every guest, is_here in @is_here { is_here == is_here_after(change, old @is_here, guest) }
  }

  // No change alters a closed flight, a code or a served glass.
  claim @closed == old @closed and @flights.size == old @flights.size
  claim every index in 0..@closed { identical(@flights[index], (old @flights)[index]) }
  claim every index, flight in @flights {
    flight.has_same_wines((old @flights)[index]) and flight.has_same_record((old @flights)[index])
  }

  // Whoever stays keeps their place in the flight, and whoever comes joins it unless they wait.
  claim if succeeds and (old @flights)[@closed].has_begun() {
    every guest, is_here in @is_here {
      (@flights[@closed].company.get(guest) == true)
        == if (old @is_here).get(guest) == true {
          is_here and (old @flights)[@closed].company.get(guest) == true
        } else {
          is_here and not change.waits()
        }
    }
  }

  // Only the wine that's named gains a bottle, and every open wine is shared afresh.
  claim every index, flight in @flights {
    every wine in 0..flight.entries.size {
      flight.bottle_count(wine)
        == (old @flights)[index].bottle_count(wine)
          + Int(succeeds and change == :another_bottle(index, wine))
    }
  }

  claim if succeeds {
    every index in @closed..@flights.size {
      every entry in @flights[index].entries { entry.stock.is_shared_fairly() }
    }
  }

  // A flight's orders change only if its guests do, or if a wine goes or returns. So a spare
  // changes none.
  claim every index, flight in @flights {
    spec was = (old @flights)[index]
    if (change is :another_bottle(_, _) or flight.company == was.company)
        and flight.available() == was.available() {
      flight.seats == was.seats and flight.is_reworked == was.is_reworked
    }
  }

  if not @allows(change) { fail OutOfTurn {} }
  filled = @filled_glasses()
  was_here = copy @is_here
  joins = change.entering() > 0 and not change.waits()
  match change {
    :another_bottle(flight, wine) => @flights[flight].add_bottle(wine)
    :arrival(guests, _) => {
      @guests.extend(guests)
      @is_here.grow_by(guests.size, true)
      for edit unveiling in @unveilings { unveiling.favorites.grow_by(guests.size, none) }
    }
    :departure(guest) => @is_here[guest] = false
    :comeback(guest, _) => @is_here[guest] = true
  }

  for index in @closed..@flights.size {
    company = company_for(@flights[index], was_here, @is_here, joins)
    prove if change is :another_bottle(_, _) { company == @flights[index].company }
    @flights[index].share(company)
  }

  @keep(filled)
}

// A flight that's under way loses those who go, and gains those who come only if they join it.
fn company_for(flight: Flight, was_here: [Bool], is_here: [Bool], joins: Bool) -> List<Bool> {
  if not flight.has_begun() { return is_here }
  List.filled_by(if joins { is_here.size } else { flight.company.size }, guest => {
    is_joining = joins and was_here.get(guest) != true
    is_here[guest] and (flight.company.get(guest) == true or is_joining)
  })
}

// The place of the first open flight that hasn't begun. With none, it's the end of the list.
pub fn Evening.next_to_begin(self) -> Size {
  claim @closed <= result <= @flights.size
  claim every index in @closed..@flights.size { @flights[index].has_begun() == (index < result) }

  is_under_way = @closed < @flights.size and @flights[@closed].has_begun()
  if is_under_way { @closed + 1 } else { @closed }
}

// A sweet flight can't pass a dry one.
pub fn Evening.can_serve_next(self, flight: Size) -> Bool {
  next = @next_to_begin()
  next < flight < @flights.size and @flights[flight].is_sweet == @flights[next].is_sweet
}

// This isn't a Change, since sharing the wines afresh could alter the size of a pour.
pub fn Evening.serve_next(edit self, flight: Size) {
  // A flight can be chosen just if an earlier one has yet to begin, and it would pass no dry one
  // while being sweet.
  spec was = old @flights
  spec place = (old self).next_to_begin()
  claim succeeds
    == (place < flight < was.size
      and every passed in place..flight { was[passed].is_sweet or not was[flight].is_sweet })
  claim if fails { identical(self, old self) }

  // It becomes the next to begin, and the others keep their order. Each goes whole, with its codes,
  // pours, bottles, orders and guests.
  claim if succeeds {
    @flights == was[..place] + [was[flight]] + was[place..flight] + was[flight + 1..]
  }

  // A flight that's closed, or that anyone has tasted, keeps its number and its record.
  claim every index, before in was {
    if index < @closed or before.has_begun() { identical(@flights[index], before) }
  }

  // Nothing else changes, so the plan, the votes and the reveal are as they were.
  claim identical(self, Evening {
    ..old self,
    flights: @flights,
    planned_places: @planned_places,
    kept_glasses: @kept_glasses,
  })

  // No glass that was filled for one flight is kept for another.
  claim if succeeds {
    if was[@closed].has_begun() {
      @kept_glasses == old @kept_glasses
    } else {
      @kept_glasses.is_empty()
    }
  }

  if not @can_serve_next(flight) { fail OutOfTurn {} }
  next = @next_to_begin()
  if next == @closed { @kept_glasses.clear() }
  bring_forward(edit @flights, flight, next)
  bring_forward(edit @planned_places, flight, next)
}

fn bring_forward<T>(edit items: List<T>, from: Size, to: Size) {
  item = items.remove(from)
  items.insert(to, item)
}

pub fn Evening.wash(edit self) {
  if @step() != :wash { fail OutOfTurn {} }
  @clean_glasses = @setup.glasses
}

pub fn Evening.serve_tray(edit self, now: Moment) {
  // The tray that was shown is the one that's recorded.
  claim if succeeds and (old self).next_tray() returns shown {
    every pour: Pour {
      times_given(@flights[@closed].seats, pour)
        == times_given((old @flights)[@closed].seats, pour) + shown.count_of(pour)
    }
  }

  // Nobody gets a glass while they're away.
  claim if succeeds and (old self).next_tray() returns shown {
    every pour in shown { @is_here.get(pour.guest) == true }
  }

  if @step() != :pour { fail OutOfTurn {} }
  if not @flights[@closed].is_catching_up() { @last_tray_at = now }
  tray = @flights[@closed].serve_tray(@setup.tray_size)
  @clean_glasses -= tray.size
  @kept_glasses.retain(pour => not tray.has(pour))
  @trays_served += 1
}

pub fn Evening.close_flight(edit self) {
  if @step() != :close { fail OutOfTurn {} }
  @closed += 1
}

// Votes are taken until the first bag comes off, so they're all cast blind.
pub fn Evening.vote(edit self, guest: Size, favorite: Size?) {
  // While voting is open, a guest can choose a wine that's on offer just if they've had a good
  // glass of each. It doesn't matter whether they're still here.
  claim if old @step() == :unveil and (old @unveilings)[@revealed].unveiled.is_empty() {
    spec flight = @flights[@revealed]
    if favorite is some(wine) and flight.available().has(wine) {
      succeeds
        == (guest < flight.seats.size and every entry in flight.entries {
          not entry.stock.is_available() or stock.good_glasses(entry.stock.bottles, guest) == 1
        })
    }
  }

  if @step() != :unveil or not @unveilings[@revealed].unveiled.is_empty() { fail OutOfTurn {} }
  if not @flights[@revealed].can_vote(guest) { fail OutOfTurn {} }
  if favorite is some(wine) and not @flights[@revealed].available().has(wine) { fail OutOfTurn {} }
  @unveilings[@revealed].favorites[guest] = favorite
}

pub fn Evening.unveil(edit self) {
  if @step() != :unveil { fail OutOfTurn {} }
  wine = @unveilings[@revealed].next(@flights[@revealed]) else fail OutOfTurn {}
  @unveilings[@revealed].unveiled.push(wine)
}

pub fn Evening.end_reveal(edit self) {
  if @step() != :unveil { fail OutOfTurn {} }
  if @unveilings[@revealed].next(@flights[@revealed]) is not none { fail OutOfTurn {} }
  @revealed += 1
}
