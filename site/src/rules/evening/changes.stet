// What makes the evening rework its pours: a spoiled bottle, an added one, or a guest who comes or
// goes.
part of evening

pub fn Evening.spoil(edit self, id: BottleId, fault: Fault) {
  // Until its flight is over, a report always takes the bottle out of service.
  claim succeeds == (old self).is_in_play(id)
  claim if succeeds {
    @entry(id).stock.bottles[id.bottle].fault
      == ((old self).entry(id).stock.bottles[id.bottle].fault else fault)
  }

  // It reworks no other flight.
  claim every index, flight in @flights { index == id.flight or flight == (old @flights)[index] }

  if not @is_in_play(id) { fail OutOfTurn {} }
  filled = @filled_glasses()
  @flights[id.flight].spoil(id.wine, id.bottle, fault)
  @keep(filled, :rework)
}

// How the evening can depart from its plan, until the last flight is closed.
pub type Change =
  | another_bottle(flight: Size, wine: Size)
  | arrival(guests: List<Text>, waits: Bool)
  | departure(guest: Size)
  | comeback(guest: Size, waits: Bool)

// How many more guests would be here.
pub fn Change.entering(self) -> Size {
  match self {
    :arrival(guests, _) => guests.size
    :comeback(_, _) => 1
    :another_bottle(_, _) | :departure(_) => 0
  }
}

// Whether those who come wait for the next flight.
fn Change.waits(self) -> Bool { self is :arrival(_, true) | :comeback(_, true) }

// No bottle or code depends on who comes, so until the first tray goes out or a flight is closed,
// the guests are changed in the plan's own list. After that, it takes a Change.
pub fn Evening.is_list_open(self) -> Bool { @trays_served == 0 and @closed == 0 }

// A flight is under way, and there's another after it.
pub fn Evening.can_wait(self) -> Bool {
  @closed + 1 < @flights.size and @flights[@closed].has_begun()
}

pub fn Evening.has_glasses_for(self, change: Change) -> Bool {
  @head_count() + change.entering() <= @setup.glasses
}

pub fn Evening.allows(self, change: Change) -> Bool {
  if @closed == @flights.size or not @has_glasses_for(change) { return false }
  if change.waits() and not @can_wait() { return false }
  match change {
    :another_bottle(flight, wine) => {
      id = BottleId { flight, wine, bottle: 0 }
      @is_in_play(id) and @entry(id).has_room()
    }
    :arrival(guests, _) => not @is_list_open()
      and not guests.is_empty()
      and names.admit(@guests, guests).repeated.is_empty()
    :departure(guest) => not @is_list_open() and @is_here.get(guest) == true and @head_count() > 1
    :comeback(guest, _) => @is_here.get(guest) == false
  }
}

// Whether the guest is here once the change is made.
spec fn is_here_after(change: Change, was_here: [Bool], guest: Size) -> Bool {
  match change {
    :departure(gone) if gone == guest => false
    :comeback(back, _) if back == guest => true
    else => guest >= was_here.size or was_here[guest]
  }
}

pub fn Evening.change(edit self, change: Change) {
  claim succeeds == (old self).allows(change)
  claim if fails { identical(self, old self) }

  // Just those who are named come or go.
  claim if succeeds and change is :arrival(guests, _) {
    @guests == old @guests + guests
  } else {
    @guests == old @guests
  }

  claim if succeeds {
    every guest, is_here in @is_here { is_here == is_here_after(change, old @is_here, guest) }
  }

  // No change alters a closed flight, a code or a served glass.
  claim @closed == old @closed and @flights.size == old @flights.size
  claim every index in 0..@closed { identical(@flights[index], (old @flights)[index]) }
  claim every index, flight in @flights {
    flight.has_same_wines((old @flights)[index]) and flight.has_same_record((old @flights)[index])
  }

  // Whoever stays keeps their place in the flight, and whoever comes joins it unless they wait.
  claim if succeeds and (old @flights)[@closed].has_begun() {
    every guest, is_here in @is_here {
      (@flights[@closed].company.get(guest) == true)
        == if (old @is_here).get(guest) == true {
          is_here and (old @flights)[@closed].company.get(guest) == true
        } else {
          is_here and not change.waits()
        }
    }
  }

  // Only the wine that's named gains a bottle, and every open wine is shared afresh.
  claim every index, flight in @flights {
    every wine in 0..flight.entries.size {
      flight.bottle_count(wine)
        == (old @flights)[index].bottle_count(wine)
          + Int(succeeds and change == :another_bottle(index, wine))
    }
  }

  claim if succeeds {
    every index in @closed..@flights.size {
      every entry in @flights[index].entries { entry.stock.is_shared_fairly() }
    }
  }

  // A flight's orders change only if its guests do, or if a wine goes or returns. So a spare
  // changes none.
  claim every index, flight in @flights {
    spec was = (old @flights)[index]
    if (change is :another_bottle(_, _) or flight.company == was.company)
        and flight.available() == was.available() {
      flight.seats == was.seats and flight.is_reworked == was.is_reworked
    }
  }

  if not @allows(change) { fail OutOfTurn {} }
  filled = @filled_glasses()
  was_here = copy @is_here
  joins = change.entering() > 0 and not change.waits()
  match change {
    :another_bottle(flight, wine) => @flights[flight].add_bottle(wine)
    :arrival(guests, _) => {
      @guests.extend(guests)
      @is_here.grow_by(guests.size, true)
      for edit unveiling in @unveilings { unveiling.favorites.grow_by(guests.size, none) }
    }
    :departure(guest) => @is_here[guest] = false
    :comeback(guest, _) => @is_here[guest] = true
  }

  for index in @closed..@flights.size {
    company = company_for(@flights[index], was_here, @is_here, joins)
    prove if change is :another_bottle(_, _) { company == @flights[index].company }
    @flights[index].share(company)
  }

  @keep(filled, :rework)
}

// A flight that's under way loses those who go, and gains those who come only if they join it.
fn company_for(flight: Flight, was_here: [Bool], is_here: [Bool], joins: Bool) -> List<Bool> {
  if not flight.has_begun() { return is_here }
  List.filled_by(if joins { is_here.size } else { flight.company.size }, guest => {
    is_joining = joins and was_here.get(guest) != true
    is_here[guest] and (flight.company.get(guest) == true or is_joining)
  })
}
