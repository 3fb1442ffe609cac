// Evenings in which guests come and go, bottles are added and flights are moved, checked against a
// plain notebook.
import random
import ./bottle { Fault, PourMl }
import ./evening { BottleId, Change, Evening }
import ./helpers { Carried, Handful, Purchase, drawn_plan, follow, minute, started }
import ./schedule
import ./setup { RevealTime }
import ./wine { Wine }

// What someone who stood at the backroom's door would have written down.
data Notebook {
  // For each guest, the first flight that they're there for, or none while they're away.
  starts: List<Int?>,
  // The wines of each flight, in the order that the flights are to be served.
  flights: List<List<Wine>>,
  // The bottles are noted by their wine's id, which no move changes.
  added: List<Int> = [],
  faults: Map<(Int, Size), Fault> = Map(),
  carried: List<Carried> = [],
}

fn Notebook.label(self, id: BottleId) -> (Int, Size) {
  (@flights[id.flight][id.wine].id, id.bottle)
}

fn Notebook.fault(self, id: BottleId) -> Fault? { @faults.get(@label(id)) }

fn Notebook.there_for(self, flight: Size) -> List<Size> {
  all: List<Size> = List.filled_by(@starts.size, guest => guest)
  all.filter(guest => @starts[guest] is some(start) and start <= flight)
}

fn Notebook.good_glasses(self, guest: Size, flight: Size, wine: Size) -> Int {
  @carried.count(glass => {
    (glass.guest, glass.from.flight, glass.from.wine) == (guest, flight, wine)
      and @fault(glass.from) != :corked
  })
}

fn Notebook.has_begun(self, flight: Size) -> Bool { @carried.any(it => it.from.flight == flight) }

fn Notebook.bottles(self, flight: Size, wine: Size) -> Int {
  bought = @flights[flight][wine]
  bought.bottles + @added.count(id => id == bought.id)
}

fn Notebook.left_ml(self, night: Evening, id: BottleId) -> Int {
  night.entry(id).wine.format.ml - @carried.filter(it => it.from == id).sum(it => it.ml)
}

fn Notebook.fair_pour(self, night: Evening, flight: Size, wine: Size) -> Int? {
  lacking = @there_for(flight).count(guest => @good_glasses(guest, flight, wine) == 0)
  ids = List.filled_by(@bottles(flight, wine), bottle => BottleId { flight, wine, bottle })
  left = ids.filter(id => @fault(id) is none).map(id => @left_ml(night, id))
  for ml in reverse 20..=night.setup.pour_ml {
    if (ml == night.setup.pour_ml or ml % 5 == 0) and left.sum(it => it / ml) >= lacking {
      return ml
    }
  }

  none
}

fn Notebook.allows(self, night: Evening, change: Change) -> Bool {
  if night.closed == night.flights.size { return false }
  is_late = not @carried.is_empty() or night.closed > 0
  free = night.setup.glasses - @starts.count(start => start is not none)
  can_wait = @has_begun(night.closed) and night.closed < night.flights.size - 1
  match change {
    :another_bottle(flight, wine) => flight >= night.closed and @bottles(flight, wine) < 12
    :arrival(guests, waits) => is_late and guests.size <= free and (can_wait or not waits)
    :departure(guest) => is_late and @starts[guest] is not none and night.setup.glasses - free > 1
    :comeback(guest, waits) => @starts[guest] is none and free > 0 and (can_wait or not waits)
  }
}

// At best, each guest who has had no good glass starts with the wine that's been first the least.
fn Notebook.expect_fair_firsts(self, night: Evening, flight: Size) {
  wines = night.flights[flight].available()
  if wines.is_empty() { return }
  var drunk = List<Size>(), promised = List<Size>()
  good = @carried.filter(
    it => it.from.flight == flight and wines.has(it.from.wine) and @fault(it.from) != :corked
  )
  for guest in 0..@starts.size {
    if good.first_where(it => it.guest == guest) is some(first) {
      drunk.push(first.from.wine)
    } else if @there_for(flight).has(guest) {
      promised.push(night.flights[flight].seats[guest].to_come[0])
    }
  }

  var fairest = wines.map(wine => Int(drunk.count(it => it == wine))).sorted()
  for _ in promised {
    fairest[0] += 1
    fairest.sort()
  }

  expect wines.map(wine => Int((drunk + promised).count(it => it == wine))).sorted() == fairest
}

fn Notebook.make(edit self, edit night: Evening, change: Change) {
  if not @allows(night, change) {
    expect night.change(change) fails _
    return
  }

  before = copy night
  night.change(change)
  match change {
    :another_bottle(flight, wine) => @added.push(@flights[flight][wine].id)
    :arrival(guests, waits) => @starts.grow_by(guests.size, night.closed + Int(waits))
    :departure(guest) => @starts[guest] = none
    :comeback(guest, waits) => @starts[guest] = night.closed + Int(waits)
  }

  expect night.flights[..night.closed] == before.flights[..night.closed]
  for index in night.closed..night.flights.size {
    flight = night.flights[index]
    for wine, entry in flight.entries {
      expect entry.stock.pour_ml.map(ml => Int(ml)) == @fair_pour(night, index, wine)
    }

    if change is :another_bottle(_, _) and flight.available() == before.flights[index].available() {
      expect flight.seats == before.flights[index].seats
    }

    @expect_fair_firsts(night, index)
  }
}

fn wines_of(night: Evening) -> List<List<Wine>> {
  night.flights.map(flight => flight.entries.map(entry => entry.wine))
}

fn Notebook.move(edit self, edit night: Evening, flight: Size) {
  all: List<Size> = List.filled_by(@flights.size, index => index)
  to_begin = all.filter(index => index >= night.closed and not @has_begun(index))
  wanted = all.filter(index => not to_begin.has(index))
    + [flight]
    + to_begin.filter(index => index != flight)
  sweetness = wanted.map(index => @flights[index][0].style.is_sweet)
  if not to_begin.has(flight) or wanted == all or sweetness != sweetness.sorted() {
    expect night.serve_next(flight) fails _
    return
  }

  before = copy night
  night.serve_next(flight)
  @flights = wanted.map(index => @flights[index])
  expect night.flights == wanted.map(index => before.flights[index])
  expect night.unveilings == wanted.map(index => before.unveilings[index])
}

// Each of those who are there has every wine, and the turns at each place differ by at most one.
fn Notebook.expect_balanced_start(self, night: Evening) {
  flight = night.flights[night.closed]
  orders = @there_for(night.closed).map(guest => flight.seats[guest].to_come)
  wines = flight.available()
  expect orders.all(order => order.sorted() == wines)
  for place in 0..wines.size {
    turns = wines.map(wine => orders.count(order => order[place] == wine)).sorted()
    expect turns[wines.size - 1] - turns[0] <= 1
  }
}

fn Notebook.watch_tray(edit self, night: Evening) {
  if not @has_begun(night.closed) { @expect_balanced_start(night) }
  tray = night.next_tray()
  expect 1 <= tray.size <= min(night.setup.tray_size, night.clean_glasses)
  expect Set.of(tray.map(pour => pour.guest)).size == tray.size
  for pour in tray {
    from = BottleId { flight: night.closed, wine: pour.wine, bottle: pour.bottle }
    expect @there_for(night.closed).has(pour.guest)
    expect @good_glasses(pour.guest, night.closed, pour.wine) == 0
    expect pour.bottle < @bottles(night.closed, pour.wine) and @fault(from) is none
    expect night.entry(from).stock.bottles[pour.bottle].opened_at is not none
    @carried.push(Carried { guest: pour.guest, from, ml: pour.ml })
    expect @left_ml(night, from) >= 0
  }
}

fn Notebook.has_had_all(self, night: Evening, guest: Size, flight: Size) -> Bool {
  night.flights[flight].available().all(wine => @good_glasses(guest, flight, wine) == 1)
}

fn Notebook.watch_step(edit self, edit night: Evening) {
  expect wines_of(night) == @flights
  match night.step() {
    :pour => @watch_tray(night)
    :close => expect @there_for(night.closed).all(guest => @has_had_all(night, guest, night.closed))
    :unveil if night.unveilings[night.revealed].unveiled.is_empty() => {
      for wine in night.flights[night.revealed].available() {
        for guest in 0..@starts.size {
          if @has_had_all(night, guest, night.revealed) {
            expect night.vote(guest, wine) succeeds
          } else {
            expect night.vote(guest, wine) fails _
          }
        }
      }
    }
    else => {}
  }

  expect schedule.timetable(night, minute(0)).ends_at >= minute(0)
  follow(edit night)
}

fn Notebook.surprise(edit self, edit night: Evening, edit dice: random.Rng) {
  flight = min(night.closed + dice.below(3) / 2, night.flights.size - 1)
  wine = dice.below(night.flights[flight].entries.size)
  (guest, waits) = (dice.below(@starts.size), dice.below(3) == 0)
  match dice.below(9) {
    0 => @make(edit night, :another_bottle(flight, wine))
    1 => {
      names = List.filled_by(1 + dice.below(3), index => "{@starts.size + index}")
      @make(edit night, :arrival(names, waits))
    }
    2 | 3 => @make(edit night, :departure(guest))
    4 | 5 => @make(edit night, :comeback(guest, waits))
    6 | 7 => @move(edit night, dice.below(@flights.size))
    else => {
      id = BottleId { flight, wine, bottle: dice.below(@bottles(flight, wine)) }
      if not night.is_in_play(id) or @fault(id) is not none { return }
      fault = Fault.all[dice.below(2)]
      night.spoil(id, fault)
      @faults[@label(id)] = fault
    }
  }
}

test "the trays keep the rules, whoever comes and goes, and whichever flight is served next" (
  purchases: [Purchase; 6],
  guests: Handful,
  extra_glasses: Handful,
  tray_size: Handful,
  pour_ml: PourMl,
  reveal_time: RevealTime,
  seed: Int,
) {
  plan = drawn_plan(purchases, guests, extra_glasses, tray_size, pour_ml, reveal_time)
  var night = started(plan, seed: seed), dice = random.new(seed)
  var notebook = Notebook { starts: List.filled(guests, some(0)), flights: wines_of(night) }
  for _ in 0..92 {
    if dice.below(16) < 9 {
      notebook.surprise(edit night, edit dice)
    } else {
      notebook.watch_step(edit night)
    }
  }

  while night.step() != :done { notebook.watch_step(edit night) }
  sweetness = notebook.carried.map(glass => night.entry(glass.from).wine.style.is_sweet)
  expect sweetness == sweetness.sorted()
}
