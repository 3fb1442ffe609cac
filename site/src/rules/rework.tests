import ./bottle { PourMl }
import ./helpers { Crowd, Few, crowd, follow, started }
import ./lineup { Lineup }
import ./setup { Setup }
import ./wine { Wine }

// What really stands in the backroom: the wine in each bottle, and the glasses that are filled.
data Bench { left_ml: List<List<Int>>, filled: List<Pour> = [] }

// The pourer fills a tray as soon as it's shown, though she may not get to the end of it.
fn Bench.fill(edit self, night: Evening, glasses: Size) {
  if night.step() != :pour { return }
  for place, pour in night.next_tray() {
    if place >= glasses or @filled.has(pour) { continue }
    @left_ml[pour.wine][pour.bottle] -= pour.ml
    expect @left_ml[pour.wine][pour.bottle] >= 0
    @filled.push(pour)
    expect @filled.size <= night.clean_glasses
    expect @filled.count(it => it.guest == pour.guest) == 1
  }
}

fn Bench.take_step(edit self, edit night: Evening) {
  @fill(night, night.setup.tray_size)
  if night.step() == :pour {
    tray = night.next_tray()
    expect tray.all(pour => @filled.has(pour))
    @filled.retain(pour => not tray.has(pour))
  }

  follow(edit night)
}

// Each guest's next glass, found by carrying on to the end of the flight.
fn served_next(take night: Evening) -> List<Pour> {
  var glasses = List<Pour>()
  while night.closed == 0 {
    if night.step() == :pour {
      glasses.append(
        night.next_tray().filter(pour => not glasses.any(it => it.guest == pour.guest))
      )
    }

    follow(edit night)
  }

  glasses
}

// Does as the dialog says for a report or a change.
fn Bench.clear(edit self, rehearsal: Rehearsal) {
  (after, told) = (rehearsal.after, rehearsal.leftovers)
  for pour in told.to_pour_back {
    if @filled.has(pour) { @left_ml[pour.wine][pour.bottle] += pour.ml }
  }

  listed = told.to_empty + told.to_pour_back
  @filled.retain(pour => not listed.has(pour))
  wanted = served_next(after)
  expect @filled.all(pour => wanted.has(pour))
  expect not listed.any(pour => wanted.has(pour))
  for wine, entry in after.flights[0].entries {
    for index, bottle in entry.stock.bottles {
      if bottle.fault is none {
        in_glasses = @filled.filter(it => it.wine == wine and it.bottle == index).sum(it => it.ml)
        expect @left_ml[wine][index] + in_glasses == bottle.left_ml()
      } else {
        expect not (@filled + told.to_pour_back).any(it => it.wine == wine and it.bottle == index)
      }
    }
  }
}

// Does as the dialog for a move says. A flight that's put off has to leave with all its wine.
fn Bench.make_way(edit self, before: Evening, rehearsal: Rehearsal) {
  (after, told) = (rehearsal.after, rehearsal.leftovers)
  if after.flights[0] == before.flights[0] {
    expect told.listed().is_empty() and after.filled_glasses() == before.filled_glasses()
    return
  }

  expect told.to_empty.is_empty() and @filled.all(pour => told.to_pour_back.has(pour))
  for pour in told.to_pour_back {
    expect before.flights[0].entries[pour.wine].stock.bottles[pour.bottle].fault is none
    if @filled.has(pour) { @left_ml[pour.wine][pour.bottle] += pour.ml }
  }

  for wine, entry in before.flights[0].entries {
    for index, bottle in entry.stock.bottles {
      expect bottle.fault is not none or @left_ml[wine][index] == 375
    }
  }

  expect after.filled_glasses().pours == if after.step() == :pour { after.next_tray() } else { [] }
  self = Bench { left_ml: List.filled(3, List.filled(12, 375)) }
}

type Surprise =
  | report(wine: Few, bottle: Few, fault: Fault)
  | another_bottle(wine: Few)
  | arrival(more: Few)
  | departure(guest: Crowd)
  | comeback(guest: Crowd)

data Mishap { after_steps: Few, glasses_filled: Crowd, surprise: Surprise }

// Returns none if the evening doesn't allow it.
fn after_surprise(night: Evening, surprise: Surprise) -> Rehearsal? {
  seated = night.guests.size
  match surprise {
    :report(wine, bottle, fault) => {
      id = BottleId { flight: 0, wine, bottle }
      if night.is_in_play(id) { reported(night, id, fault) } else { none }
    }
    :another_bottle(wine) => changed(night, :another_bottle(0, wine))
    :arrival(more) => changed(night, :arrival(List.filled_by(more + 1, n => "{seated + n}"), false))
    :departure(guest) => changed(night, :departure(guest % seated))
    :comeback(guest) => changed(night, :comeback(guest % seated, false))
  }
}

test "a pourer who does as she's told has the right glasses, and the wine that the page thinks" (
  spares: [Few; 3],
  guests: Crowd,
  extra_glasses: Crowd,
  tray_size: Crowd,
  pour_ml: PourMl,
  mishaps: List<Mishap>,
) {
  wines = List.filled_by(3, id => Wine {
    id,
    name: "{id}",
    style: :red,
    bottles: spares[id] + 1,
    format: :half,
  })

  var night = started(Setup {
    lineup: Lineup([wines]),
    guests: crowd(guests),
    glasses: guests + extra_glasses - 1,
    tray_size,
    pour_ml,
  })

  var bench = Bench { left_ml: List.filled(3, List.filled(12, 375)) }
  for mishap in mishaps {
    for _ in 0..mishap.after_steps { bench.take_step(edit night) }
    bench.fill(night, mishap.glasses_filled)
    rehearsal = after_surprise(night, mishap.surprise) else continue
    bench.clear(rehearsal)
    night = rehearsal.after
  }

  while night.closed == 0 { bench.take_step(edit night) }
  expect bench.filled.is_empty()
}

test "a flight that's put off gets back every glass, and one that's under way keeps them" (
  guests: Crowd,
  tray_size: Crowd,
  pour_ml: PourMl,
  turns: List<(Mishap, Few)>,
) {
  wines = List.filled_by(9, id => Wine { id, name: "{id}", style: :red, bottles: 2, format: :half })
  var night = started(Setup {
    lineup: Lineup([wines[..3], wines[3..6], wines[6..]]),
    guests: crowd(guests),
    tray_size,
    pour_ml,
  })

  var bench = Bench { left_ml: List.filled(3, List.filled(12, 375)) }
  for (mishap, chosen) in turns {
    for _ in 0..mishap.after_steps {
      if night.step() != :close { bench.take_step(edit night) }
    }

    bench.fill(night, mishap.glasses_filled)
    if after_surprise(night, mishap.surprise) is some(rehearsal) {
      bench.clear(rehearsal)
      night = rehearsal.after
    }

    reordered = moved(night, chosen) else continue
    bench.make_way(night, reordered)
    night = reordered.after
  }

  while night.closed == 0 { bench.take_step(edit night) }
  expect bench.filled.is_empty()
}
