import ./helpers { follow, started }
import ./lineup { Lineup }
import ./setup { Setup }
import ./wine { Wine }

// What really stands in the backroom: the wine in each bottle, and the glasses that are filled.
data Bench { left_ml: List<List<Int>>, filled: List<Pour> = [] }

// The pourer fills a tray as soon as it's shown, though she may not get to the end of it.
fn Bench.fill(edit self, night: Evening, glasses: Size) {
  if night.step() != :pour { return }
  for place, pour in night.next_tray() {
    if place >= glasses or @filled.has(pour) { continue }
    @left_ml[pour.wine][pour.bottle] -= pour.ml
    expect @left_ml[pour.wine][pour.bottle] >= 0
    @filled.push(pour)
  }
}

fn Bench.take_step(edit self, edit night: Evening) {
  @fill(night, night.setup.tray_size)
  if night.step() == :pour {
    expect @filled.sorted_by(pour => pour.guest) == night.next_tray()
    @filled = []
  }

  follow(edit night)
}

fn Bench.report(edit self, edit night: Evening, id: BottleId, fault: Fault) {
  told = leftovers(night, id, fault)
  night.spoil(id, fault)
  for pour in told.to_pour_back {
    if @filled.has(pour) { @left_ml[pour.wine][pour.bottle] += pour.ml }
  }

  listed = told.to_empty + told.to_pour_back
  @filled.retain(pour => not listed.has(pour))
  wanted = night.next_tray()
  expect @filled.all(pour => wanted.has(pour))
  expect not listed.any(pour => wanted.has(pour))
  for wine, entry in night.flights[0].entries {
    for index, bottle in entry.stock.bottles {
      if entry.stock.is_available() and bottle.fault is none {
        in_glasses = @filled.filter(it => it.wine == wine and it.bottle == index).sum(it => it.ml)
        expect @left_ml[wine][index] + in_glasses == bottle.left_ml()
      } else {
        expect not (@filled + told.to_pour_back).any(it => it.wine == wine and it.bottle == index)
      }
    }
  }
}

type Few = Int where 0 <= it <= 2
type Crowd = Int where 1 <= it <= 18
data Mishap { after_steps: Few, glasses_filled: Crowd, wine: Few, bottle: Few, fault: Fault }

test "a pourer who does as she's told has the right glasses, and the wine that the page thinks" (
  spares: [Few; 3],
  guests: Crowd,
  extra_glasses: Crowd,
  tray_size: Crowd,
  pour_ml: PourMl,
  mishaps: List<Mishap>,
) {
  wines = List.filled_by(3, id => Wine {
    id,
    name: "{id}",
    style: :red,
    bottles: spares[id] + 1,
    format: :half,
  })

  var night = started(Setup {
    lineup: Lineup([wines]),
    guests: List.filled_by(guests, guest => "{guest}"),
    glasses: guests + extra_glasses - 1,
    tray_size,
    pour_ml,
  })

  var bench = Bench { left_ml: List.filled(3, List.filled(3, 375)) }
  for mishap in mishaps {
    for _ in 0..mishap.after_steps { bench.take_step(edit night) }
    bench.fill(night, mishap.glasses_filled)
    id = BottleId { flight: 0, wine: mishap.wine, bottle: mishap.bottle }
    if night.is_in_play(id) { bench.report(edit night, id, mishap.fault) }
  }

  while night.closed == 0 { bench.take_step(edit night) }
}
