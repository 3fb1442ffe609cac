import ./bottle { PourMl }
import ./evening { BottleId, Evening }
import ./forecast
import ./journal { Journal }
import ./lineup { Lineup }
import ./sample
import ./setup { RevealTime, Setup }
import ./wine { Format, Style, Wine }

pub const the_six: List<Text> = ["Ana", "Bo", "Cy", "Di", "Ed", "Flo"]

pub const the_three: List<Text> = ["Ana", "Bo", "Cy"]

pub fn crowd(size: Size) -> List<Text> { List.filled_by(size, guest => "Guest {guest + 1}") }

pub fn minute(count: Int) -> Moment { Moment.epoch() + 1m * count }

// A tasting whose bottles have been bagged.
pub fn started(setup: Setup = sample.tasting(), seed: Int = 7) -> Evening {
  var night = evening.begin(setup, seed) else panic("the setup has a problem")
  night.bag()
  night
}

pub fn night_of(journal: Journal) -> Evening { journal.replay() else panic("it hasn't begun") }

pub fn bottle_of(night: Evening, name: Str, bottle: Size = 0) -> BottleId {
  for index, flight in night.flights {
    wine = flight.entries.find_where(entry => entry.wine.name.starts_with(name)) else continue
    return BottleId { flight: index, wine, bottle }
  }

  panic("no wine has this name")
}

pub fn follow(edit night: Evening, now: Moment = Moment.epoch()) {
  forecast.follow(edit night, now)
}

// The types that tests draw their plans from. They're small, so that the same flight, wine or guest
// often comes up twice.
pub type Few = Int where 0 <= it <= 2
pub type Handful = Int where 1 <= it <= 9
pub type Crowd = Int where 1 <= it <= 18
pub data Purchase { flight: Few, spares: Few, style: Style, format: Format }

pub fn drawn_plan(
  purchases: [Purchase],
  guests: Crowd,
  extra_glasses: Crowd,
  tray_size: Crowd,
  pour_ml: PourMl,
  reveal_time: RevealTime,
) -> Setup {
  var flights = List.filled(3, List<Wine>())
  for id, bought in purchases {
    flights[bought.flight].push(Wine {
      id,
      name: "{id}",
      style: bought.style,
      bottles: bought.spares + 1,
      format: bought.format,
    })
  }

  Setup {
    lineup: Lineup(flights),
    guests: crowd(guests),
    glasses: guests + extra_glasses - 1,
    tray_size,
    pour_ml,
    reveal_time,
  }
}

// A glass, as someone who stood at the backroom's door would have written it down.
pub data Carried { guest: Size, from: BottleId, ml: Int }
