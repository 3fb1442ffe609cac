import ./evening { BottleId, Evening }
import ./forecast
import ./sample
import ./setup { Setup }

pub fn minute(count: Int) -> Moment { Moment.epoch() + 1m * count }

// A tasting whose bottles have been bagged.
pub fn started(setup: Setup = sample.tasting(), seed: Int = 7) -> Evening {
  var night = evening.begin(setup, seed) else panic("the setup has a problem")
  night.bag()
  night
}

pub fn bottle_of(night: Evening, name: Str, bottle: Size = 0) -> BottleId {
  for index, flight in night.flights {
    wine = flight.entries.find_where(entry => entry.wine.name.starts_with(name)) else continue
    return BottleId { flight: index, wine, bottle }
  }

  panic("no wine has this name")
}

pub fn follow(edit night: Evening, now: Moment = Moment.epoch()) {
  forecast.follow(edit night, now)
}
