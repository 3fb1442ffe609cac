// All that the merchant enters before the tasting, and whether it will work.
import ./bottle { PourMl }
import ./lineup { Lineup }
import ./stock { Stock }
import ./wine { Wine }

// There are this many codes of which no two have the same three digits.
pub const max_wines = 84

pub const max_glasses = 9999
pub const max_tray_size = 24
pub const max_round_minutes = 60

pub type GlassCount = Int where 1 <= it <= max_glasses
pub type TraySize = Int where 1 <= it <= max_tray_size
pub type RoundMinutes = Int where 1 <= it <= max_round_minutes

pub table RevealTime | label: Str {
  at_the_end         | "At the end"
  after_each_flight  | "After each flight"
}

pub data Setup {
  lineup: Lineup,
  guests: List<Text> = [],
  glasses: GlassCount = 24,
  tray_size: TraySize = 6,
  pour_ml: PourMl = 50,
  round_minutes: RoundMinutes = 5,
  reveal_time: RevealTime = :at_the_end,
  // When the first tray should go out. With none, it goes as soon as the wines have breathed.
  starts_at: Moment? = none,
}

// The wine's bottles can give every guest 20 ml.
pub spec fn Setup.has_enough(self, wine: Wine) -> Bool {
  wine.bottles * (wine.format.ml / 20) >= @guests.size
}

pub fn Setup.stock_of(self, wine: Wine) -> Stock {
  claim result.is_available() == @has_enough(wine)

  Stock(wine.bottles, wine.format.ml, @guests.size, @pour_ml)
}

pub fn Setup.round_time(self) -> Duration { 1m * @round_minutes }

pub type Problem =
  | no_wines
  | too_many_wines
  | no_guests
  | too_few_glasses(needed: Int)
  | too_little(name: Text)

// The plan can be carried out, provided that there's enough wine.
pub fn Setup.is_workable(self) -> Bool {
  1 <= @lineup.wines().size <= max_wines and 1 <= @guests.size <= @glasses
}

// What has to be put right before the tasting can begin.
pub fn Setup.problems(self) -> List<Problem> {
  claim result.is_empty()
    == (1 <= @lineup.wines().size <= 84
      and 1 <= @guests.size <= @glasses
      and every wine in @lineup.wines() { @has_enough(wine) })
  claim if result.is_empty() { @is_workable() }

  wines = @lineup.wines()
  var found = List<Problem>()
  if wines.is_empty() { found.push(:no_wines) }
  if wines.size > max_wines { found.push(:too_many_wines) }
  if @guests.is_empty() { found.push(:no_guests) }
  if @glasses < @guests.size { found.push(:too_few_glasses(@guests.size)) }
  for wine in wines {
    if not @stock_of(wine).is_available() { found.push(:too_little(wine.name)) }
  }

  found
}

pub fn Problem.advice(self) -> Text {
  match self {
    :no_wines => "Add at least one wine."
    :too_many_wines => "A tasting can have up to {max_wines} wines."
    :no_guests => "Add at least one guest."
    :too_few_glasses(needed) => "You need at least {needed} glasses, one for each guest."
    :too_little(name) => "There isn't enough {name} to give every guest 20 ml."
  }
}
