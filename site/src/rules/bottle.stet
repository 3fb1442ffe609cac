// One bottle, and every glass that has come out of it.

// No bottle is larger than a magnum.
pub type Ml = Int where 0 <= it <= 1500

// Less than this is too little to judge a wine by.
pub const smallest_pour = 20
pub const largest_pour = 150

pub type PourMl = Int where smallest_pour <= it <= largest_pour

// A corked bottle was bad all along, so its glasses don't count. A spilled one's glasses were good.
pub type Fault = corked | spilled

// A guest is known by their place in the guest list.
pub data Glass { guest: Size, ml: PourMl }

pub type Bottle {
  pub readonly size_ml: Ml,
  pub readonly glasses: List<Glass> = [],
  pub readonly opened_at: Moment? = none,
  pub readonly fault: Fault? = none,
}
  // The pours never exceed what the bottle holds.
  claim @glasses.sum(glass => glass.ml) <= @size_ml

pub fn Bottle.new(size_ml: Ml) -> Bottle { Bottle { size_ml } }

// What can still be served from the bottle, which is nothing once it's spoiled.
pub fn Bottle.left_ml(self) -> Int {
  claim 0 <= result <= @size_ml
  claim if @fault is none { result + @glasses.sum(glass => glass.ml) == @size_ml }

  if @fault is none { @size_ml - @glasses.sum(glass => glass.ml) } else { 0 }
}

// How many more glasses it can fill. A glass is never topped up from a second bottle, since a fault
// in either would then spoil it.
pub fn Bottle.servings(self, ml: PourMl) -> Int {
  claim result * ml <= @left_ml() < (result + 1) * ml

  @left_ml() / ml
}

pub spec fn Bottle.good_glasses(self, guest: Int) -> Int {
  if @fault == :corked { 0 } else { @glasses.count(glass => glass.guest == guest) }
}

pub fn Bottle.gave_good_glass(self, guest: Int) -> Bool {
  claim result == (@good_glasses(guest) > 0)

  @fault != :corked and @glasses.any(glass => glass.guest == guest)
}

pub fn Bottle.pour(edit self, glass: Glass) {
  // Nothing is ever poured from a bottle that's known to be spoiled.
  proved require @fault is none and glass.ml <= @left_ml()
  claim identical(self, Bottle { ..old self, glasses: @glasses })
  claim @glasses == old @glasses + [glass]
  claim @servings(glass.ml) == old @servings(glass.ml) - 1

  @glasses.push(glass)
}

pub fn Bottle.open(edit self, now: Moment) {
  if @opened_at is none { @opened_at = now }
}

pub fn Bottle.spoil(edit self, fault: Fault) {
  if @fault is none { @fault = fault }
}
