// The votes, and the reveal that ends them.
part of evening

// Votes are taken until the first bag comes off, so they're all cast blind.
pub fn Evening.vote(edit self, guest: Size, favorite: Size?) {
  // While voting is open, a guest can choose a wine that's on offer just if they've had a good
  // glass of each. It doesn't matter whether they're still here.
  claim if old @step() == :unveil and (old @unveilings)[@revealed].unveiled.is_empty() {
    spec flight = @flights[@revealed]
    if favorite is some(wine) and flight.available().has(wine) {
      succeeds
        == (guest < flight.seats.size and every entry in flight.entries {
          not entry.stock.is_available() or stock.good_glasses(entry.stock.bottles, guest) == 1
        })
    }
  }

  if @step() != :unveil or not @unveilings[@revealed].unveiled.is_empty() { fail OutOfTurn {} }
  if not @flights[@revealed].can_vote(guest) { fail OutOfTurn {} }
  if favorite is some(wine) and not @flights[@revealed].available().has(wine) { fail OutOfTurn {} }
  @unveilings[@revealed].favorites[guest] = favorite
}

pub fn Evening.unveil(edit self) {
  if @step() != :unveil { fail OutOfTurn {} }
  wine = @unveilings[@revealed].next(@flights[@revealed]) else fail OutOfTurn {}
  @unveilings[@revealed].unveiled.push(wine)
}

pub fn Evening.end_reveal(edit self) {
  if @step() != :unveil { fail OutOfTurn {} }
  if @unveilings[@revealed].next(@flights[@revealed]) is not none { fail OutOfTurn {} }
  @revealed += 1
}
