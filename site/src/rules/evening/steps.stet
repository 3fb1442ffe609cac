// What the backroom has to do next, from the bagging to the close of each flight.
part of evening

pub type Step = bag | open | wash | pour | close | unveil | done

// The step never depends on the time, so a button can't change under the pourer's hand.
pub fn Evening.step(self) -> Step {
  if not @is_bagged { return :bag }
  is_reveal_time = @closed == @flights.size or @setup.reveal_time == :after_each_flight
  if is_reveal_time and @revealed < @closed { return :unveil }
  flight = @flights.get(@closed) else return :done
  if flight.is_poured() { return :close }
  if flight.entries.any(entry => not entry.stock.bottles_to_open().is_empty()) { return :open }
  if @clean_glasses < @glasses_wanted(flight) { :wash } else { :pour }
}

// Washing comes between flights if it can, so that guests keep a flight's glasses side by side.
// Failing that it comes between rounds, so that nobody loses a glass that they've just been given.
fn Evening.glasses_wanted(self, flight: Flight) -> Int {
  if not flight.has_begun() { return min(flight.glasses_to_come(), @setup.glasses) }

  // A glass that's filled for a later round is no use for this one.
  waiting = flight.waiting_in_round()
  waiting.size + @kept_glasses.count(pour => not waiting.has(pour.guest))
}

pub fn Evening.next_tray(self) -> List<Pour> {
  flight = @flights.get(@closed) else return []
  flight.next_tray(@setup.tray_size)
}

// A glass as the pourer knows it. A Pour's numbers depend on the guests and the flight in hand.
pub data LabeledGlass { guest: Text, code: Int, bottle: Size, ml: PourMl }

pub fn Evening.labeled_tray(self) -> List<LabeledGlass> {
  @next_tray().map(pour => LabeledGlass {
    guest: @guests[pour.guest],
    code: @flights[@closed].entries[pour.wine].code,
    bottle: pour.bottle,
    ml: pour.ml,
  })
}

pub fn Evening.bag(edit self) {
  if @is_bagged { fail OutOfTurn {} }
  @is_bagged = true
}

pub fn Evening.open(edit self, id: BottleId, now: Moment) {
  if not @is_in_play(id) { fail OutOfTurn {} }
  @flights[id.flight].open(id.wine, id.bottle, now)
}

pub fn Evening.wash(edit self) {
  if @step() != :wash { fail OutOfTurn {} }
  @clean_glasses = @setup.glasses
}

pub fn Evening.serve_tray(edit self, now: Moment) {
  // The tray that was shown is the one that's recorded.
  claim if succeeds and (old self).next_tray() returns shown {
    every pour: Pour {
      times_given(@flights[@closed].seats, pour)
        == times_given((old @flights)[@closed].seats, pour) + shown.count_of(pour)
    }
  }

  // Nobody gets a glass while they're away.
  claim if succeeds and (old self).next_tray() returns shown {
    every pour in shown { @is_here.get(pour.guest) == true }
  }

  if @step() != :pour { fail OutOfTurn {} }
  if not @flights[@closed].is_catching_up() { @last_tray_at = now }
  tray = @flights[@closed].serve_tray(@setup.tray_size)
  @clean_glasses -= tray.size
  @kept_glasses.retain(pour => not tray.has(pour))
  @trays_served += 1
}

pub fn Evening.close_flight(edit self) {
  if @step() != :close { fail OutOfTurn {} }
  @closed += 1
}
