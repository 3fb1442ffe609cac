// The reveal of one flight, as the merchant leads it.
import locale
import ../parts/code
import ../parts/shelf { Shelf }
import ../parts/words
import ../rules/board
import ../rules/evening { Evening }
import ../rules/flight { Flight }
import ../rules/unveiling { Unveiling }
import ../tasting
import ./prompt { Next, Prompt }

// What to say as a bag comes off.
fn announcement(current: Flight, poll: Unveiling, wine: Size) -> Text {
  entry = current.entries[wine]
  votes = poll.votes(wine).with_noun("vote", "votes")
  winners = current.available().count(other => poll.is_winner(other))
  opening = if not entry.stock.is_available() {
    "We had to withdraw it, but"
  } else if not poll.is_winner(wine) {
    "With {votes},"
  } else if winners > 1 {
    "Tied for favorite with {votes},"
  } else {
    "And your favorite! With {votes},"
  }

  "“{opening} number {entry.code} was {entry.wine.name}.”"
}

fn onward(night: Evening) -> Text {
  next = night.revealed + 1
  if next == night.flights.size { return "See the results" }
  if next < night.closed { "Reveal flight {next + 1}" } else { "On to flight {next + 1}" }
}

pub view Reveal(night: Evening) {
  (current, poll) = (night.flights[night.revealed], night.unveilings[night.revealed])

  <Prompt
    eyebrow="The reveal · {words.flight_title(night.revealed, current.is_sweet)}"
    title={if poll.unveiled.is_empty() { "Ask for favorites" } else { "Take off the bags" }}
  >
    <div class="candlelit stage">
      <Shelf cards={board.for_guests(night).panels[night.revealed].cards}/>
    </div>
    <p class="script" aria-live="polite">
      if poll.unveiled.last() is some(wine) {
        {announcement(current, poll, wine)}
      } else if not current.available().is_empty() {
        numbers = current.available().map(wine => "{current.entries[wine].code}")
        "“Which did you like best: {locale.list(numbers, :disjunction)}?”"
      }
    </p>
    if poll.next(current) is some(wine) {
      <Next records={:unveiled}>"Unveil {current.entries[wine].code}"</Next>
    } else {
      <Next records={:ended_reveal}>{onward(night)}</Next>
    }
  </Prompt>
}

pub view Ballot(night: Evening) {
  (current, poll) = (night.flights[night.revealed], night.unveilings[night.revealed])
  is_open = poll.unveiled.is_empty()
  left_out = night.present().filter(guest => not current.can_vote(guest))

  <section class="panel" class.open-ballot={is_open}>
    <hgroup>
      <h2>"Favorites"</h2>
      <p class="turnout">
        "{poll.votes_cast()} of {current.voters().size} chosen. "
        if is_open { "Voting ends at the first bag." } else { "Voting is over." }
      </p>
    </hgroup>
    for guest in current.voters() {
      name = night.guests[guest]
      <div class="voter">
        <span>{name}</span>
        for wine in current.available() {
          is_chosen = poll.favorites[guest] == wine
          <button
            aria-label="{name} prefers {current.entries[wine].code}"
            aria-pressed={is_chosen}
            disabled={not is_open}
            style.background-color={if is_chosen { code.color(wine) } else { "transparent" }}
            on.click={tasting.record(:voted(guest, if is_chosen { none } else { wine }))}
          >
            {current.entries[wine].code}
          </button>
        }
      </div>
    }
    if not left_out.is_empty() {
      <small class="muted no-vote">
        "{locale.list(left_out.map(guest => night.guests[guest]))} didn't taste every wine, and can't vote."
      </small>
    }
  </section>
}
