// The prompts to open bottles.
import ../clock
import ../parts/code { Code }
import ../parts/words
import ../rules/evening { Evening }
import ../rules/schedule { Cork }
import ../tasting
import ./chime
import ./prompt { Prompt }

pub view Opening(night: Evening, corks: [Cork]) {
  flight = night.flights[night.closed]

  <Prompt
    eyebrow={words.flight_title(night.closed, flight.is_sweet)}
    title={if flight.has_begun() { "Open the spare" } else { "Open the bottles" }}
  >
    <p>"Smell each one as you open it. Its breathing time starts when you mark it opened."</p>
    <CorkList night={night} corks={corks.filter(cork => cork.id.flight == night.closed)}/>
  </Prompt>
}

// Bottles whose time has come while the pourer is busy with another step.
pub view DueCorks(night: Evening, corks: [Cork]) {
  live due = corks.filter(cork => night.is_bagged and cork.open_at <= clock.now)
  live not_in_prompt = @due.filter(cork => night.step() != :open or cork.id.flight != night.closed)

  // The chime waits a little, since a pourer who's at the screen doesn't need it.
  task remind {
    run while not @due.is_empty()
    restart on @due.size

    await sleep(15s)
    chime.ring()
  }

  if @not_in_prompt.is_empty() { return }
  <section class="panel due">
    <h2 role="alert">"Open now, to breathe in time"</h2>
    <CorkList night={night} corks={@not_in_prompt}/>
  </section>
}

view CorkList(night: Evening, corks: [Cork]) {
  <ul class="corks">
    for cork in corks {
      entry = night.entry(cork.id)
      name = words.bottle_name(entry.stocked(), cork.id.bottle)
      is_due = cork.open_at <= clock.now
      <li>
        <Code code={entry.code} wine={cork.id.wine}/>
        <div>
          <strong>{name}</strong>
          <small class="muted">
            if is_due { "Now" } else { "At {words.time(cork.open_at, clock.now)}" }
            if entry.wine.breathing_minutes > 0 { " · breathes {entry.wine.breathing_minutes} min" }
          </small>
        </div>
        <button
          class.primary={is_due}
          aria-label="Opened {name}"
          on.click={tasting.advance(:opened(cork.id, clock.stamp()))}
        >
          "Opened"
        </button>
      </li>
    }
  </ul>
}
