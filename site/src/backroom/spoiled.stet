// The dialog in which a bottle is reported as spoiled.
import locale
import widgets/dialog
import widgets/toasts
import ../parts/words
import ../rules/bottle { Fault }
import ../rules/evening { BottleId, Evening }
import ../rules/flight { Entry }
import ../rules/rework { Leftovers, Outcome }
import ../tasting

fn consequences(outcome: Outcome, entry: Entry, guests: [Text]) -> List<Text> {
  var lines = List<Text>()
  if not outcome.tainted.is_empty() {
    names = locale.list(outcome.tainted.map(guest => guests[guest]))
    replacement = if outcome.pour_ml is none { "" } else { " They'll get a fresh glass." }
    lines.push("Take back {entry.code} from {names}.{replacement}")
  }

  for spare in outcome.spares { lines.push("Bottle {spare + 1} takes over.") }
  lines.push(match outcome.pour_ml {
    none => "There isn't enough left to go round, so {entry.code} is withdrawn. The rest of the flight is rebalanced."
    some(_) if outcome.waiting == 0 => "Everyone has had a good glass, so nothing else changes."
    some(ml) if entry.stock.pour_ml != ml => "The {words.glasses(outcome.waiting)} still to pour will be {ml} ml, so that nobody misses out."
    some(ml) => "Pours stay at {ml} ml."
  })

  lines
}

// The glasses are grouped so that each bottle is picked up only once.
fn tray_chores(leftovers: Leftovers, entries: [Entry], guests: [Text]) -> List<Text> {
  var lines = leftovers.to_empty.map(
    pour => "Empty {guests[pour.guest]}'s glass of {entries[pour.wine].code}."
  )
  for pour in leftovers.to_pour_back.sorted_by(it => (it.wine, it.bottle)) {
    entry = entries[pour.wine]
    source = words.bottle_name(entry.wine, pour.bottle)
    lines.push("Pour {guests[pour.guest]}'s glass of {entry.code} back into {source}.")
  }

  lines
}

pub view SpoiledForm(night: Evening, id: BottleId, on.close) {
  var fault = Fault.corked
  live outcome = rework.preview(night.flights[id.flight], id.wine, id.bottle, @fault)
  live chores = tray_chores(
    rework.leftovers(night, rework.reported(night, id, @fault)),
    night.flights[night.closed].entries,
    night.setup.guests,
  )

  fn report() {
    if not @chores.is_empty() {
      toasts.show(
        "The tray may have changed. Check any glasses that you've already poured for it.",
        duration: 12s,
      )
    }

    tasting.record(:reported(id, @fault))
    on.close()
  }

  entry = night.entry(id)
  tray = night.trays_served + 1

  <dialog.Dialog aria-label="A spoiled bottle" on.close={on.close()}>
    <h2>"What's wrong with {entry.code}?"</h2>
    <form on.submit={report()}>
      <fieldset>
        <legend>{words.bottle_name(entry.wine, id.bottle)}</legend>
        <label>
          <input
            type="radio"
            name="fault"
            checked={@fault == :corked}
            on.change={@fault = :corked}
          />
          "It's corked or off"
        </label>
        <label>
          <input
            type="radio"
            name="fault"
            checked={@fault == :spilled}
            on.change={@fault = :spilled}
          />
          "It was good, but got spilled"
        </label>
      </fieldset>
      <div class="stack" aria-live="polite">
        <ul class="consequences">
          for line in consequences(@outcome, entry, night.setup.guests) { <li>{line}</li> }
        </ul>
        if not @chores.is_empty() {
          <section class="filled">
            <h3>"If you've already filled these for tray {tray}"</h3>
            <ul>
              for line in @chores { <li>{line}</li> }
            </ul>
          </section>
        }
        if @fault == :spilled and rework.is_on_the_tray(night, id) {
          <p class="serve-first">
            "If this bottle's glasses for tray {tray} are all filled, you can cancel, serve the tray, and report it afterwards."
          </p>
        }
      </div>
      <footer>
        <button type="button" class="end" on.click={on.close()}>"Cancel"</button>
        <button class="primary">"Rework the pours"</button>
      </footer>
    </form>
  </dialog.Dialog>
}
