// The dialog in which a bottle is reported as spoiled.
import locale
import ../parts/words
import ../rules/bottle { Fault }
import ../rules/evening { BottleId, Evening }
import ../rules/flight { Entry }
import ../rules/rework { Outcome }
import ../tasting
import ./preview { Preview }
import ./rework_dialog { ReworkDialog }

fn consequences(outcome: Outcome, entry: Entry, guests: [Text]) -> List<Text> {
  var lines = List<Text>()
  if not outcome.tainted.is_empty() {
    names = locale.list(outcome.tainted.map(guest => guests[guest]))
    replacement = if outcome.pour_ml is none { "" } else { " They'll get a fresh glass." }
    lines.push("Take back {entry.code} from {names}.{replacement}")
  }

  if not outcome.missed.is_empty() and outcome.pour_ml is not none {
    names = locale.list(outcome.missed.map(guest => guests[guest]))
    lines.push("{names} left this flight, so won't get a fresh glass, and can't vote in it.")
  }

  for spare in outcome.spares { lines.push("Bottle {spare + 1} takes over.") }
  lines.push(match outcome.pour_ml {
    none => "There isn't enough left to go round, so {entry.code} is withdrawn. The rest of the flight is rebalanced."
    some(_) if outcome.waiting == 0 and not outcome.missed.is_empty() => "Nothing else changes."
    some(_) if outcome.waiting == 0 => "Everyone has had a good glass, so nothing else changes."
    some(ml) if entry.stock.pour_ml != ml => "The {words.glasses(outcome.waiting)} still to pour will be {ml} ml, so that nobody misses out."
    some(ml) => "Pours stay at {ml} ml."
  })

  lines
}

pub view SpoiledForm(night: Evening, id: BottleId, on.close) {
  var fault = Fault.corked
  live outcome = rework.preview(night.flights[id.flight], id.wine, id.bottle, @fault)
  live rehearsal = rework.reported(night, id, @fault)

  entry = night.entry(id)
  tray = night.trays_served + 1

  <ReworkDialog
    title="What's wrong with {entry.code}?"
    label="A spoiled bottle"
    focuses_title={false}
    accept="Rework the pours"
    leftovers={@rehearsal.leftovers}
    on.agree={tasting.record(:reported(id, @fault))}
    on.close={on.close()}
  >
    <fieldset>
      <legend>{words.bottle_name(entry.stocked(), id.bottle)}</legend>
      <label>
        <input type="radio" name="fault" checked={@fault == :corked} on.change={@fault = :corked}/>
        "It's corked or off"
      </label>
      <label>
        <input
          type="radio"
          name="fault"
          checked={@fault == :spilled}
          on.change={@fault = :spilled}
        />
        "It was good, but got spilled"
      </label>
    </fieldset>
    <div class="stack" aria-live="polite">
      <Preview
        before={night}
        rehearsal={@rehearsal}
        lines={consequences(@outcome, entry, night.guests)}
      />
      if @fault == :spilled and rework.is_on_the_tray(night, id) {
        <p class="serve-first">
          "If this bottle's glasses for tray {tray} are all filled, you can cancel, serve the tray, and report it afterwards."
        </p>
      }
    </div>
  </ReworkDialog>
}
