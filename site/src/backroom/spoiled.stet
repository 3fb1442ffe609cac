// The dialog in which a bottle is reported as spoiled.
import locale
import ../parts/words
import ../rules/bottle { Fault }
import ../rules/evening { BottleId, Evening }
import ../rules/rework { Shift }
import ../tasting
import ./preview { Preview }
import ./rework_dialog { ReworkDialog }

fn consequences(shift: Shift, bottle: Size, guests: [Text]) -> List<Text> {
  (code, stock) = (shift.after.code, shift.after.stock)
  (tainted, missed, waiting) = (shift.tainted(bottle), shift.missed(bottle), stock.waiting())
  var lines = List<Text>()
  if not tainted.is_empty() {
    names = locale.list(tainted.map(guest => guests[guest]))
    replacement = if stock.is_available() { " They'll get a fresh glass." } else { "" }
    lines.push("Take back {code} from {names}.{replacement}")
  }

  if not missed.is_empty() and stock.is_available() {
    names = locale.list(missed.map(guest => guests[guest]))
    lines.push("{names} left this flight, so won't get a fresh glass, and can't vote in it.")
  }

  for spare in shift.spares() { lines.push("Bottle {spare + 1} takes over.") }
  lines.push(match stock.pour_ml {
    none => "There isn't enough left to go round, so {code} is withdrawn. The rest of the flight is rebalanced."
    some(_) if waiting == 0 and not missed.is_empty() => "Nothing else changes."
    some(_) if waiting == 0 => "Everyone has had a good glass, so nothing else changes."
    some(ml) if shift.before.stock.pour_ml != ml =>
      "The {words.glasses(waiting)} still to pour will be {ml} ml, so that nobody misses out."
    some(ml) => "Pours stay at {ml} ml."
  })

  lines
}

pub view SpoiledForm(night: Evening, id: BottleId, on.close) {
  var fault = Fault.corked
  live rehearsal = rework.reported(night, id, @fault)
  live shift = Shift { before: night.entry(id), after: @rehearsal.after.entry(id) }

  entry = night.entry(id)
  tray = night.trays_served + 1

  <ReworkDialog
    title="What's wrong with {entry.code}?"
    label="A spoiled bottle"
    focuses_title={false}
    accept="Rework the pours"
    leftovers={@rehearsal.leftovers}
    on.agree={tasting.record(:reported(id, @fault))}
    on.close={on.close()}
  >
    <fieldset>
      <legend>{words.bottle_name(entry.stocked(), id.bottle)}</legend>
      <label>
        <input type="radio" name="fault" checked={@fault == :corked} on.change={@fault = :corked}/>
        "It's corked or off"
      </label>
      <label>
        <input
          type="radio"
          name="fault"
          checked={@fault == :spilled}
          on.change={@fault = :spilled}
        />
        "It was good, but got spilled"
      </label>
    </fieldset>
    <div class="stack" aria-live="polite">
      <Preview
        before={night}
        rehearsal={@rehearsal}
        lines={consequences(@shift, id.bottle, night.guests)}
      />
      if @fault == :spilled and rework.is_on_the_tray(night, id) {
        <p class="serve-first">
          "If this bottle's glasses for tray {tray} are all filled, you can cancel, serve the tray, and report it afterwards."
        </p>
      }
    </div>
  </ReworkDialog>
}
