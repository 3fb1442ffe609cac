// The dialog in which the pourer agrees to a change.
import locale
import ../parts/words
import ../rules/evening { Change, Evening }
import ../rules/rework { Rehearsal, Shift }
import ../tasting
import ./preview { Preview }
import ./rework_dialog { Refusal, ReworkDialog }

// Returns none if the guests would notice no difference.
fn pour_news(shift: Shift) -> Text? {
  (from, stock) = (shift.before.stock.pour_ml, shift.after.stock)
  if stock.pour_ml == from { return none }
  named = "{shift.after.wine.name} ({shift.after.code})"
  ml = stock.pour_ml else return "{named} will be withdrawn, since there isn't enough to go round."
  match (from, stock.waiting()) {
    (none, 0) => "{named} returns to the vote."
    (none, _) => "{named} returns, at {ml} ml."
    (some(_), 0) => none
    (some(was), _) => "Pours of {named} will be {ml} ml, in place of {was} ml."
  }
}

fn consequences(shifts: [Shift]) -> List<Text> {
  var lines = shifts.filter_map(shift => pour_news(shift))
  if lines.is_empty() {
    lines.push("The pours stay the same size, and no wine goes or returns.")
  }

  for shift in shifts {
    for spare in shift.spares() {
      lines.push("{words.bottle_name(shift.after.stocked(), spare)} will be needed.")
    }
  }

  lines
}

pub data Wording { title: Text, detail: Text, accept: Text }

// What those who come will get.
fn prospects(after: Evening, waits: Bool) -> Text {
  number = after.closed + 1
  if waits { return "They start with flight {number + 1}." }
  flight = after.flights[after.closed]
  if not flight.has_begun() { return "They start with flight {number}." }
  "They join flight {number}" + if flight.is_catching_up() { ", and catch up first." } else { "." }
}

pub fn wording(change: Change, after: Evening) -> Wording {
  match change {
    :another_bottle(flight, wine) => {
      entry = after.flights[flight].entries[wine]
      number = entry.stock.bottles.size
      first = if entry.wine.bottles == 1 and number == 2 { " Number the first one 1." } else { "" }
      Wording {
        title: "Another bottle of {entry.wine.name}",
        detail: "Fetch one of {entry.wine.format.label}, bag it as {entry.code}, and number it {number}.{first} It stays sealed until you're asked to open it.",
        accept: "Add the bottle",
      }
    }
    :arrival(guests, waits) => Wording {
      title: "{locale.list(guests)} {if guests.size == 1 { "has" } else { "have" }} arrived",
      detail: prospects(after, waits),
      accept: "Let them in",
    }
    :comeback(guest, waits) => Wording {
      title: "{after.guests[guest]} is back",
      detail: "{prospects(after, waits)} They get only the wines that they lack.",
      accept: "Let them in",
    }
    :departure(guest) => Wording {
      title: "{after.guests[guest]} has gone",
      detail: "What they've had stays on record, and they get nothing more.",
      accept: "Mark as gone",
    }
  }
}

fn with_choice(change: Change, waits: Bool) -> Change {
  match change {
    :arrival(guests, _) => :arrival(guests, waits)
    :comeback(guest, _) => :comeback(guest, waits)
    :another_bottle(_, _) | :departure(_) => change
  }
}

fn why_refused(night: Evening, change: Change) -> Text {
  if night.has_glasses_for(change) { return tasting.overtaken }
  guests = night.head_count() + change.entering()
  "That would make {guests} guests, and you have only {words.glasses(night.setup.glasses)}. Each guest needs one."
}

// `children` are any choices that come with the change.
pub view ChangeDialog(
  said: Wording,
  before: Evening,
  rehearsal: Rehearsal,
  children: view(),
  on.agree,
  on.close,
) {
  live lines = consequences(rework.shifts(before, rehearsal.after))

  <ReworkDialog
    title={said.title}
    accept={said.accept}
    leftovers={rehearsal.leftovers}
    on.agree={on.agree()}
    on.close={on.close()}
  >
    children()
    <div class="stack" aria-live="polite">
      <p class="detail">{said.detail}</p>
      <Preview before={before} rehearsal={rehearsal} lines={@lines}/>
    </div>
  </ReworkDialog>
}

pub view ChangeForm(night: Evening, proposed: Change, on.close) {
  var waits = false
  live has_choice = proposed.entering() > 0 and night.can_wait()
  live change = with_choice(proposed, @has_choice and @waits)
  live changed = rework.changed(night, @change)

  match @changed {
    none => <Refusal reason={why_refused(night, @change)} on.close={on.close()}/>
    some(rehearsal) => <ChangeDialog
      said={wording(@change, rehearsal.after)}
      before={night}
      rehearsal={rehearsal}
      on.agree={tasting.record_change(@change, rehearsal.lost)}
      on.close={on.close()}
    >
      if @has_choice {
        <JoinOrWait number={night.closed + 1} waits={edit @waits}/>
      }
    </ChangeDialog>
  }
}

view JoinOrWait(number: Int, edit waits: Bool) {
  <fieldset>
    <legend>"Flight {number} is under way"</legend>
    <label>
      <input type="radio" name="start" checked={not @waits} on.change={@waits = false}/>
      "Join flight {number}"
    </label>
    <label>
      <input type="radio" name="start" checked={@waits} on.change={@waits = true}/>
      "Wait for flight {number + 1}"
    </label>
  </fieldset>
}
