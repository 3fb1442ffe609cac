// A change of guests before tray 1, which is a new list for the plan. It's made at once unless it
// would cost a filled glass, which takes the dialog, or only a wine, which takes a question.
import locale
import widgets/toasts
import ../parts/guest_list { GuestList }
import ../rules/evening { Evening }
import ../rules/journal { Verdict }
import ../rules/wine { Wine }
import ../tasting
import ./changes { ChangeDialog, Wording }
import ./preview
import ./rework_dialog { Refusal }

// The list that the dialog is about.
var proposed: List<Text>? = none

// Whether the dialog or the question is open.
pub live is_asking = @proposed is not none or ask_and_change.running

task forget_with_the_tasting {
  run while tasting.under_way is none

  @proposed = none
}

fn newcomers(night: Evening, guests: [Text]) -> List<Text> {
  guests.filter(name => not night.guests.has(name))
}

fn why_refused(verdict: Verdict) -> Text {
  if verdict is :unworkable(problem) { problem.advice() } else { tasting.overtaken }
}

fn propose(night: Evening, guests: [Text]) {
  // As the dialog opens, the field is left, and that may enter one more name.
  if edit @proposed is some(list) { return list.append(newcomers(night, guests)) }
  verdict = tasting.rehearse_guests(guests)
  :allowed(_, rehearsal) = verdict else return toasts.show(why_refused(verdict), kind: :warning)
  if rehearsal.leftovers.listed().is_empty() {
    ask_and_change(night, guests, rehearsal.lost)
  } else {
    @proposed = guests
  }
}

action ask_and_change(night: Evening, guests: List<Text>, lost: List<Wine>) {
  skip if running

  if not lost.is_empty() {
    entries = night.flights.flat_map(flight => flight.entries)
    to_fetch = entries.filter(it => lost.has(it.wine) and it.has_room()).map(it => it.wine.name)
    advice = if to_fetch.is_empty() { "" } else { " {preview.fetch_advice(to_fetch)}" }
    agrees = await tasting.confirm(
      "Withdraw {locale.list(lost.map(wine => wine.name))}?",
      accept: "Withdraw",
      detail: "With a bottle spoiled, there isn't enough left to give {guests.size} guests 20 ml.{advice}",
    )

    if not agrees { return }
  }

  tasting.change_guests_without_dialog(guests, lost)
}

pub view NewListField(night: Evening) {
  <GuestList
    guests={night.guests}
    waiting={newcomers(night, @proposed else [])}
    on.change={propose(night, value)}
  />
}

// It's drawn apart from the field, so that it can say why it closes if another window serves
// tray 1.
pub view NewListDialog(night: Evening) {
  if @proposed is some(guests) {
    <NewListForm night={night} guests={guests} on.close={@proposed = none}/>
  }
}

fn wording(before: Evening, after: Evening) -> Wording {
  added = newcomers(before, after.guests)
  if not added.is_empty() { return changes.wording(:arrival(added, false), after) }
  Wording {
    title: "Remove {locale.list(before.guests.filter(name => not after.guests.has(name)))}",
    detail: "They're taken out of the plan, and the orders are worked out again.",
    accept: "Remove them",
  }
}

pub view NewListForm(night: Evening, guests: [Text], on.close) {
  // If another window changes the list, this one would undo that.
  var replaced = copy night.guests
  live verdict = tasting.rehearse_guests(guests)

  if night.guests == @replaced and @verdict is :allowed(_, rehearsal) {
    <ChangeDialog
      said={wording(night, rehearsal.after)}
      before={night}
      rehearsal={rehearsal}
      on.agree={tasting.change_guests_from_dialog(guests, rehearsal)}
      on.close={on.close()}
    />
  } else {
    <Refusal reason={why_refused(@verdict)} on.close={on.close()}/>
  }
}
