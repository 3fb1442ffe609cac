// The guest list, which stays open to latecomers and absences until the first tray.
import locale
import widgets/dialog
import widgets/toasts
import ../parts/guest_list { GuestList }
import ../rules/evening { Evening }
import ../tasting
import ./preview
import ./tags { GlassTags }

action change_guests(night: Evening, guests: List<Text>) {
  skip if running

  shown = copy tasting.plan
  if tasting.problem_with(guests) is some(problem) {
    return toasts.show(problem.advice(), kind: :warning)
  }

  lost = tasting.wines_lost_with(guests)
  if not lost.is_empty() {
    entries = night.flights.flat_map(flight => flight.entries)
    to_fetch = entries.filter(it => lost.has(it.wine) and it.has_room()).map(it => it.wine.name)
    advice = if to_fetch.is_empty() { "" } else { " {preview.fetch_advice(to_fetch)}" }
    agrees = await dialog.confirm(
      "Withdraw {locale.list(lost.map(wine => wine.name))}?",
      detail: "With a bottle spoiled, there isn't enough left to give {guests.size} guests 20 ml.{advice}",
      accept: "Withdraw",
      is_destructive: true,
    )

    if not agrees { return }
    if tasting.plan != shown { return tasting.say_overtaken() }
  }

  tasting.change_guests(guests, lost)
}

pub view Arrivals(night: Evening) {
  if not tasting.can_change_guests { return }
  <section class="panel">
    <hgroup>
      <h2>"Who's here?"</h2>
      <p>"The list can change until the first tray goes out, and the codes stay the same."</p>
    </hgroup>
    <GuestList guests={night.setup.guests} on.change={change_guests(night, value)}/>
    <div><GlassTags night={night}/></div>
  </section>
}
