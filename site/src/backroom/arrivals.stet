// The guest list, which stays open to latecomers and absences until the first tray.
import widgets/toasts
import ../parts/guest_list { GuestList }
import ../rules/evening { Evening }
import ../rules/setup { Setup }
import ../tasting
import ./tags { GlassTags }

fn change_guests(guests: [Text]) {
  proposed = Setup { ..tasting.plan, guests }
  if proposed.problems().first() is some(problem) {
    toasts.show(problem.advice(), kind: :warning)
  } else {
    tasting.change_guests(guests)
  }
}

pub view Arrivals(night: Evening) {
  if not tasting.can_change_guests { return }
  <section class="panel">
    <hgroup>
      <h2>"Who's here?"</h2>
      <p>"The list can change until the first tray goes out, and the codes stay the same."</p>
    </hgroup>
    <GuestList guests={night.setup.guests} on.change={change_guests(value)}/>
    <div><GlassTags night={night}/></div>
  </section>
}
