// Who's here. The plan's list can change until the first tray, and then guests come and go.
import locale
import widgets/toasts
import ../parts/guest_list { GuestList }
import ../rules/evening { Change, Evening }
import ../rules/rework
import ../tasting
import ./changes { ChangeForm, GuestsForm }
import ./preview
import ./tags { GlassTags }

action change_guests(night: Evening, guests: List<Text>) {
  skip if running

  if tasting.problem_with(guests) is some(problem) {
    return toasts.show(problem.advice(), kind: :warning)
  }

  lost = tasting.wines_lost_with(guests)
  if not lost.is_empty() {
    entries = night.flights.flat_map(flight => flight.entries)
    to_fetch = entries.filter(it => lost.has(it.wine) and it.has_room()).map(it => it.wine.name)
    advice = if to_fetch.is_empty() { "" } else { " {preview.fetch_advice(to_fetch)}" }
    agrees = await tasting.confirm(
      "Withdraw {locale.list(lost.map(wine => wine.name))}?",
      accept: "Withdraw",
      detail: "With a bottle spoiled, there isn't enough left to give {guests.size} guests 20 ml.{advice}",
    )

    if not agrees { return }
  }

  tasting.change_guests(guests, lost)
}

pub view Arrivals(night: Evening) {
  var proposed: Change? = none
  var proposed_list: List<Text>? = none
  live at_the_door: List<Text> = match (@proposed, @proposed_list) {
    (some(:arrival(names, _)), _) => names
    (_, some(list)) => list.filter(name => not night.guests.has(name))
    else => []
  }

  // As the dialog opens, the field is left, and that may enter one more name.
  fn announce(names: [Text]) {
    if not names.is_empty() { @proposed = :arrival(@at_the_door + copy names, false) }
  }

  fn change_list(guests: [Text]) {
    if edit @proposed_list is some(list) {
      list.append(guests.filter(name => not night.guests.has(name)))
    } else if tasting.evening_with(guests) is some(after)
        and not rework.rehearsal(:rework, night, after).leftovers.listed().is_empty() {
      @proposed_list = guests
    } else {
      change_guests(night, guests)
    }
  }

  if @proposed_list is some(guests) {
    <GuestsForm night={night} guests={guests} on.close={@proposed_list = none}/>
  }
  if @proposed is some(change) {
    <ChangeForm night={night} proposed={change} on.close={@proposed = none}/>
  }
  if night.closed == night.flights.size { return }
  <section class="panel">
    <hgroup>
      <h2>"Who's here?"</h2>
      <p>"Guests can come and go until the last flight is closed, and the codes stay the same."</p>
    </hgroup>
    if tasting.can_change_guests {
      <GuestList guests={night.guests} waiting={@at_the_door} on.change={change_list(value)}/>
    } else {
      <Roster night={night} on.propose={@proposed = value}/>
      <GuestList
        guests={night.guests}
        waiting={@at_the_door}
        has_chips={false}
        on.change={announce(value)}
      />
    }
    <div><GlassTags night={night}/></div>
  </section>
}

view Roster(night: Evening, on.propose: Change) {
  <ul class="roster">
    for guest, name in night.guests key guest {
      is_here = night.is_here[guest]
      label = if is_here { "Gone?" } else { "Back?" }
      change: Change = if is_here { :departure(guest) } else { :comeback(guest, false) }
      <li class.gone={not is_here}>
        <span>{name}</span>
        <button
          class="ghost small"
          aria-label="{label} {name}"
          disabled={is_here and night.head_count() == 1}
          on.click={on.propose(change)}
        >
          {label}
        </button>
      </li>
    }
  </ul>
}
