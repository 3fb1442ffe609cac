// Who's here. The plan's list can change until the first tray, and then guests come and go.
import ../parts/guest_list { GuestList }
import ../rules/evening { Change, Evening }
import ./changes { ChangeForm }
import ./new_list { NewListDialog, NewListField }
import ./tags { GlassTags }

pub view Arrivals(night: Evening) {
  var proposed: Change? = none
  live at_the_door: List<Text> = if @proposed is some(:arrival(names, _)) { names } else { [] }

  // As the dialog opens, the field is left, and that may enter one more name.
  fn announce(names: [Text]) {
    if not names.is_empty() { @proposed = :arrival(@at_the_door + copy names, false) }
  }

  <NewListDialog night={night}/>
  if @proposed is some(change) {
    <ChangeForm night={night} proposed={change} on.close={@proposed = none}/>
  }
  if night.closed == night.flights.size { return }
  <section class="panel">
    <hgroup>
      <h2>"Who's here?"</h2>
      <p>"Guests can come and go until the last flight is closed, and the codes stay the same."</p>
    </hgroup>
    if night.is_list_open() {
      <NewListField night={night}/>
    } else {
      <Roster night={night} on.propose={@proposed = value}/>
      <GuestList
        guests={night.guests}
        waiting={@at_the_door}
        has_chips={false}
        on.change={announce(value)}
      />
    }
    <div><GlassTags night={night}/></div>
  </section>
}

view Roster(night: Evening, on.propose: Change) {
  <ul class="roster">
    for guest, name in night.guests key guest {
      is_here = night.is_here[guest]
      label = if is_here { "Gone?" } else { "Back?" }
      change: Change = if is_here { :departure(guest) } else { :comeback(guest, false) }
      <li class.gone={not is_here}>
        <span>{name}</span>
        <button
          class="ghost small"
          aria-label="{label} {name}"
          disabled={is_here and night.head_count() == 1}
          on.click={on.propose(change)}
        >
          {label}
        </button>
      </li>
    }
  </ul>
}
