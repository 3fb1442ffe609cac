// The dialog in which the pourer agrees to serve another flight next.
import locale
import ../parts/words
import ../rules/evening { Evening }
import ../rules/rework
import ../tasting
import ./preview { TrayChores }
import ./rework_dialog { Refusal, ReworkDialog }

pub view MoveForm(night: Evening, chosen: Size, on.close) {
  live moved = rework.moved(night, chosen)

  next = night.next_to_begin()

  match @moved {
    none => <Refusal reason={tasting.overtaken} on.close={on.close()}/>
    some(rehearsal) => <ReworkDialog
      title="Serve flight {chosen + 1} next"
      accept="Change the order"
      leftovers={rehearsal.leftovers}
      on.agree={tasting.record(:moved(chosen))}
      on.close={on.close()}
    >
      <div class="stack">
        <p class="detail">
          "It becomes flight {next + 1}, and the codes stay the same."
          if next > night.closed { " Flight {night.closed + 1} is finished first." }
        </p>
        <NewOrder after={rehearsal.after}/>
        <TrayChores before={night} rehearsal={rehearsal}/>
      </div>
    </ReworkDialog>
  }
}

view NewOrder(after: Evening) {
  <ol class="new-order" aria-label="The new order">
    for index, flight in after.flights key index {
      <li class.chosen={index == after.next_to_begin()} class.muted={index < after.closed}>
        <strong>{words.flight_title(index, flight.is_sweet)}</strong>
        if index < after.closed {
          <small>"Closed"</small>
        } else if flight.has_begun() {
          <small>"Under way"</small>
        } else if index == after.next_to_begin() {
          <small>"Next"</small>
        }
        <span class="wines">{locale.list(flight.entries.map(entry => entry.wine.name))}</span>
      </li>
    }
  </ol>
}
