// The dialog in which the pourer agrees to serve another flight next.
import locale
import widgets/dialog
import ../parts/words
import ../rules/evening { Evening }
import ../rules/rework
import ../tasting
import ./preview { TrayChores }

pub view MoveForm(night: Evening, chosen: Size, on.close) {
  live moved = rework.moved(night, chosen)

  task refuse {
    run while @moved is none

    tasting.say_overtaken()
    on.close()
  }

  fn agree(leftovers: rework.Leftovers) {
    preview.warn_of(leftovers)
    tasting.record(:moved(chosen))
    on.close()
  }

  rehearsal = @moved else return
  next = night.next_to_begin()
  title = "Serve flight {chosen + 1} next"

  <dialog.Dialog aria-label={title} on.close={on.close()}>
    <h2 tabindex="-1" autofocus>{title}</h2>
    <form on.submit={agree(rehearsal.leftovers)}>
      <div class="stack">
        <p class="detail">
          "It becomes flight {next + 1}, and the codes stay the same."
          if next > night.closed { " Flight {night.closed + 1} is finished first." }
        </p>
        <NewOrder after={rehearsal.after}/>
        <TrayChores before={night} rehearsal={rehearsal}/>
      </div>
      <footer>
        <button type="button" class="end" on.click={on.close()}>"Cancel"</button>
        <button class="primary">"Change the order"</button>
      </footer>
    </form>
  </dialog.Dialog>
}

view NewOrder(after: Evening) {
  <ol class="new-order" aria-label="The new order">
    for index, flight in after.flights key index {
      <li class.chosen={index == after.next_to_begin()} class.muted={index < after.closed}>
        <strong>{words.flight_title(index, flight.is_sweet)}</strong>
        if index < after.closed {
          <small>"Closed"</small>
        } else if flight.has_begun() {
          <small>"Under way"</small>
        } else if index == after.next_to_begin() {
          <small>"Next"</small>
        }
        <span class="wines">{locale.list(flight.entries.map(entry => entry.wine.name))}</span>
      </li>
    }
  </ol>
}
