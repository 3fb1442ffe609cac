// A sheet of tags for the glasses. It has no wine's name, so it can be left lying about.
import icons { Icon }
import widgets/dialog
import ../parts/code { Code }
import ../rules/evening { Evening }

pub view GlassTags(night: Evening) {
  var is_open = false

  <button on.click={@is_open = true}><Icon name={icons.printer}/>"Tags for the glasses"</button>
  if not @is_open { return }
  <dialog.Dialog aria-label="Glass tags" class="sheet-of-tags" on.close={@is_open = false}>
    <header class="row">
      <h2>"A tag for each glass to come"</h2>
      <button class="end" on.click={@is_open = false}>"Close"</button>
      <button class="primary" on.click={Window.print()}>"Print"</button>
    </header>
    <ul class="tags">
      for index, flight in night.flights key index {
        for wine, entry in flight.entries {
          for guest, name in night.guests key guest {
            if not entry.stock.owes(guest) { continue }
            <li><Code code={entry.code} wine={wine}/><small>{name}</small></li>
          }
        }
      }
    </ul>
  </dialog.Dialog>
}
