// The dialog in which a wine is added, changed or removed.
import unicode
import widgets/dialog
import ../parts/words
import ../rules/wine { BottleCount, BreathingMinutes, Format, Style, Wine }
import ../tasting

pub view WineForm(original: Wine, original_flight: Size?, on.close) {
  var draft = copy original
  var bottles: BottleCount? = original.bottles
  var breathing: BreathingMinutes? = original.breathing_minutes
  var flight: Size? = original_flight

  live is_new = not tasting.plan.lineup.wines().any(it => it.id == original.id)
  live title = if @is_new { "Add a wine" } else { "Edit this wine" }
  live name = unicode.trim(@draft.name)
  live suitable_flights = tasting.plan.lineup.flights_for(@draft.style.is_sweet)

  // A wine that turns from dry to sweet, or back, can't stay in its flight.
  fn find_suitable_flight() {
    if @flight is some(chosen) and not @suitable_flights.has(chosen) {
      is_as_it_was = @draft.style.is_sweet == original.style.is_sweet
      @flight = if is_as_it_was { original_flight } else { @suitable_flights.last() }
    }
  }

  fn save() {
    entered = Wine {
      ..@draft,
      name: @name,
      note: unicode.trim(@draft.note),
      bottles: @bottles else return,
      breathing_minutes: @breathing else 0,
    }

    // If it isn't saved, the form stays open with what's been typed.
    chosen = @flight
    if tasting.change_lineup(it => it.put(entered, chosen)) { on.close() }
  }

  fn remove() {
    tasting.change_lineup(it => it.remove(original.id))
    on.close()
  }

  <dialog.AlertDialog aria-label={@title} on.close={on.close()}>
    <h2>{@title}</h2>
    <form on.submit={save()}>
      <div class="field-pairs">
        <label class="whole">
          "Name" <input autofocus maxlength="80" value={edit @draft.name}/>
        </label>
        <label class="whole">
          "A line for the reveal"
          <input maxlength="120" placeholder="Region, grape, price" value={edit @draft.note}/>
        </label>
        <label>
          "Style"
          <select value={edit @draft.style} on.change={find_suitable_flight()}>
            for style in Style.all { <option value={style.name}>{style.label}</option> }
          </select>
        </label>
        <label>
          "Flight"
          <select value={edit @flight}>
            for index in @suitable_flights { <option value="{index}">"Flight {index + 1}"</option> }
            <option value="">"A new {words.sweetness(@draft.style.is_sweet)} flight"</option>
          </select>
        </label>
        <label>"Bottles" <input required inputmode="numeric" value={edit @bottles}/></label>
        <label>
          "Bottle size"
          <select value={edit @draft.format}>
            for format in Format.all { <option value={format.name}>{format.label}</option> }
          </select>
        </label>
        <label>"Minutes to breathe" <input inputmode="numeric" value={edit @breathing}/></label>
      </div>
      <footer>
        if not @is_new {
          <button type="button" class="ghost danger" on.click={remove()}>"Remove"</button>
        }
        <button type="button" class="end" on.click={on.close()}>"Cancel"</button>
        <button class="primary" disabled={@name.is_empty()}>"Save"</button>
      </footer>
    </form>
  </dialog.AlertDialog>
}
