// The dialog in which a wine is added, changed or removed.
import unicode
import widgets/dialog
import widgets/toasts
import ../parts/words
import ../rules/lineup { Clash, Lineup }
import ../rules/wine { BottleCount, BreathingMinutes, Format, Style, Wine }
import ../tasting

table explanation(clash: Clash) -> Str {
  :removed    => "Another window has removed this wine, so that wasn't recorded."
  :changed    => "Another window has changed this wine, so that wasn't recorded. The form now shows it as it is."
  :rearranged => "Another window has rearranged the flights, so that wasn't recorded. Check the flight, and try again."
}

pub view WineForm(original: Wine, original_flight: Size?, opened_on: Lineup, on.close) {
  // The lineup that the fields were filled from, and the wine's flight in that.
  var seen = copy opened_on
  var home: Size? = original_flight
  var draft = copy original
  var bottles: BottleCount? = original.bottles
  var breathing: BreathingMinutes? = original.breathing_minutes
  var flight: Size? = original_flight

  live is_new = @seen.wine(original.id) is none
  live title = if @is_new { "Add a wine" } else { "Edit this wine" }
  live name = unicode.trim(@draft.name)
  live suitable_flights = tasting.plan.lineup.flights_for(@draft.style.is_sweet)

  // A wine that turns from dry to sweet, or back, can't stay in its flight.
  fn find_suitable_flight() {
    if @flight is some(chosen) and not @suitable_flights.has(chosen) {
      is_as_it_was = @draft.style.is_sweet == (@seen.wine(original.id) else original).style.is_sweet
      @flight = if is_as_it_was { @home } else { @suitable_flights.last() }
    }
  }

  // Returns true if the form would undo another window's change. It then says so, and catches up.
  fn is_overtaken() -> Bool {
    clash = tasting.plan.lineup.clash_since(@seen, original.id, @flight) else return false
    toasts.show(explanation(clash), kind: :warning, duration: 8s)
    @seen = tasting.plan.lineup
    if clash == :removed { on.close() }
    if clash == :changed and @seen.wine(original.id) is some(current) {
      @draft = current
      @bottles = current.bottles
      @breathing = current.breathing_minutes
    }

    @home = @seen.flight_of(original.id)
    if @home is not none { @flight = @home }
    find_suitable_flight()
    true
  }

  fn save() {
    if is_overtaken() { return }
    entered = Wine {
      ..@draft,
      name: @name,
      note: unicode.trim(@draft.note),
      bottles: @bottles else return,
      breathing_minutes: @breathing else 0,
    }

    // If it isn't saved, the form stays open with what's been typed.
    chosen = @flight
    if tasting.change_lineup(it => it.put(entered, chosen)) { on.close() }
  }

  fn remove() {
    if is_overtaken() { return }
    tasting.change_lineup(it => it.remove(original.id))
    on.close()
  }

  <dialog.AlertDialog aria-label={@title} on.close={on.close()}>
    <h2>{@title}</h2>
    <form on.submit={save()}>
      <div class="field-pairs">
        <label class="whole">
          "Name" <input autofocus maxlength="80" value={edit @draft.name}/>
        </label>
        <label class="whole">
          "A line for the reveal"
          <input maxlength="120" placeholder="Region, grape, price" value={edit @draft.note}/>
        </label>
        <label>
          "Style"
          <select value={edit @draft.style} on.change={find_suitable_flight()}>
            for style in Style.all { <option value={style.name}>{style.label}</option> }
          </select>
        </label>
        <label>
          "Flight"
          <select value={edit @flight}>
            for index in @suitable_flights { <option value="{index}">"Flight {index + 1}"</option> }
            <option value="">"A new {words.sweetness(@draft.style.is_sweet)} flight"</option>
          </select>
        </label>
        <label>"Bottles" <input required inputmode="numeric" value={edit @bottles}/></label>
        <label>
          "Bottle size"
          <select value={edit @draft.format}>
            for format in Format.all { <option value={format.name}>{format.label}</option> }
          </select>
        </label>
        <label>"Minutes to breathe" <input inputmode="numeric" value={edit @breathing}/></label>
      </div>
      <footer>
        if not @is_new {
          <button type="button" class="ghost danger" on.click={remove()}>"Remove"</button>
        }
        <button type="button" class="end" on.click={on.close()}>"Cancel"</button>
        <button class="primary" disabled={@name.is_empty()}>"Save"</button>
      </footer>
    </form>
  </dialog.AlertDialog>
}
