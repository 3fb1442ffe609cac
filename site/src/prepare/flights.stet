// The wines, in flights that can be rearranged by dragging.
import icons { Icon }
import extra/sortable
import widgets/toasts
import ../parts/drawings { LabeledBottle }
import ../parts/words
import ../rules/lineup { Lineup }
import ../rules/wine { Style, Wine }
import ../tasting
import ./wine_form { WineForm }

// The wine that's in the form, its flight, and the lineup as the form was opened. A flight of none
// is a new one.
var editing: (Wine, Size?, Lineup)? = none

live flights = tasting.plan.lineup.flights

fn open_form(wine: Wine, flight: Size?) { @editing = (wine, flight, tasting.plan.lineup) }

// The id is random, so that two windows that each add a wine can't pick the same one.
fn add_wine(style: Style, flight: Size?) {
  open_form(Wine { id: Random.below(1_000_000_000_000), name: "", style }, flight)
}

fn move_wine(move: sortable.Move<Int>) {
  moved = tasting.plan.lineup.wine(move.id) else return
  if moved.style.is_sweet != lineup.is_sweet(@flights[move.to.list]) {
    return toasts.show("Dry and sweet wines can't share a flight.", kind: :warning)
  }

  tasting.change_lineup(it => it.put(moved, move.to.list, place: move.to.index))
}

pub view Flights() {
  live board = sortable.board(@flights, it => it.id, it => it.name, on.move: move_wine(value))

  for index, wines in @flights key index {
    <section class="panel flight">
      <FlightHeader index={index} wines={wines}/>
      <sortable.Column board={@board} index={index} label="Flight {index + 1}" class="wines">
        view row(item) {
          <WineRow item={item} on.edit={open_form(item, index)}/>
        }
      </sortable.Column>
    </section>
  }
  if @flights.is_empty() {
    <p class="empty">"A flight is a group of wines that are served together. Add one to begin."</p>
  }
  <button class="add-flight" on.click={add_wine(:red, none)}>
    <Icon name={icons.plus}/>"Add a flight"
  </button>
  if @editing is some((original, flight, opened_on)) {
    <WineForm
      key={original.id}
      original={original}
      original_flight={flight}
      opened_on={opened_on}
      on.close={@editing = none}
    />
  }
}

view FlightHeader(index: Size, wines: [Wine]) {
  <header class="row">
    <h2>{words.flight_title(index, lineup.is_sweet(wines))}</h2>
    <div class="row end">
      if tasting.plan.lineup.can_serve_earlier(index) {
        <button
          class="ghost small"
          aria-label="Serve flight {index + 1} earlier"
          on.click={tasting.change_lineup(it => it.serve_earlier(index))}
        >
          <Icon name={icons.arrow_up}/>"Earlier"
        </button>
      }
      <button
        class="ghost small"
        aria-label="Add a wine to flight {index + 1}"
        on.click={add_wine(wines.last()?.style else :red, index)}
      >
        <Icon name={icons.plus}/>"Add a wine"
      </button>
    </div>
  </header>
}

view WineRow(item: Wine, on.edit) {
  <div class="wine">
    <LabeledBottle style={item.style} class="bottle"/>
    <div class="about">
      <strong class="wine-name">{item.name}</strong>
      <small class="muted wine-facts">{words.facts(item)}</small>
    </div>
    <Supply item={item}/>
    <button class="ghost icon" aria-label="Edit {item.name}" on.click={on.edit()}>
      <Icon name={icons.pencil}/>
    </button>
  </div>
}

// Whether the wine will go round, and whether it could survive a bad bottle.
view Supply(item: Wine) {
  if tasting.plan.guests.is_empty() { return }

  stock = tasting.plan.stock_of(item)
  spares = item.bottles - stock.needed_bottles().size

  match stock.pour_ml {
    none => <span class="supply badge danger">"Too little"</span>
    some(ml) if ml < stock.full_pour => <span class="supply badge warning">
      "Only {ml} ml each"
    </span>
    some(_) if spares > 0 => <span class="supply badge success">
      {spares.with_noun("spare", "spares")}
    </span>
    some(_) => <span class="supply badge">"No spare"</span>
  }
}
