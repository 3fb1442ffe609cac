// Every guest's order in a flight, and how evenly the first glass is shared.
import fields
import icons { Icon }
import extra/data_table
import widgets/tabs
import ../parts/code { Code }
import ../rules/evening { Evening }
import ../rules/flight { Flight }
import ../rules/seat { Seat }

pub data GuestRow { guest: Size, name: Text }
pub GuestRow is fields.Fields

pub view Chart(night: Evening) {
  var chosen: Size = min(night.closed, night.flights.size - 1)

  all: List<Size> = List.filled_by(night.flights.size, index => index)

  <section class="panel chart">
    <h2>"Serving orders"</h2>
    <tabs.Tabs
      id="orders"
      aria-label="Flights"
      items={all}
      selected={@chosen}
      on.select={@chosen = value}
    >
      view label(index) { "Flight {index + 1}" }
    </tabs.Tabs>
    <tabs.Panel id="orders" class="pile">
      if night.flights.get(@chosen) is some(shown) {
        <FirstGlasses shown={shown}/>
        <Orders shown={shown} guests={night.guests}/>
      }
    </tabs.Panel>
  </section>
}

view FirstGlasses(shown: Flight) {
  if shown.available().is_empty() { return }

  tally = shown.tally()

  <p class="row">
    <span class="muted">"Served first"</span>
    for wine in shown.available() {
      <span class="first">
        <Code code={shown.entries[wine].code} wine={wine}/>" to {tally[wine][0]}"
      </span>
    }
  </p>
}

view Orders(shown: Flight, guests: [Text]) {
  live seated = List.filled_by(shown.seats.size, guest => GuestRow { guest, name: guests[guest] })
  live rows =
    @seated.filter(row => shown.company[row.guest] or not shown.seats[row.guest].had.is_empty())
  live rounds = List.filled_by(shown.rounds(), round => {
    data_table.column("{round}", "Round {round + 1}", has_data: false)
  })

  live columns = [data_table.column("name", "Guest", sortable: false)] + @rounds
  live one_page = data_table.Query { page_size: guests.size }
  live table = data_table.table(@rows, row => "{row.guest}", @columns, @one_page)

  <data_table.Table table={@table} label="Serving orders" cards={false} class="pin-first">
    view cell(row, field) {
      if field.to_int() is some(round) and shown.seats.get(row.guest) is some(place) {
        <Serving shown={shown} place={place} round={round}/>
      } else {
        {row.name}
      }
    }
  </data_table.Table>
}

view Serving(shown: Flight, place: Seat, round: Int) {
  <span class="serving">
    if place.had.get(round) is some(pour) {
      entry = shown.entries[pour.wine]
      <Code code={entry.code} wine={pour.wine} is_void={entry.is_corked(pour.bottle)}/>
      <span class="served" role="img" aria-label="served">
        <Icon name={icons.check} class="tick"/>
      </span>
    } else if place.to_come.get(round - place.had.size) is some(wine) {
      <Code code={shown.entries[wine].code} wine={wine}/>
    }
  </span>
}
