// What the merchant takes away: how each wine did, and who would like to buy it.
import fields
import icons { Icon }
import extra/data_table
import ../parts/code { Code }
import ../rules/evening { Evening }
import ../rules/setup { max_wines }
import ./prompt { Prompt }

pub data Standing {
  flight: Int,
  wine: Size,
  code: Int,
  name: Text,
  votes: Int,
  fans: Text,
  is_winner: Bool,
  is_withdrawn: Bool,
}

pub Standing is fields.Fields

fn standing(night: Evening, index: Size, wine: Size) -> Standing {
  (entry, poll) = (night.flights[index].entries[wine], night.unveilings[index])
  var fans = List<Text>()
  for guest, favorite in poll.favorites {
    if favorite == wine { fans.push(night.guests[guest]) }
  }

  Standing {
    flight: index + 1,
    wine,
    code: entry.code,
    name: entry.wine.name,
    votes: fans.size,
    fans: fans.join(", "),
    is_winner: poll.is_winner(wine),
    is_withdrawn: not entry.stock.is_available(),
  }
}

fn standings(night: Evening) -> List<Standing> {
  var rows = List<Standing>()
  for index, flight in night.flights {
    for wine in 0..flight.entries.size { rows.push(standing(night, index, wine)) }
  }

  rows.sorted_by(row => (row.flight, -row.votes))
}

fn first_glass_verdict(night: Evening) -> Text {
  cast = night.unveilings.sum(poll => poll.votes_cast())
  if cast == 0 { return "No votes were taken." }
  var firsts = 0
  for index, poll in night.unveilings { firsts += poll.first_glass_votes(night.flights[index]) }
  "{firsts} of {cast.with_noun("vote", "votes")} went to the wine that the guest had tasted first."
}

pub view Results(night: Evening) {
  var query = data_table.Query { page_size: max_wines }
  live columns = [
    data_table.column("name", "Wine", cell_class: "wrap"),
    data_table.column("flight", "Flight"),
    data_table.column("votes", "Votes"),
    data_table.column("fans", "Chosen by", sortable: false, cell_class: "wrap"),
  ]
  live table = data_table.table(
    standings(night),
    row => "{row.code}",
    @columns,
    @query,
    on.query: @query = value,
  )

  poured = night.flights.sum(flight => flight.seats.sum(seat => seat.had.size))

  <Prompt
    eyebrow="{poured.with_noun("glass", "glasses")} on {night.trays_served.with_noun("tray", "trays")}"
    title="The results"
  >
    <p>{first_glass_verdict(night)}</p>
    <data_table.Table table={@table} label="Results">
      view cell(row, field) {
        if field == "name" { <Named row={row}/> } else { {@table.cell_text(row, field)} }
      }
    </data_table.Table>
    <button class="primary large print" on.click={Window.print()}>
      <Icon name={icons.printer}/>"Print the results"
    </button>
  </Prompt>
}

view Named(row: Standing) {
  <span class="named">
    <Code code={row.code} wine={row.wine}/>
    <strong>{row.name}</strong>
    if row.is_winner { <span class="badge warning">"★ Favorite"</span> }
    if row.is_withdrawn { <span class="badge danger">"Withdrawn"</span> }
  </span>
}
