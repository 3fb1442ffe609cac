// What the merchant takes away: how each wine did, and who would like to buy it.
import fields
import icons { Icon }
import extra/data_table
import ../parts/code { Code }
import ../rules/evening { Evening }
import ../rules/setup { max_wines }
import ./prompt { Prompt }

pub data Standing {
  flight: Int,
  wine: Size,
  code: Int,
  name: Text,
  votes: Int,
  fans: Text,
  is_winner: Bool,
  is_withdrawn: Bool,
}

pub Standing is fields.Fields

fn standing(night: Evening, index: Size, wine: Size) -> Standing {
  (entry, poll) = (night.flights[index].entries[wine], night.unveilings[index])
  var fans = List<Text>()
  for guest, favorite in poll.favorites {
    if favorite == wine { fans.push(night.guests[guest]) }
  }

  Standing {
    flight: index + 1,
    wine,
    code: entry.code,
    name: entry.wine.name,
    votes: fans.size,
    fans: fans.join(", "),
    is_winner: poll.is_winner(wine),
    is_withdrawn: not entry.stock.is_available(),
  }
}

fn standings(night: Evening) -> List<Standing> {
  var rows = List<Standing>()
  for index, flight in night.flights {
    for wine in 0..flight.entries.size { rows.push(standing(night, index, wine)) }
  }

  rows.sorted_by(row => (row.flight, -row.votes))
}

fn first_glass_verdict(night: Evening) -> List<Text> {
  cast = night.unveilings.sum(poll => poll.votes_cast())
  if cast == 0 { return ["No votes were taken."] }

  // With one wine on the ballot, every vote is for the first glass.
  var counted = 0, firsts = 0
  for index, flight in night.flights {
    if flight.available().size < 2 { continue }
    counted += night.unveilings[index].votes_cast()
    firsts += night.unveilings[index].first_glass_votes(flight)
  }

  rule = "Flights with only one wine on the ballot aren't counted"
  if counted == 0 { return ["{rule}, so there's no figure for first glasses."] }
  figure = "{firsts} of {counted.with_noun("vote", "votes")} went to the wine that the guest had tasted first."
  if counted == cast { return [figure] }
  [figure, "{rule}, which leaves out {(cast - counted).with_noun("vote", "votes")}."]
}

pub view Results(night: Evening) {
  var query = data_table.Query { page_size: max_wines }
  live columns = [
    data_table.column("name", "Wine", cell_class: "wrap"),
    data_table.column("flight", "Flight"),
    data_table.column("votes", "Votes"),
    data_table.column("fans", "Chosen by", sortable: false, cell_class: "wrap"),
  ]
  live table = data_table.table(
    standings(night),
    row => "{row.code}",
    @columns,
    @query,
    on.query: @query = value,
  )

  poured = night.flights.sum(flight => flight.seats.sum(seat => seat.had.size))

  <Prompt
    eyebrow="{poured.with_noun("glass", "glasses")} on {night.trays_served.with_noun("tray", "trays")}"
    title="The results"
  >
    for line in first_glass_verdict(night) { <p>{line}</p> }
    <data_table.Table table={@table} label="Results">
      view cell(row, field) {
        if field == "name" { <Named row={row}/> } else { {@table.cell_text(row, field)} }
      }
    </data_table.Table>
    <button class="primary large print" on.click={Window.print()}>
      <Icon name={icons.printer}/>"Print the results"
    </button>
  </Prompt>
}

view Named(row: Standing) {
  <span class="named">
    <Code code={row.code} wine={row.wine}/>
    <strong>{row.name}</strong>
    if row.is_winner { <span class="badge warning">"★ Favorite"</span> }
    if row.is_withdrawn { <span class="badge danger">"Withdrawn"</span> }
  </span>
}
