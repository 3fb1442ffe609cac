// What a dialog says before the pours are reworked, whether for a report, a change or a move.
import locale
import ../parts/words
import ../rules/evening { Evening }
import ../rules/flight { Entry }
import ../rules/rework { Leftovers, Rehearsal }

// The glasses are grouped so that each bottle is picked up only once.
fn tray_chores(leftovers: Leftovers, entries: [Entry], guests: [Text]) -> List<Text> {
  var lines = leftovers.to_empty.map(
    pour => "Empty {guests[pour.guest]}'s glass of {entries[pour.wine].code}."
  )
  for pour in leftovers.to_pour_back.sorted_by(it => (it.wine, it.bottle)) {
    entry = entries[pour.wine]
    source = words.bottle_name(entry.stocked(), pour.bottle)
    lines.push("Pour {guests[pour.guest]}'s glass of {entry.code} back into {source}.")
  }

  lines
}

pub fn fetch_advice(names: [Text]) -> Text {
  "You can cancel, and first fetch another bottle of {locale.list(names)}."
}

pub view Preview(before: Evening, rehearsal: Rehearsal, lines: [Text]) {
  live short = rework.shifts(before, rehearsal.after).filter(shift => shift.wants_a_bottle())

  <ul class="consequences">
    for index, line in lines key index { <li>{line}</li> }
  </ul>
  <TrayChores before={before} rehearsal={rehearsal}/>
  if not @short.is_empty() {
    <p class="fetch-first">{fetch_advice(@short.map(shift => shift.before.wine.name))}</p>
  }
}

pub view TrayChores(before: Evening, rehearsal: Rehearsal) {
  (after, leftovers) = (rehearsal.after, rehearsal.leftovers)
  listed = leftovers.listed()

  if listed.is_empty() { return }

  flight = after.planned_places.find(leftovers.flight else return) else return
  tray = before.next_tray()

  <section class="filled">
    <h3>
      "If you've already filled these"
      if listed.all(pour => tray.has(pour)) { " for tray {before.trays_served + 1}" }
    </h3>
    <ul>
      for line in tray_chores(leftovers, after.flights[flight].entries, before.guests) {
        <li>{line}</li>
      }
    </ul>
  </section>
}
