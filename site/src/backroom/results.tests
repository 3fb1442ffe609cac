import random
import test_tabs { BrowserTab, css, open_tab }
import ../rules/bottle { Fault }
import ../rules/evening { BottleId }
import ../rules/helpers { night_of, the_three }
import ../rules/journal { Event, Journal }
import ../rules/lineup { Lineup }
import ../rules/schedule
import ../rules/seat { Pour }
import ../rules/setup { Setup }
import ../rules/wine { Wine }
import ./pourer {
  bag_codes, begin_plan, carry_until, codes_for, obey, obey_until, press, save, two_whites,
}

with test_tabs

fn verdict(tab: BrowserTab) -> List<Text> { tab.texts(css(".prompt > p")) }

fn votes(tab: BrowserTab) -> List<Text> { tab.texts(css("td:nth-child(3)")) }

test "the count of first glasses leaves out the flights of one wine, and the table doesn't" {
  plan = two_whites(the_three)
  reds = List.filled_by(3, id => Wine { id: 10 + id, name: "Red {id}", style: :red })
  tab = begin_plan(Setup {
    ..plan,
    lineup: Lineup([plan.lineup.flights[0], [reds[0]], [reds[1]], [reds[2]]]),
  })

  carried = carry_until(tab, "Ask for favorites")
  for glass in 1..=4 {
    obey_until(tab, "Ask for favorites")
    for guest in the_three {
      tab.click("{guest} prefers {codes_for(guest, carried)[glass]}")
    }

    obey(tab)
  }

  obey_until(tab, "The results")
  expect verdict(tab) == [
    "0 of 3 votes went to the wine that the guest had tasted first.",
    "Flights with only one wine on the ballot aren't counted, which leaves out 9 votes.",
  ]
  expect votes(tab) == ["2", "1", "3", "3", "3"]
}

test "if the only flight lost one of its two wines, there's no figure, though there were votes" {
  tab = begin_plan(two_whites(the_three))
  code = bag_codes(tab)["Muscadet"]
  obey_until(tab, "Pour tray 2")
  tab.click("Spoiled? Chablis")
  press(tab, "Rework the pours")
  obey_until(tab, "Ask for favorites")
  for guest in the_three { tab.click("{guest} prefers {code}") }
  obey_until(tab, "The results")
  expect verdict(tab) == [
    "Flights with only one wine on the ballot aren't counted, so there's no figure for first glasses.",
  ]
  expect votes(tab) == ["3", "0"]
}

// Pours the flight that's in hand, with a report now and then. Returns its glasses in their order.
fn pour_flight(edit journal: Journal, edit dice: random.Rng) -> List<Pour> {
  var carried = List<Pour>()
  loop {
    night = night_of(journal)
    entries = night.flights[night.closed].entries
    id = BottleId { flight: night.closed, wine: dice.below(entries.size), bottle: 0 }
    event: Event = match night.step() {
      _ if dice.below(5) == 0 => :reported(id, Fault.all[dice.below(2)])
      :open => :opened(schedule.timetable(night, Moment.epoch()).corks[0].id, Moment.epoch())
      :pour => :served(Moment.epoch())
      else => :closed_flight
    }

    if event is :served(_) { carried.append(night.next_tray()) }
    expect journal.record(event, seen: night.labeled_tray())
    if event == :closed_flight { return carried }
  }
}

test "however the flights end up, just the guests who had a choice count, each by their first glass" {
  var dice = random.new(each(0..24)), flights = List<List<Wine>>()
  for flight in 0..1 + dice.below(3) {
    ids = List.filled_by(1 + dice.below(3), wine => flight * 3 + wine)
    flights.push(ids.map(id => Wine { id, name: "{id}", style: :red, bottles: 1 + dice.below(2) }))
  }

  var journal = Journal(Setup { lineup: Lineup(flights), guests: the_three, glasses: 99 })
  journal.begin(7)
  expect journal.record(:bagged)
  carried = flights.map(_ => pour_flight(edit journal, edit dice))

  // For each vote, whether it was for the guest's first glass, or none if there was no other.
  var cast = List<Bool?>()
  for index, flight in copy night_of(journal).flights {
    ballot = flight.available()
    good = carried[index].filter(
      it => ballot.has(it.wine) and not flight.entries[it.wine].is_corked(it.bottle)
    )
    for guest in 0..3 {
      had = good.filter(it => it.guest == guest).map(it => it.wine)
      if had.is_empty() or dice.below(3) == 0 { continue }
      choice = dice.below(had.size)
      expect journal.record(:voted(guest, had[choice]))
      cast.push(if had.size > 1 { choice == 0 } else { none })
    }

    while journal.record(:unveiled) {}
    expect journal.record(:ended_reveal)
  }

  tab = open_tab("/")
  save(tab, journal)
  (said, counted) = (verdict(tab).join(" "), cast.count(vote => vote is not none))
  expect said.contains("went to") == (counted > 0)
  expect counted == 0 or said.starts_with("{cast.count(vote => vote == true)} of {counted} vote")
  expect said.contains("aren't counted") == (counted < cast.size)
  expect said.contains("No votes were taken") == cast.is_empty()
  expect votes(tab).sum(text => text.to_int() else 99) == cast.size
}
