import test_tabs { BrowserTab, css }
import ../rules/lineup { Lineup }
import ../rules/setup { Setup }
import ../rules/wine { Wine }
import ./pourer {
  bag_codes, begin_plan, carry_until, codes_for, obey, obey_until, press, two_whites,
}

with test_tabs

const the_three: List<Text> = ["Ana", "Bo", "Cy"]

fn verdict(tab: BrowserTab) -> List<Text> { tab.texts(css(".prompt > p")) }

fn votes(tab: BrowserTab) -> List<Text> { tab.texts(css("td:nth-child(3)")) }

test "the count of first glasses leaves out the flights of one wine, and the table doesn't" {
  plan = two_whites(the_three)
  reds = List.filled_by(3, id => Wine { id: 10 + id, name: "Red {id}", style: :red })
  tab = begin_plan(Setup {
    ..plan,
    lineup: Lineup([plan.lineup.flights[0], [reds[0]], [reds[1]], [reds[2]]]),
  })

  carried = carry_until(tab, "Ask for favorites")
  for glass in 1..=4 {
    obey_until(tab, "Ask for favorites")
    for guest in the_three {
      tab.click("{guest} prefers {codes_for(guest, carried)[glass]}")
    }

    obey(tab)
  }

  obey_until(tab, "The results")
  expect verdict(tab) == [
    "0 of 3 votes went to the wine that the guest had tasted first.",
    "Flights with only one wine on the ballot aren't counted, which leaves out 9 votes.",
  ]
  expect votes(tab) == ["2", "1", "3", "3", "3"]
}

test "if the only flight lost one of its two wines, there's no figure, though there were votes" {
  tab = begin_plan(two_whites(the_three))
  code = bag_codes(tab)["Muscadet"]
  obey_until(tab, "Pour tray 2")
  tab.click("Spoiled? Chablis")
  press(tab, "Rework the pours")
  obey_until(tab, "Ask for favorites")
  for guest in the_three { tab.click("{guest} prefers {code}") }
  obey_until(tab, "The results")
  expect verdict(tab) == [
    "Flights with only one wine on the ballot aren't counted, so there's no figure for first glasses.",
  ]
  expect votes(tab) == ["3", "0"]
}
