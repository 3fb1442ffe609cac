import test_tabs { css }
import ../rules/lineup { Lineup }
import ../rules/setup { Setup }
import ../rules/wine { Wine }
import ./pourer { begin_plan }

with test_tabs

// What the bagging prompt says of each wine, apart from its code.
fn descriptions(wines: List<Wine>) -> List<Text> {
  tab = begin_plan(Setup { lineup: Lineup([wines]), guests: ["Ana"] })
  (bags, codes) = (tab.texts(css(".bags li")), tab.texts(css(".bag-code")))
  List.filled_by(bags.size, index => bags[index].replace(codes[index], "").trim())
}

test "a dry and a sweet wine of the same name can be told apart when they're bagged" {
  dry = Wine { id: 1, name: "Vouvray 2020", style: :white }
  said = descriptions([dry, Wine { ..dry, id: 2, style: :sweet_white }])
  expect said[0].contains("Dry white") and said[1].contains("Sweet white")
}

test "wines that were entered with any difference are described differently" {
  one = Wine { id: 1, name: "Chinon", style: :red }
  other = each(
    Wine { ..one, name: "Morgon" },
    Wine { ..one, note: "Old vines" },
    Wine { ..one, style: :rose },
    Wine { ..one, bottles: 2 },
    Wine { ..one, format: :magnum },
    Wine { ..one, breathing_minutes: 60 },
  )

  said = descriptions([one, Wine { ..other, id: 2 }])
  expect said[0] != said[1]
}
