import test_tabs { css, open_tab }
import ../backroom/pourer { begin, carry_until, codes_for, obey_until, press, title }
import ../rules/sample

with test_tabs

test "the guests' view has no wine's name or note at any time while the flights are poured" {
  room = open_tab("/?view=guests")
  expect title(room) == "Bienvenue"
  secrets = sample.tasting().lineup.wines().flat_map(it => [it.name, it.note])
  always(
    () => not secrets.any(secret => room.has_text(css("body"), secret)),
    () => {
      (tab, _) = begin()
      obey_until(tab, "Pour tray 3")
      tab.click("Spoiled? Chablis 2022")
      press(tab, "Rework the pours")
      while title(room) != "Which was your favorite?" { pourer.obey(tab) }
    },
  )

  expect room.is_visible("Withdrawn") and room.count(css("a, button")) == 0
}

test "the guests see the glasses that they've had, and which to set aside" {
  (tab, codes) = begin()
  room = open_tab("/{tab.attribute("Guests' view", "href") else ""}")
  carried = carry_until(tab, "Pour tray 5")
  expect title(room) == "Flight 1 · dry" and room.count(css(".apology")) == 0
  expect room.texts(css(".places .code"))
    == sample.tasting().guests.flat_map(guest => codes_for(guest, carried))
  tab.click("Spoiled? Sancerre 2023, bottle 1")
  press(tab, "Rework the pours")
  expect room.texts(css(".void")) == List.filled(6, "{codes["Sancerre 2023"]} (spoiled)")
  expect room.count(css(".apology")) == 1
}
