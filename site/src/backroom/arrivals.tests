import test_tabs { BrowserTab, css, open_tab }
import ../rules/lineup { Lineup }
import ../rules/sample
import ../rules/setup { Setup }
import ../rules/wine { Wine }
import ./pourer {
  begin, begin_plan, carry_until, chores, codes_for, is_warned, obey, obey_until, press, title,
  tray, warnings,
}

with test_tabs

test "a latecomer gets tags and glasses, and the plan's list closes with the first tray" {
  (tab, codes) = begin()
  tab.type("Guests' names", "Jules")
  tab.press("enter")
  tab.click("Tags for the glasses")
  tags = tab.texts(css(".tags li"))
  expect tags.size == 80 and codes.all((_, code) => tags.has("{code} Jules"))
  tab.click("Close")
  expect tab.is_visible("Who's here?")
  expect codes_for("Jules", carry_until(tab, "Every glass is out")).size == 3
  expect tab.is_visible("Who's here?") and tab.count(css(".chip")) == 0
}

test "more guests than the wine can serve are turned down, with the reason" {
  (tab, _) = begin()
  tab.paste("Guests' names", List.filled_by(17, n => "Guest {n}\n").join(""))
  expect tab.is_visible("There isn't enough Jurançon 2020 to give every guest 20 ml.")
  expect tab.count(css(".chip")) == 9
}

test "before the first tray, an added bottle lets in more guests, and Undo keeps the tasting going" {
  (tab, _) = begin()
  tab.click("Another bottle of Jurançon 2020")
  press(tab, "Add the bottle")
  tab.paste("Guests' names", List.filled_by(18, n => "Guest {n}\n").join(""))
  tab.reload()
  expect tab.count(css(".chip")) == 27 and not tab.is_visible("Withdrawn")
  press(tab, "Undo the added bottle")
  expect tab.count(css(".chip")) == 27 and tab.is_visible("Withdrawn")
  for name in ["Hugo", "Farid"] { tab.click("Remove: {name}") }
  expect tab.count(css(".chip")) == 25 and not tab.is_visible("Withdrawn")
}

// With one half bottle of Sauternes gone, the other has 20 ml for 18 guests. Jules is the 19th.
fn add_one_too_many() -> BrowserTab {
  (tab, _) = begin()
  tab.click("Spoiled? Sauternes 2017, bottle 1")
  press(tab, "Rework the pours")
  tab.paste("Guests' names", List.filled_by(9, n => "Guest {n}\n").join(""))
  tab.type("Guests' names", "Jules")
  tab.press("enter")
  tab
}

test "a latecomer costs everyone a wine only if the pourer agrees" {
  tab = add_one_too_many()
  expect not tab.is_visible("Withdrawn")
  expect tab.is_visible("Withdraw Sauternes 2017?")
  expect tab.screen().contains("You can cancel, and first fetch another bottle of Sauternes 2017.")
  agrees = each(false, true)
  tab.click(if agrees { "Withdraw" } else { "Cancel" })
  expect tab.count(css(".chip")) == if agrees { 19 } else { 18 }
  expect tab.is_visible("Withdrawn") == agrees
}

test "a yes doesn't undo what another window did to the list while the question was open" {
  tab = add_one_too_many()
  open_tab("/").click("Remove: Hugo")
  tab.click("Withdraw")
  expect tab.count(css(".chip")) == 17
  expect tab.is_visible("Another window had moved on, so that wasn't recorded.")
}

// Returns what the dialog said to do with the filled glasses.
fn mark_gone(tab: BrowserTab, guest: Str) -> List<Text> {
  tab.click("Gone? {guest}")
  said = chores(tab)
  press(tab, "Mark as gone")
  said
}

fn on_the_tray(tab: BrowserTab) -> List<Text> { tray(tab).map(glass => glass.0) }

// Goes on to the results, and returns who was on each flight's ballot.
fn ballots(tab: BrowserTab) -> List<List<Text>> {
  var found = List<List<Text>>()
  while title(tab) != "The results" {
    if title(tab) == "Ask for favorites" { found.push(tab.texts(css(".voter > span"))) }
    obey(tab)
  }

  found
}

test "when guests leave, only their own glasses go back, and the rest is balanced without them" {
  set_time_limit(120s)
  (tab, codes) = begin()
  obey_until(tab, "Pour tray 5")
  filled = tray(tab)
  expect mark_gone(tab, "Gaëlle").is_empty() and not is_warned(tab)
  expect tray(tab) == filled[..4]
  for guest in ["Élodie", "Amélie"] {
    said = mark_gone(tab, guest)
    expect said.size == 1
    expect said[0].starts_with("Pour {guest}'s glass of {codes_for(guest, filled)[0]} back into ")
  }

  stayed: List<Text> = ["Bastien", "Camille", "Didier", "Farid", "Hugo", "Inès"]
  expect on_the_tray(tab) == stayed and tab.count(css(".chart .served")) == 18
  obey_until(tab, "Pour tray 6")
  expect tab.texts(css(".chart tbody tr > :first-child")) == stayed
  carried = carry_until(tab, "Every glass is out")
  for wine in ["Morgon 2022", "Chinon 2020", "Saint-Joseph 2021"] {
    for place in 0..3 {
      expect stayed.count(guest => codes_for(guest, carried)[place] == codes[wine]) == 2
    }
  }

  expect ballots(tab) == [stayed, stayed, stayed] and tab.is_visible("54 glasses on 10 trays")
}

test "a guest who's gone has no tags, no place in the guests' view and no fresh glass" {
  (tab, codes) = begin(reveal_time: :after_each_flight)
  room = open_tab("/?view=guests")
  obey_until(tab, "Every glass is out")
  _ = mark_gone(tab, "Hugo")
  others = sample.tasting().guests.filter(guest => guest != "Hugo")
  expect room.texts(css(".places .guest")) == others and room.count(css(".places .code")) == 24
  tab.click("Tags for the glasses")
  expect tab.texts(css(".tags small")) == List.filled(5, others).flat_map(names => names)
  tab.click("Close")
  tab.click("Spoiled? Sancerre 2023, bottle 1")
  expect not warnings(tab)[0].contains("Hugo")
  expect warnings(tab)[1]
    == "Hugo left this flight, so won't get a fresh glass, and can't vote in it."
  press(tab, "Rework the pours")
  expect carry_until(tab, "Ask for favorites")
    == others.map(guest => (guest, codes["Sancerre 2023"]))
  expect tab.texts(css(".voter > span")) == others
  expect tab.texts(css(".turnout"))[0].starts_with("0 of 8 chosen.")
}

test "the last guest can't leave, and a departure is one step for Undo, even after a reload" {
  wines = List.filled_by(2, id => Wine { id, name: "Wine {id}", style: :red })
  tab = begin_plan(Setup { lineup: Lineup([wines]), guests: ["Ana", "Bo"] })
  obey_until(tab, "Pour tray 2")
  _ = mark_gone(tab, "Ana")
  tab.reload()
  expect on_the_tray(tab) == ["Bo"] and tab.is_disabled("Gone? Bo")
  press(tab, "Undo the departure")
  expect on_the_tray(tab) == ["Ana", "Bo"]
  obey_until(tab, "Ask for favorites")
  expect not tab.is_visible("Who's here?")
}

test "a withdrawn wine returns to the vote if those who lack it leave" {
  (tab, codes) = begin()
  code = codes["Chablis 2022"]
  obey_until(tab, "Pour tray 6")
  lacking = pourer.holders(tab, code)
  tab.click("Spoiled? Chablis 2022")
  tab.click("It was good, but got spilled")
  press(tab, "Rework the pours")
  for guest in lacking[1..] { _ = mark_gone(tab, guest) }
  tab.click("Gone? {lacking[0]}")
  expect warnings(tab) == ["Chablis 2022 ({code}) returns to the vote."]
  press(tab, "Mark as gone")
  expect not tab.is_visible("Withdrawn")
}
