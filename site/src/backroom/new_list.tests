// A change of guests before tray 1, which is a new list for the plan.
import random
import test_tabs { BrowserTab, css, open_tab, wait }
import ../rules/helpers { crowd, the_six }
import ../rules/lineup { Lineup }
import ../rules/setup { Setup }
import ../rules/wine { Wine }
import ./pourer {
  Poured, add_bottle, bag_codes, begin, begin_plan, carry_until, chores, codes_for, end_tasting,
  enter, fetch_advice, glasses, is_overtaken, is_warned, obey, obey_until, on_the_tray,
  pouring_back, press, saved_text, seated, title, tray, two_whites, warnings,
}

with test_tabs

test "a latecomer gets tags and glasses, and the plan's list closes with the first tray" {
  (tab, codes) = begin()
  enter(tab, "Jules")
  tab.click("Tags for the glasses")
  tags = tab.texts(css(".tags li"))
  expect tags.size == 80 and codes.all((_, code) => tags.has("{code} Jules"))
  tab.click("Close")
  expect tab.is_visible("Who's here?")
  expect codes_for("Jules", carry_until(tab, "Every glass is out")).size == 3
  expect tab.is_visible("Who's here?") and tab.count(css(".chip")) == 0
}

test "more guests than the wine can serve are turned down, with the reason" {
  (tab, _) = begin()
  tab.paste("Guests' names", crowd(17).join("\n"))
  expect tab.is_visible("There isn't enough Jurançon 2020 to give every guest 20 ml.")
  expect tab.count(css(".chip")) == 9
}

test "before the first tray, an added bottle lets in more guests, and Undo keeps the tasting going" {
  (tab, _) = begin()
  add_bottle(tab, "Jurançon 2020")
  tab.paste("Guests' names", crowd(18).join("\n"))
  tab.reload()
  expect tab.count(css(".chip")) == 27 and not tab.is_visible("Withdrawn")
  press(tab, "Undo the added bottle")
  expect tab.count(css(".chip")) == 27 and tab.is_visible("Withdrawn")
  for name in ["Hugo", "Farid"] { tab.click("Remove: {name}") }
  expect tab.count(css(".chip")) == 25 and not tab.is_visible("Withdrawn")
}

// With one half bottle of Sauternes gone, the other has 20 ml for 18 guests. Jules is the 19th.
fn add_one_too_many() -> BrowserTab {
  (tab, _) = begin()
  tab.click("Spoiled? Sauternes 2017, bottle 1")
  press(tab, "Rework the pours")
  tab.paste("Guests' names", crowd(9).join("\n"))
  enter(tab, "Jules")
  tab
}

test "a latecomer costs everyone a wine only if the pourer agrees" {
  tab = add_one_too_many()
  expect not tab.is_visible("Withdrawn")
  expect tab.is_visible("Withdraw Sauternes 2017?")
  expect tab.screen().contains("You can cancel, and first fetch another bottle of Sauternes 2017.")
  agrees = each(false, true)
  tab.click(if agrees { "Withdraw" } else { "Cancel" })
  expect tab.count(css(".chip")) == if agrees { 19 } else { 18 }
  expect tab.is_visible("Withdrawn") == agrees
}

test "a yes doesn't undo what another window did to the list while the question was open" {
  tab = add_one_too_many()
  open_tab("/").click("Remove: Hugo")
  tab.click("Withdraw")
  expect tab.count(css(".chip")) == 17
  expect is_overtaken(tab)
}

fn at_tray_1(guests: [Text]) -> BrowserTab {
  tab = begin_plan(two_whites(guests))
  obey_until(tab, "Pour tray 1")
  tab
}

test "a no-show at tray 1 lists her glass, and just those others that are no longer next" {
  tab = at_tray_1(the_six)
  (filled, before) = (glasses(tab), saved_text(tab))
  tab.click("Remove: Flo")
  expect chores(tab) == pouring_back(filled.filter(it => it.guest == "Flo"))
  expect tab.is_visible("If you've already filled these for tray 1")
  press(tab, "Cancel")
  expect glasses(tab) == filled and tab.is_visible("Remove: Flo") and not is_warned(tab)
  expect saved_text(tab) == before

  // Everyone moves up a row of the table without Ana, but only Ed and Flo do without Di.
  (absent, listed) = each(("Ana", 6), ("Di", 3))
  tab.click("Remove: {absent}")
  said = chores(tab)
  press(tab, "Remove them")
  expect said == pouring_back(filled.filter(it => not glasses(tab).has(it))) and said.size == listed
  expect is_warned(tab) and tab.is_visible("Undo the last cork")
  end_tasting(tab)
  expect tab.is_visible("5 guests")
}

test "a latecomer who shrinks the pours at tray 1 has every filled glass poured back" {
  tab = at_tray_1(crowd(15))
  filled = glasses(tab)
  expect filled.map(it => it.ml) == [50, 50, 50, 50, 50]
  enter(tab, "Gus")
  expect warnings(tab) == [filled[0], filled[4]].map(it => {
    "Pours of {it.source} ({it.code}) will be 45 ml, in place of 50 ml."
  })

  expect chores(tab) == pouring_back(filled)
  press(tab, "Let them in")
  expect glasses(tab).map(it => it.ml) == [45, 45, 45, 45, 45, 45]
}

test "nothing is asked if no glass would be listed" {
  tab = open_tab("/")
  press(tab, "Begin the tasting")
  tab.click("Remove: Amélie")
  expect tab.count(css("dialog")) == 0 and tab.count(css(".chip")) == 8
  enter(tab, "Amélie")
  obey_until(tab, "Pour tray 1")
  filled = glasses(tab)
  enter(tab, "Jules")
  expect tab.count(css("dialog")) == 0 and tab.count(css(".chip")) == 10
  expect glasses(tab) == filled and not is_warned(tab)

  // A corrected name is the same guest's.
  tab.click("Bastien")
  enter(tab, "Bastien R.")
  expect tab.count(css("dialog")) == 0 and on_the_tray(tab)[0] == "Bastien R."
}

test "a glass that a latecomer moved on to tray 2 is still listed, even after a reload" {
  tab = at_tray_1(the_six)
  filled = glasses(tab)
  enter(tab, "Gus")
  expect tab.count(css("dialog")) == 0 and on_the_tray(tab) == the_six[..4]
  tab.reload()
  tab.click("Remove: Flo")
  expect chores(tab) == pouring_back(filled.filter(it => it.guest == "Flo"))
}

// An earlier release wrote this, once Gus had been added to the six at tray 1.
const saved_with_gus = `{"setup":{"lineup":[[{"id":1,"name":"Muscadet","note":"","style":"white","bottles":1,"format":"standard","breathing_minutes":0},{"id":2,"name":"Chablis","note":"","style":"white","bottles":1,"format":"standard","breathing_minutes":0}]],"guests":["Ana","Bo","Cy","Di","Ed","Flo","Gus"],"glasses":24,"tray_size":6,"pour_ml":50,"round_minutes":5,"reveal_time":"at_the_end"},"seed":736563870,"events":["bagged",{"opened":[{"flight":0,"wine":0,"bottle":0},"2027-03-01T09:00:01.000252Z"]},{"opened":[{"flight":0,"wine":1,"bottle":0},"2027-03-01T09:00:01.500252Z"]}],"filled":{"after":3,"glasses":[{"guest":0,"wine":0,"bottle":0,"ml":50},{"guest":1,"wine":1,"bottle":0,"ml":50},{"guest":2,"wine":0,"bottle":0,"ml":50},{"guest":3,"wine":1,"bottle":0,"ml":50},{"guest":4,"wine":0,"bottle":0,"ml":50},{"guest":5,"wine":1,"bottle":0,"ml":50}]}}`

test "a tasting that was saved with filled glasses carries on with them" {
  tab = open_tab("/")
  tab.store(:unsent, "tasting", saved_with_gus)
  tab.reload()
  wait(2s)
  expect title(tab) == "Pour tray 1"
  expect tray(tab) == [("Ana", "569"), ("Bo", "856"), ("Cy", "569"), ("Di", "856")]
  tab.click("Remove: Flo")
  expect chores(tab) == ["Pour Flo's glass of 856 back into Chablis."]
  press(tab, "Cancel")
  obey(tab)
  expect title(tab) == "Pour tray 2"
  expect tray(tab) == [("Ed", "569"), ("Flo", "856"), ("Gus", "569")]
}

test "the only guest can't be removed at tray 1, and her glass stays" {
  tab = at_tray_1(["Ana"])
  filled = glasses(tab)
  tab.click("Remove: Ana")
  expect tab.is_visible("Add at least one guest.") and tab.count(css("dialog")) == 0
  expect filled.size == 1 and glasses(tab) == filled and not is_warned(tab)
}

test "the dialog for a filled tray also names a wine that would be withdrawn, and asks only once" {
  halves =
    List.filled_by(2, id => Wine { id, name: "Wine {id}", style: :red, bottles: 2, format: :half })
  tab = begin_plan(Setup { lineup: Lineup([halves]), guests: crowd(18) })
  code = bag_codes(tab)["Wine 0"]
  tab.click("Spoiled? Wine 0, bottle 1")
  press(tab, "Rework the pours")
  obey_until(tab, "Pour tray 1")
  enter(tab, "Gus")
  expect warnings(tab)
    .has("Wine 0 ({code}) will be withdrawn, since there isn't enough to go round.")
  expect chores(tab).count(line => line.contains(code)) == 3
  expect fetch_advice(tab).contains("Wine 0")
  press(tab, "Let them in")
  expect tab.count(css("dialog")) == 0
    and tab.is_visible("Withdrawn")
    and tab.is_visible("Remove: Gus")
}

test "a name that's still in the field isn't lost to a press that removes a guest" {
  tab = at_tray_1(crowd(15))
  tab.type("Guests' names", "Gus")
  tab.click("Remove: Guest 15")
  wait(1s)
  press(tab, "Let them in")
  expect tab.count(css(".chip")) == 16 and tab.is_visible("Remove: Gus")
}

test "a no-show's dialog closes if another window changes the list, or serves the tray" {
  tab = at_tray_1(the_six)
  other = open_tab("/")
  tab.click("Remove: Flo")
  if each(true, false) { enter(other, "Gus") } else { obey(other) }
  expect tab.count(css("dialog")) == 0
  expect is_overtaken(tab)
}

// The pourer fills each glass that's shown, unless its guest has one waiting, which has to be it.
fn fill(tab: BrowserTab, edit filled: List<Poured>) {
  for glass in glasses(tab) {
    if filled.first_where(it => it.guest == glass.guest) is some(waiting) {
      expect waiting == glass
    } else {
      filled.push(glass)
    }
  }
}

// She does as any dialog says, and it lists no glass that she hasn't filled or could have kept.
fn agree(tab: BrowserTab, edit filled: List<Poured>) {
  if tab.count(css("dialog")) == 0 { return }
  said = chores(tab)
  listed = filled.filter(it => {
    said.has(pouring_back([it])[0]) or said.has("Empty {it.guest}'s glass of {it.code}.")
  })

  expect listed.size == said.size
  press(tab, css("dialog :is(.primary, .danger)"))
  expect not glasses(tab).any(glass => listed.has(glass))
  filled.retain(glass => not listed.has(glass))
}

test "whatever changes before tray 1, a pourer who does as she's told serves the right glasses" {
  set_time_limit(120s)
  var dice = random.new(each(0..20)), filled = List<Poured>()
  wines =
    List.filled_by(5, id => Wine { id, name: "Wine {id}", style: :red, bottles: 2, format: :half })
  tab = begin_plan(Setup {
    lineup: Lineup([wines[..3], wines[3..]]),
    guests: crowd(5 + dice.below(4)),
    tray_size: 3 + dice.below(5),
    pour_ml: [50, 60, 100][dice.below(3)],
  })

  obey_until(tab, "Pour tray 1")
  for turn in 0..7 {
    fill(tab, edit filled)
    names = seated(tab)
    spoiled = "Spoiled? Wine {dice.below(3)}, bottle 1"
    match dice.below(11) {
      0..=3 => enter(tab, "Latecomer {turn}")
      4..=6 if names.size > 1 => tab.click("Remove: {names[dice.below(names.size)]}")
      7 if tab.is_visible(spoiled) => tab.click(spoiled)
      8 => tab.click("Another bottle of Wine {dice.below(3)}")
      9 => tab.click("Serve next: flight 2")
      else => tab.reload()
    }

    agree(tab, edit filled)
    if title(tab) == "Open the bottles" and dice.below(2) == 0 { obey_until(tab, "Pour tray 1") }
  }

  // Each filled glass is its guest's first, so none is left once the second round is shown.
  while not tab.has_text(css(".prompt .eyebrow"), "round 2") {
    fill(tab, edit filled)
    filled.retain(glass => not glasses(tab).has(glass))
    obey(tab)
  }

  expect filled.is_empty()
}

test "an Undo that changes a filled glass warns of it, and any other doesn't" {
  tab = at_tray_1(crowd(15))
  for _ in 0..2 { add_bottle(tab, "Chablis") }

  enter(tab, "Gus")
  press(tab, "Let them in")
  obey_until(tab, "Pour tray 1")
  wait(1m)
  for step in ["the last cork", "the added bottle"] { press(tab, "Undo {step}") }
  expect not is_warned(tab)
  press(tab, "Undo the added bottle")
  expect glasses(tab).all(it => it.ml == 45) and is_warned(tab)
}
