import test_tabs { css, open_tab }
import ../rules/helpers { the_three }
import ./pourer {
  bag_codes, begin, begin_plan, carry_until, codes_for, obey, obey_until, press, title, two_whites,
}

with test_tabs

test "the reveal goes from the least liked to the favorite, on both screens, and ends in the results" {
  set_time_limit(120s)
  (tab, codes) = begin()
  carried = carry_until(tab, "Ask for favorites")
  room = open_tab("/?view=guests")
  (chablis, sancerre) = (codes["Chablis 2022"], codes["Sancerre 2023"])
  votes = [("Amélie", chablis), ("Bastien", chablis), ("Hugo", sancerre)]
  tab.click("Amélie prefers {sancerre}")
  for (guest, code) in votes { tab.click("{guest} prefers {code}") }
  for _ in 0..2 { tab.click("Inès prefers {sancerre}") }
  expect tab.texts(css(".turnout")) == ["3 of 9 chosen. Voting ends at the first bag."]

  press(tab, "Unveil {codes["Savennières 2021"]}")
  expect room.texts(css(".identity")) == ["Savennières 2021"]
  expect tab.is_disabled("Inès prefers {chablis}")
  press(tab, "Unveil {sancerre}")
  press(tab, "Unveil {chablis}")
  expect tab.is_visible("“And your favorite! With 2 votes, number {chablis} was Chablis 2022.”")
  expect room.texts(css(".winner .identity")) == ["Chablis 2022"]
  expect room.texts(css(".votes")).sorted() == ["1 vote", "★ Favorite · 2 votes"]
  press(tab, "Reveal flight 2")
  expect room.count(css(".identity")) == 0

  obey_until(tab, "The results")
  expect room.count(css(".identity")) == 8 and tab.is_visible("72 glasses on 16 trays")
  expect tab.texts(css(".named strong"))[..3]
    == ["Chablis 2022", "Sancerre 2023", "Savennières 2021"]
  expect tab.texts(css("td:nth-child(3)"))[..3] == ["2", "1", "0"]
  expect tab.texts(css("td:nth-child(4)"))[..2] == ["Amélie, Bastien", "Hugo"]
  expect tab.texts(css(".named .badge")) == ["★ Favorite"]
  firsts = votes.count(vote => codes_for(vote.0, carried)[0] == vote.1)
  expect tab.is_visible("{firsts} of 3 votes went to the wine that the guest had tasted first.")
}

test "a flight can be revealed before the next is opened" {
  tab = open_tab("/")
  tab.type("Reveal the wines", "After each flight")
  tab.click("Begin the tasting")
  obey_until(tab, "Every glass is out")
  for _ in 0..4 { obey(tab) }
  press(tab, "On to flight 2")
  expect title(tab) == "Open the bottles"
}

test "if everyone prefers their first glass, the wines tie" {
  set_time_limit(120s)
  (tab, codes) = begin()
  carried = carry_until(tab, "Ask for favorites")

  // Nine votes tie all three wines, and eight tie two of them.
  voters = each(8, 9)
  for (guest, code) in carried[..voters] { tab.click("{guest} prefers {code}") }
  if voters == 8 { obey(tab) }
  obey(tab)
  name = tab.texts(css(".identity"))[0]
  expect tab.is_visible("“Tied for favorite with 3 votes, number {codes[name]} was {name}.”")
  obey_until(tab, "The results")
  expect tab.is_visible(
    "{voters} of {voters} votes went to the wine that the guest had tasted first."
  )
  expect tab.count(css(".named .badge")) == if voters == 8 { 2 } else { 3 }
}

test "a withdrawn wine is announced as that, and one that nobody voted for isn't a favorite" {
  tab = begin_plan(two_whites(the_three))
  codes = bag_codes(tab)
  obey_until(tab, "Pour tray 2")
  tab.click("Spoiled? Chablis")
  press(tab, "Rework the pours")
  obey_until(tab, "Take off the bags")
  expect tab.texts(css(".script"))
    == ["“We had to withdraw it, but number {codes["Chablis"]} was Chablis.”"]
  obey(tab)
  expect tab.texts(css(".script")) == ["“With 0 votes, number {codes["Muscadet"]} was Muscadet.”"]
}
