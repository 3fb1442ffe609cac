import test_tabs { BrowserTab, css, open_blank_tab, open_tab, wait }
import ../rules/helpers { crowd, night_of, the_six }
import ../rules/journal { Journal }
import ../rules/lineup { Lineup }
import ../rules/sample
import ../rules/setup { Setup, TraySize }
import ../rules/wine { Wine }
import ../parts/words
import ./pourer {
  bag_codes, begin_plan, carry_until, chores, codes_for, enter, glasses, obey, obey_until, press,
  save, saved, title, tray, two_whites,
}

with test_tabs

// Presses with a name still in the field, and returns the evening's glasses as they were on screen.
fn serve_while_typing(tab: BrowserTab, name: Str, by_touch: Bool = false) -> List<(Text, Text)> {
  obey_until(tab, "Pour tray 1")
  seen = tray(tab)
  tab.type("Guests' names", name)
  if by_touch { tab.tap("Tray 1 is served") } else { tab.click("Tray 1 is served") }
  wait(500ms)
  is_recorded = title(tab) != "Pour tray 1"
  rest = carry_until(tab, "Ask for favorites")
  if is_recorded { seen + rest } else { rest }
}

test "a name that's still in the field costs nobody a wine, by mouse or by touch" {
  set_time_limit(180s)
  by_touch = each(false, true)
  tab = open_blank_tab()
  if by_touch { tab.add_touch_screen() }
  tab.visit("/")
  enter(tab, "Jules")
  press(tab, "Begin the tasting")
  codes = bag_codes(tab).values().sorted()
  carried = serve_while_typing(tab, "Karim", by_touch: by_touch)
  for guest in sample.tasting().guests + ["Jules", "Karim"] {
    expect codes_for(guest, carried).sorted() == codes
  }

  expect carried.size == 88
}

test "a seventh name that's still in the field gets nobody a wine twice" {
  tab = begin_plan(two_whites(the_six))
  codes = bag_codes(tab).values().sorted()
  carried = serve_while_typing(tab, "Gus")
  for guest in the_six + ["Gus"] { expect codes_for(guest, carried).sorted() == codes }
  expect carried.size == 14
}

// Each glass that the screen shows, as its guest, code, amount and bottle.
fn on_screen(tab: BrowserTab) -> List<Text> {
  glasses(tab).map(it => "{it.guest} {it.code} {it.ml} {it.source}").sorted()
}

// The same for each glass that the save has as served.
fn on_record(tab: BrowserTab) -> List<Text> {
  night = night_of(saved(tab))
  night.flights.flat_map(flight => flight.seats.flat_map(seat => seat.had.map(pour => {
    entry = flight.entries[pour.wine]
    source = words.bottle_name(entry.stocked(), pour.bottle)
    "{night.guests[pour.guest]} {entry.code} {pour.ml} {source}"
  })))
}

fn at_numbered_tray(guests: Size, tray_size: TraySize, number: Int) -> BrowserTab {
  wines = List.filled_by(3, id => Wine { id, name: "Wine {id}", style: :red, bottles: 2 })
  lineup = Lineup([wines[..2], wines[2..]])
  tab = begin_plan(Setup { lineup, guests: crowd(guests), tray_size, pour_ml: 150 })
  obey_until(tab, "Pour tray {number}")
  tab
}

// A press records the glasses that were seen. It may only record none if she has cause to look
// again, and is told to.
fn expect_as_seen(tab: BrowserTab, seen: [Text], finish_press: fn()) {
  before = on_record(tab)
  finish_press()
  recorded = on_record(tab).filter(glass => not before.has(glass)).sorted()
  if recorded.is_empty() {
    if tab.count(css("dialog")) > 0 {
      press(tab, css("dialog .primary"))
    } else {
      expect on_screen(tab) != seen
    }

    expect tab.has_text(css(".toast"), "Check its glasses")
  } else {
    expect recorded == seen
  }
}

test "whatever a name in the field does to the tray, a press records no glass that wasn't seen" {
  (guests, tray_size, number) = (each(3..=11), each(2, 5), each(1, 2))
  tab = at_numbered_tray(guests, tray_size, number)
  tab.type("Guests' names", "Gus")
  expect_as_seen(tab, on_screen(tab), () => tab.click(css(".next")))
  if tab.count(css("dialog")) > 0 { press(tab, css("dialog .primary")) }
  expect tab.texts(css(".chart tbody tr > :first-child")).has("Gus")
}

type Upset = arrival | served_tray | spilled_bottle | spare_bottle

fn cause(tab: BrowserTab, upset: Upset) {
  match upset {
    :arrival => enter(tab, "Gus")
    :served_tray => obey(tab)
    :spilled_bottle => {
      tab.click("Spoiled? Wine 0, bottle 1")
      tab.click("It was good, but got spilled")
    }
    :spare_bottle => tab.click("Another bottle of Wine 2")
  }

  if tab.count(css("dialog")) > 0 { press(tab, css("dialog .primary")) }
}

test "nor does it if another window changes the tray while the button is held down" {
  (upset, by_key) = (each(Upset.all), each(false, true))
  tab = at_numbered_tray(8, 4, 1)
  seen = on_screen(tab)
  if by_key {
    tab.focus(css(".next"))
    tab.key_down("space")
  } else {
    tab.hover(css(".next"))
    tab.pointer_down()
  }

  cause(open_tab("/"), upset)
  expect_as_seen(tab, seen, () => if by_key { tab.key_up("space") } else { tab.pointer_up() })
}

test "a name in the field that would shrink the pours is asked about, on a screen of any size" {
  (by_touch, (width, height)) = (each(false, true), each((360, 640), (820, 1180), (1280, 720)))
  tab = open_blank_tab()
  if by_touch { tab.add_touch_screen() }
  tab.resize(width, height)
  tab.visit("/")
  save(tab, Journal(two_whites(crowd(15))))
  press(tab, "Begin the tasting")
  obey_until(tab, "Pour tray 1")
  tab.type("Guests' names", "Gus")
  if by_touch { tab.tap(css(".next")) } else { tab.click(css(".next")) }
  wait(1s)
  expect chores(tab).size == 5
  press(tab, "Let them in")
  expect title(tab) == "Pour tray 1" and tab.is_visible("Remove: Gus")
  expect tab.has_text(css(".toast"), "Check its glasses")
}

test "a name in the field that would cost a wine is asked about, and the tray waits for the answer" {
  by_touch = each(false, true)
  tab = open_blank_tab()
  if by_touch { tab.add_touch_screen() }
  tab.visit("/")
  press(tab, "Begin the tasting")
  tab.click("Spoiled? Sauternes 2017, bottle 1")
  press(tab, "Rework the pours")
  tab.paste("Guests' names", crowd(9).join("\n"))
  obey_until(tab, "Pour tray 1")
  tab.type("Guests' names", "Jules")
  if by_touch { tab.tap(css(".next")) } else { tab.click(css(".next")) }
  wait(1s)
  press(tab, css("dialog :is(.primary, .danger)"))
  expect title(tab) == "Pour tray 1" and tab.is_visible("Remove: Jules")
}
