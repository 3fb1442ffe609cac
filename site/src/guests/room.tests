import test_tabs { BrowserTab, css, open_tab }
import ../backroom/pourer {
  begin, carry_until, codes_for, end_tasting, obey, obey_until, press, save, title,
}
import ../rules/evening { Step }
import ../rules/journal { Event, Journal }
import ../rules/lineup { Lineup }
import ../rules/sample
import ../rules/schedule
import ../rules/setup { RevealTime, Setup }
import ../rules/wine { Wine }

with test_tabs

test "the guests' view has no wine's name or note at any time while the flights are poured" {
  set_time_limit(180s)
  room = open_tab("/?view=guests")
  expect title(room) == "Bienvenue"
  secrets = sample.tasting().lineup.wines().flat_map(it => [it.name, it.note])
  always(
    () => not secrets.any(secret => room.has_text(css("body"), secret)),
    () => {
      (tab, _) = begin()
      obey_until(tab, "Pour tray 3")
      tab.click("Spoiled? Chablis 2022")
      press(tab, "Rework the pours")
      while title(room) != "Which was your favorite?" { obey(tab) }
    },
  )

  expect room.is_visible("Withdrawn") and room.count(css("a, button")) == 0
}

// The wines whose name or note can be read in the room, even in a tooltip or a label.
fn given_away(room: BrowserTab) -> List<Text> {
  screen = room.title() + room.screen()
  known = sample.tasting().lineup.wines().filter(wine => {
    [wine.name.cut(' ').0, wine.note].any(secret => {
      screen.contains(secret)
        or room.count(css("[title*='{secret}'], [aria-label*='{secret}']")) > 0
    })
  })

  known.map(wine => wine.name)
}

test "all evening, the guests' view shows a wine only once its bag has come off" {
  set_time_limit(180s)
  (tab, codes) = begin(reveal_time: each(RevealTime.at_the_end, :after_each_flight))
  room = open_tab("/?view=guests")
  obey_until(tab, "Pour tray 3")
  tab.click("Spoiled? Morgon 2022")
  press(tab, "Rework the pours")
  var unbagged = List<Text>()
  while title(tab) != "The results" {
    unbagged.append(
      tab.texts(css(".next")).filter_map(label => "{try label.strip_prefix("Unveil ")}")
    )
    obey(tab)
    named = given_away(room)
    expect named.all(name => unbagged.has(codes[name]))

    // A bare bottle's color is a hint too.
    expect room.count(css(".spot > .bottle")) == named.size
  }

  expect unbagged.size == 8 and given_away(room).size == 8
}

test "a name leaves the guests' view on Undo, and on going back to the plan" {
  (tab, _) = begin(reveal_time: :after_each_flight)
  room = open_tab("/?view=guests")
  obey_until(tab, "Take off the bags")
  expect given_away(room).size == 1
  tab.click("Undo the unveiling")
  expect given_away(room).is_empty()
  obey(tab)
  room.reload()
  expect given_away(room).size == 1
  end_tasting(tab)
  expect given_away(room).is_empty() and title(room) == "Bienvenue"
}

test "the guests see the glasses that they've had, and which to set aside" {
  (tab, codes) = begin()
  room = open_tab("/{tab.attribute("Guests' view", "href") else ""}")
  carried = carry_until(tab, "Pour tray 5")
  expect title(room) == "Flight 1 · dry" and room.count(css(".apology")) == 0
  whites = ["Sancerre 2023", "Chablis 2022", "Savennières 2021"].map(name => "No. {codes[name]}")
  expect room.texts(css(".mystery")) == whites.sorted()
  expect room.texts(css(".places .code"))
    == sample.tasting().guests.flat_map(guest => codes_for(guest, carried))
  tab.click("Spoiled? Sancerre 2023, bottle 1")
  press(tab, "Rework the pours")
  expect room.texts(css(".void")) == List.filled(6, "{codes["Sancerre 2023"]} (spoiled)")
  expect room.count(css(".apology")) == 1
}

test "in a later flight, the shelf has that flight's bags, and each guest their own glasses" {
  (tab, codes) = begin()
  room = open_tab("/?view=guests")
  obey_until(tab, "Pour tray 7")
  carried = carry_until(tab, "Pour tray 8")
  reds = ["Morgon 2022", "Chinon 2020", "Saint-Joseph 2021"].map(name => codes[name]).sorted()
  expect title(room) == "Flight 2 · dry" and room.texts(css(".bag text")) == reds
  expect room.texts(css(".places li > *"))
    == sample.tasting().guests.flat_map(guest => [guest] + codes_for(guest, carried))
}

// A tasting that has begun, with this many wines in each flight.
fn tasting_of(sizes: [Int], guests: Size) -> Journal {
  flights = List.filled_by(sizes.size, flight => List.filled_by(sizes[flight], wine => Wine {
    id: flight * 100 + wine,
    name: "Châteauneuf-du-Pape 2019",
    note: "Rhône, grenache, 45 €",
    style: :red,
    format: :magnum,
  }))

  names = List.filled_by(guests, guest => "Camille {guest}")
  var journal = Journal(Setup {
    lineup: Lineup(flights),
    guests: names,
    glasses: 9999,
    tray_size: 24,
    reveal_time: :after_each_flight,
  })

  journal.begin(7)
  journal
}

// Takes the tasting on to this step, and saves it where the room will see it.
fn show_at(room: BrowserTab, edit journal: Journal, step: Step) {
  now = Moment.epoch()
  while journal.replay() is some(night) and night.step() != step {
    events: List<Event> = match night.step() {
      :open => [:opened(schedule.timetable(night, now).corks[0].id, now)]
      else => [:served(now), :unveiled, :closed_flight, :ended_reveal, :bagged]
    }

    for event in events {
      if journal.record(event, seen: night.labeled_tray()) { break }
    }
  }

  save(room, journal)
}

test "all ten wines of a flight are on the projector for its reveal" {
  room = open_tab("/?view=guests")
  room.resize(1920, 1080)
  var journal = tasting_of([10], 9)
  show_at(room, edit journal, :unveil)
  captions = room.bounding_boxes(css(".caption"))
  expect captions.count(box => box.y + box.height <= 1080.0) == 10
}

fn expect_to_fit(room: BrowserTab) {
  for (width, height) in [(1024, 768), (1280, 720), (1920, 1080)] {
    room.resize(width, height)
    expect room.bounding_box(css(".room")).height == F64(height)
    expect not room.overflows_horizontally(css("html"))
  }
}

test "every scene fits a projector, from one wine to the most that a tasting can have" {
  set_time_limit(300s)
  shapes: List<List<Int>> = [
    [1],
    [3, 3, 2],
    [7],
    [12],
    [25],
    [84],
    [4, 4, 4, 4],
    [8, 2, 1, 1],
    List.filled(14, 6),
    List.filled(20, 1),
  ]
  sizes = each(shapes)
  room = open_tab("/?view=guests")
  for guests in [2, if sizes[0] <= 12 { 40 } else { 6 }] {
    var journal = tasting_of(sizes, guests)
    show_at(room, edit journal, :close)
    expect room.count(css(".places .code")) == guests * sizes[0]
    expect_to_fit(room)

    expect journal.record(:closed_flight)
    for _ in 0..sizes[0] { expect journal.record(:unveiled) }
    show_at(room, edit journal, :unveil)
    expect room.count(css(".identity")) == sizes[0]
    expect_to_fit(room)

    show_at(room, edit journal, :done)
    expect room.count(css(".identity")) == sizes.sum()
    expect_to_fit(room)
  }
}
