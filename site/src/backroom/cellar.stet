// The bottles of the flights that aren't over, and how each one stands.
import icons { Icon }
import ../clock
import ../parts/code { Code }
import ../parts/drawings { BottleLevel }
import ../parts/words
import ../rules/evening { BottleId, Evening }
import ../rules/flight { Entry }
import ../rules/schedule { Timetable }
import ./changes { ChangeForm }
import ./moves { MoveForm }
import ./spoiled { SpoiledForm }

fn status(entry: Entry, id: BottleId, times: Timetable, now: Moment) -> Text {
  bottle = entry.stock.bottles[id.bottle]
  if bottle.fault is some(fault) {
    return if fault == :corked { "Corked" } else { "Spilled" }
  }

  if bottle.opened_at is none {
    cork = times.corks.first_where(it => it.id == id) else return "Sealed spare"
    return if cork.open_at <= now { "Open now" } else { "Open at {words.time(cork.open_at, now)}" }
  }

  wait = schedule.ready_at(entry, id.bottle, now) - now
  "{bottle.left_ml()} ml left" + if wait > 0s { " · ready in {words.countdown(wait)}" } else { "" }
}

type Question = report(wine: Size, bottle: Size) | another_bottle(wine: Size) | serve_next

view Dialog(night: Evening, flight: Size, question: Question, on.close) {
  match question {
    :report(wine, bottle) => {
      id = BottleId { flight, wine, bottle }
      if night.is_in_play(id) {
        <SpoiledForm night={night} id={id} on.close={on.close()}/>
      }
    }
    :another_bottle(wine) => <ChangeForm
      night={night}
      proposed={:another_bottle(flight, wine)}
      on.close={on.close()}
    />
    :serve_next => <MoveForm night={night} chosen={flight} on.close={on.close()}/>
  }
}

pub view Cellar(night: Evening, times: Timetable) {
  // Another window may move the flight while its dialog is open, so this has its place in the plan.
  var asked: (Size, Question)? = none

  fn ask(flight: Size, question: Question) { @asked = (night.planned_places[flight], question) }

  if @asked is some((planned, question)) and night.planned_places.find(planned) is some(flight) {
    <Dialog
      key={@asked}
      night={night}
      flight={flight}
      question={question}
      on.close={@asked = none}
    />
  }
  if times.slots.is_empty() { return }
  <section class="panel cellar" aria-label="Bottles">
    for slot in times.slots {
      shelf = night.flights[slot.flight]
      <div>
        <header class="row">
          <h3>{words.flight_title(slot.flight, shelf.is_sweet)}</h3>
          if night.can_serve_next(slot.flight) {
            <button
              class="ghost small"
              aria-label="Serve next: flight {slot.flight + 1}"
              on.click={ask(slot.flight, :serve_next)}
            >
              <Icon name={icons.arrow_up}/>"Serve next"
            </button>
          }
          <small class="muted end start">
            if shelf.has_begun() { "Under way" } else { {words.time(slot.starts_at, clock.now)} }
          </small>
        </header>
        if slot.flight > night.next_to_begin() and not night.can_serve_next(slot.flight) {
          <small class="muted stays-behind">"It stays behind the dry flights."</small>
        }
        for wine, entry in shelf.entries {
          <Bottles
            entry={entry}
            first={BottleId { flight: slot.flight, wine, bottle: 0 }}
            times={times}
            on.report={ask(slot.flight, :report(wine, value.bottle))}
            on.add={ask(slot.flight, :another_bottle(wine))}
          />
        }
      </div>
    }
    <small class="muted outlook">
      "{night.clean_glasses} of {night.setup.glasses} glasses clean · ends about {words.time(times.ends_at, clock.now)}"
    </small>
  </section>
}

view Bottles(entry: Entry, first: BottleId, times: Timetable, on.report: BottleId, on.add) {
  <div class="stock">
    <div class="heading">
      <Code code={entry.code} wine={first.wine} is_void={not entry.stock.is_available()}/>
      <strong>{entry.wine.name}</strong>
      match entry.stock.pour_ml {
        none => <span class="badge danger">"Withdrawn"</span>
        some(ml) => if ml < entry.stock.full_pour {
          <span class="badge warning">"{ml} ml pours"</span>
        }
      }
    </div>
    for index, bottle in entry.stock.bottles key index {
      id = BottleId { ..first, bottle: index }
      <div class="bottle">
        <BottleLevel
          class="level"
          style={entry.wine.style}
          percent={bottle.left_ml() * 100 / bottle.size_ml}
        />
        <small class="standing" class.danger={bottle.fault is not none}>
          if entry.stock.bottles.size > 1 { "No. {index + 1} · " }
          {status(entry, id, times, clock.now)}
        </small>
        if bottle.fault is none {
          <button
            class="ghost small"
            aria-label="Spoiled? {words.bottle_name(entry.stocked(), index)}"
            on.click={on.report(id)}
          >
            "Spoiled?"
          </button>
        }
      </div>
    }
    if entry.has_room() {
      <button
        class="ghost small another"
        aria-label="Another bottle of {entry.wine.name}"
        on.click={on.add()}
      >
        <Icon name={icons.plus}/>"Another bottle"
      </button>
    }
  </div>
}
