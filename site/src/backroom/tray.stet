// The tray to pour next.
import icons { Icon }
import page
import ../clock
import ../parts/code { Code }
import ../parts/drawings { WineGlass }
import ../parts/words
import ../rules/evening { Evening, LabeledGlass }
import ../rules/flight { Flight }
import ../rules/schedule { Hold, Reason }
import ../rules/seat { Pour }
import ../tasting
import ./prompt { Prompt }

table advice(reason: Reason) -> Str {
  :breathing     => "Let the wine breathe."
  :too_early     => "It isn't time to start yet."
  :still_tasting => "The guests are still tasting."
}

pub view Pouring(night: Evening, hold: Hold?) {
  // The tray as it was when the press began. A press leaves the guests' field, which enters any
  // name that's in it, so the tray may have changed by the time that the press ends.
  var seen: List<LabeledGlass>? = none
  live pours = night.next_tray()

  // If that name calls for another cork, the button goes before it's clicked.
  task tell_of_lost_press {
    run while @seen is not none

    on_exit(() => if @seen is not none { tasting.say_tray_missed() })
    await until false
  }

  action serve() {
    skip if running

    glasses = @seen.take() else night.labeled_tray()

    // That name may have raised a question about the plan's list, which tray 1 would close. The
    // warning comes after the answer, since on a phone it would cover the buttons.
    if night.is_list_open() and page.exists("dialog") {
      await Window.wait_for_match("dialog")
      return tasting.say_tray_missed()
    }

    tasting.advance(:served(clock.stamp()), seen: glasses)
  }

  current = night.flights[night.closed]
  number = night.trays_served + 1
  title = words.flight_title(night.closed, current.is_sweet)
  round = if current.is_catching_up() {
    "catching up"
  } else {
    "round {current.round() + 1} of {current.rounds()}"
  }

  <Prompt eyebrow="{title} · {round}" title="Pour tray {number}">
    <p class="timing" class.waiting={hold is not none}>
      if hold is some(wait) {
        <Icon name={icons.hourglass}/>
        <span>
          "{advice(wait.reason)} Pour in "
          <strong>{words.countdown(wait.until - clock.now)}</strong>
        </span>
      } else {
        <Icon name={icons.check}/>"Ready to pour"
      }
    </p>
    <Tray key={number} current={current} guests={night.guests} pours={@pours}/>
    <ByBottle current={current} guests={night.guests} pours={@pours}/>
    <button
      class="large next"
      class.primary={hold is none}
      on.pointerdown={@seen = night.labeled_tray()}
      on.keydown.space={if not event.repeat { @seen = night.labeled_tray() }}
      on.pointercancel={@seen = none}
      on.mouseleave={@seen = none}
      on.click={serve()}
    >
      if hold is none { "Tray {number} is served" } else { "Serve tray {number} early" }
    </button>
  </Prompt>
}

view Tray(current: Flight, guests: [Text], pours: [Pour]) {
  <ol class="tray" aria-label="The tray">
    for pour in pours key pour.guest {
      entry = current.entries[pour.wine]
      <li>
        <WineGlass style={entry.wine.style} class="glass"/>
        <Code code={entry.code} wine={pour.wine}/>
        <span class="guest">{guests[pour.guest]}</span>
      </li>
    }
  </ol>
}

// The same glasses again, grouped so that each bottle is picked up only once.
view ByBottle(current: Flight, guests: [Text], pours: [Pour]) {
  <ul class="by-bottle">
    for wine, entry in current.entries {
      for bottle in 0..entry.stock.bottles.size {
        share = pours.filter(pour => pour.wine == wine and pour.bottle == bottle)
        first = share.first() else continue
        <li>
          <Code code={entry.code} wine={wine}/>
          <strong class="amount">"{share.size} × {first.ml} ml"</strong>
          <span class="drinkers">{share.map(pour => guests[pour.guest]).join(", ")}</span>
          <small class="muted source">{words.bottle_name(entry.stocked(), bottle)}</small>
        </li>
      }
    }
  </ul>
}
