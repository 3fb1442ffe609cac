// The tray to pour next.
import icons { Icon }
import ../clock
import ../parts/code { Code }
import ../parts/drawings { WineGlass }
import ../parts/words
import ../rules/evening { Evening }
import ../rules/flight { Flight }
import ../rules/schedule { Hold, Reason }
import ../rules/seat { Pour }
import ./prompt { Prompt }
import ./serve_button { ServeButton }

table advice(reason: Reason) -> Str {
  :breathing     => "Let the wine breathe."
  :too_early     => "It isn't time to start yet."
  :still_tasting => "The guests are still tasting."
}

pub view Pouring(night: Evening, hold: Hold?) {
  live pours = night.next_tray()

  current = night.flights[night.closed]
  number = night.trays_served + 1
  title = words.flight_title(night.closed, current.is_sweet)
  round = if current.is_catching_up() {
    "catching up"
  } else {
    "round {current.round() + 1} of {current.rounds()}"
  }

  <Prompt eyebrow="{title} · {round}" title="Pour tray {number}">
    <p class="timing" class.waiting={hold is not none}>
      if hold is some(wait) {
        <Icon name={icons.hourglass}/>
        <span>
          "{advice(wait.reason)} Pour in "
          <strong>{words.countdown(wait.until - clock.now)}</strong>
        </span>
      } else {
        <Icon name={icons.check}/>"Ready to pour"
      }
    </p>
    <Tray key={number} current={current} guests={night.guests} pours={@pours}/>
    <ByBottle current={current} guests={night.guests} pours={@pours}/>
    <ServeButton night={night} is_early={hold is not none}/>
  </Prompt>
}

view Tray(current: Flight, guests: [Text], pours: [Pour]) {
  <ol class="tray" aria-label="The tray">
    for pour in pours key pour.guest {
      entry = current.entries[pour.wine]
      <li>
        <WineGlass style={entry.wine.style} class="glass"/>
        <Code code={entry.code} wine={pour.wine}/>
        <span class="guest">{guests[pour.guest]}</span>
      </li>
    }
  </ol>
}

// The same glasses again, grouped so that each bottle is picked up only once.
view ByBottle(current: Flight, guests: [Text], pours: [Pour]) {
  <ul class="by-bottle">
    for wine, entry in current.entries {
      for bottle in 0..entry.stock.bottles.size {
        share = pours.filter(pour => pour.wine == wine and pour.bottle == bottle)
        first = share.first() else continue
        <li>
          <Code code={entry.code} wine={wine}/>
          <strong class="amount">"{share.size} × {first.ml} ml"</strong>
          <span class="drinkers">{share.map(pour => guests[pour.guest]).join(", ")}</span>
          <small class="muted source">{words.bottle_name(entry.stocked(), bottle)}</small>
        </li>
      }
    }
  </ul>
}
