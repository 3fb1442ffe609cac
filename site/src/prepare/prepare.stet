// The screen on which the merchant plans a tasting.
import widgets/toasts
import ../parts/guest_list { GuestList }
import ../rules/lineup { Lineup }
import ../rules/sample
import ../rules/setup { Setup }
import ../tasting
import ./flights { Flights }
import ./forecast { Forecast }
import ./service { Service }

action clear_plan() {
  skip if running

  if await tasting.confirm("Clear all the wines and guests?", accept: "Clear them") {
    tasting.change_plan(it => it = Setup { ..it, lineup: Lineup([]), guests: [], starts_at: none })
    guest_list.forget_repeats()
  }
}

pub view Prepare() {
  // Why the field that this press left was refused. A double click counts as one press.
  var refusal: Text? = none

  fn begin(press: PointerEvent) {
    // A key can't leave a field and press the button too.
    if press.click_count > 0 and @refusal is some(reason) {
      if press.click_count == 1 {
        toasts.show("The tasting hasn't begun. {reason}", kind: :warning, duration: 8s)
      }
    } else {
      tasting.begin()
    }
  }

  guests = tasting.plan.guests

  <main class="page">
    <header class="row">
      <hgroup>
        <h1>"Give every wine its turn at being first"</h1>
        <p>
          "Enter your bottles, guests and glasses. You'll be told when to open each bottle and what goes on each tray, even if one turns out corked."
        </p>
      </hgroup>
      if guests.is_empty() and tasting.plan.lineup.flights.is_empty() {
        <button class="end" on.click={tasting.change_plan(it => it = sample.tasting())}>
          "Use the example"
        </button>
      } else {
        <button class="end" on.click={clear_plan()}>"Clear and enter my own"</button>
      }
    </header>
    if tasting.is_unreadable {
      <p class="alert warning">"The saved tasting couldn't be read, so this is the example."</p>
    }
    <section class="panel" aria-label="Forecast">
      <div class="row">
        <Forecast/>
        <button
          class="primary large"
          disabled={not tasting.plan.problems().is_empty()}
          on.mousedown={if event.click_count < 2 { @refusal = none }}
          on.click={begin(event)}
        >
          "Begin the tasting"
        </button>
      </div>
    </section>
    <div class="with-sidebar">
      <div class="pile"><Flights/></div>
      <div class="pile">
        <section class="panel">
          <h2>{guests.size.with_noun("guest", "guests")}</h2>
          <GuestList guests={guests} on.change={tasting.change_plan(it => it.guests = value)}/>
        </section>
        <Service on.refuse={@refusal = value}/>
      </div>
    </div>
  </main>
}
