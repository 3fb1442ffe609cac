// The screen on which the merchant plans a tasting.
import ../parts/guest_list { GuestList }
import ../rules/lineup { Lineup }
import ../rules/sample
import ../rules/setup { Setup }
import ../tasting
import ./begin_button { BeginButton }
import ./flights { Flights }
import ./forecast { Forecast }
import ./refusal { Refusal }
import ./service { Service }

action clear_plan() {
  skip if running

  if await tasting.confirm("Clear all the wines and guests?", accept: "Clear them") {
    tasting.change_plan(it => it = Setup { ..it, lineup: Lineup([]), guests: [], starts_at: none })
    guest_list.forget_repeats()
  }
}

pub view Prepare() {
  var refusal: Refusal? = none

  guests = tasting.plan.guests

  <main class="page">
    <header class="row">
      <hgroup>
        <h1>"Give every wine its turn at being first"</h1>
        <p>
          "Enter your bottles, guests and glasses. You'll be told when to open each bottle and what goes on each tray, even if one turns out corked."
        </p>
      </hgroup>
      if guests.is_empty() and tasting.plan.lineup.flights.is_empty() {
        <button class="end" on.click={tasting.change_plan(it => it = sample.tasting())}>
          "Use the example"
        </button>
      } else {
        <button class="end" on.click={clear_plan()}>"Clear and enter my own"</button>
      }
    </header>
    if tasting.is_unreadable {
      <p class="alert warning">"The saved tasting couldn't be read, so this is the example."</p>
    }
    <section class="panel" aria-label="Forecast">
      <div class="row">
        <Forecast/>
        <BeginButton refusal={edit @refusal}/>
      </div>
    </section>
    <div class="with-sidebar">
      <div class="pile"><Flights/></div>
      <div class="pile">
        <section class="panel">
          <h2>{guests.size.with_noun("guest", "guests")}</h2>
          <GuestList guests={guests} on.change={tasting.change_plan(it => it.guests = value)}/>
        </section>
        <Service refusal={edit @refusal}/>
      </div>
    </div>
  </main>
}
