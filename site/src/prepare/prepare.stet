// The screen on which the merchant plans a tasting.
import ./flights { Flights }

pub view Prepare() {
  <main class="page">
    <header class="row">
      <hgroup>
        <h1>"Give every wine its turn at being first"</h1>
        <p>
          "Enter your bottles, guests and glasses. You'll be told when to open each bottle and what goes on each tray, even if one turns out corked."
        </p>
      </hgroup>
    </header>
    <div class="with-sidebar">
      <div class="pile"><Flights/></div>
    </div>
  </main>
}
