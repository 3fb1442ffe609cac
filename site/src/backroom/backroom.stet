// The pourer's screen, once the tasting has begun.
import icons { Icon }
import ../clock
import ../rules/evening { Evening }
import ../rules/journal { Event }
import ../rules/schedule
import ../tasting
import ./arrivals { Arrivals }
import ./cellar { Cellar }
import ./chart { Chart }
import ./chores { Bagging, Closing, Washing }
import ./corks { DueCorks, Opening }
import ./results { Results }
import ./reveal { Ballot, Reveal }
import ./tray { Pouring }

pub view Backroom(night: Evening) {
  live times = schedule.timetable(night, clock.now)
  live step = night.step()
  live first_open_flight: Size? = night.planned_places.get(night.closed)

  // A step's button is at its foot, so on a small screen the next step would begin out of sight.
  task show_new_step {
    restart on @step, night.trays_served, night.revealed, @first_open_flight

    Window.scroll_into_view("toolbar")
  }

  <main class="page" tabindex="-1">
    <Toolbar night={night}/>
    <div class.with-sidebar={@step != :done}>
      <div class="pile">
        match @step {
          :bag => <Bagging night={night}/>
          :open => <Opening night={night} corks={@times.corks}/>
          :wash => <Washing night={night}/>
          :pour => <Pouring night={night} hold={schedule.hold(night, clock.now)}/>
          :close => <Closing night={night}/>
          :unveil => <Reveal night={night}/>
          :done => <Results night={night}/>
        }
        <Arrivals night={night}/>
        if night.closed < night.flights.size and @step != :unveil {
          <Chart key={night.closed} night={night}/>
        }
      </div>
      <aside class="pile">
        <DueCorks night={night} corks={@times.corks}/>
        if @step == :unveil { <Ballot night={night}/> }
        <Cellar night={night} times={@times}/>
      </aside>
    </div>
  </main>
}

fn describe(event: Event, night: Evening) -> Text {
  match event {
    :bagged => "the bagging"
    :opened(_, _) => "the last cork"
    :reported(_, _) | :spoiled(_, _) => "the spoiled bottle"
    :changed(:another_bottle(_, _)) => "the added bottle"
    :changed(:arrival(_, _)) => "the arrival"
    :changed(:comeback(_, _)) => "the return"
    :changed(:departure(_)) => "the departure"
    :moved(_) => "the move"
    :washed => "the washing"
    :served(_) => "tray {night.trays_served}"
    :closed_flight => "closing flight {night.closed}"
    :voted(_, _) => "the last vote"
    :unveiled => "the unveiling"
    :ended_reveal => "moving on"
  }
}

action leave() {
  skip if running

  is_sure = await tasting.confirm(
    "End this tasting?",
    accept: "End it",
    detail: "The wines and guests in your plan are kept. The codes, the pours and the votes are erased, with any added bottles and any guests who came after tray 1.",
  )

  if is_sure { tasting.return_to_plan() }
}

view Toolbar(night: Evening) {
  <div id="toolbar" class="row toolbar">
    <button class="ghost" on.click={leave()}>
      <Icon name={icons.arrow_left}/>"Back to the plan"
    </button>
    if tasting.last_event is some(last) {
      <button class="ghost end" on.click={tasting.undo()}>
        <Icon name={icons.undo_2}/>"Undo {describe(last, night)}"
      </button>
    }
  </div>
}
