// The button that serves a tray. A press leaves the guests' field, which enters any name that's in
// it, and another window may act too. So the tray may have changed by the time that the press ends,
// and then it mustn't be recorded.
import ../clock
import ../rules/evening { Evening, LabeledGlass }
import ../tasting
import ./new_list

pub view ServeButton(night: Evening, is_early: Bool) {
  // The tray as it was when the press began. It's none between presses.
  var seen: List<LabeledGlass>? = none

  fn begin_press() { @seen = night.labeled_tray() }

  fn give_up_press() { @seen = none }

  // If the name calls for another cork, the button goes before it's clicked. That stops this task
  // in the middle of the press.
  task tell_of_lost_press {
    run while @seen is not none

    on_exit(() => if @seen is not none { tasting.say_tray_missed() })
    await until @seen is none
  }

  action finish_press() {
    skip if running

    // Enter, or a screen reader, clicks with no press before it.
    glasses = @seen.take() else night.labeled_tray()

    // The name may have raised a question about the plan's list, which tray 1 would close. The
    // warning comes after the answer, since on a phone it would cover the buttons.
    if new_list.is_asking {
      await until not new_list.is_asking
      return tasting.say_tray_missed()
    }

    tasting.advance(:served(clock.stamp()), seen: glasses)
  }

  number = night.trays_served + 1

  <button
    class="large next"
    class.primary={not is_early}
    on.pointerdown={begin_press()}
    on.keydown.space={if not event.repeat { begin_press() }}
    on.pointercancel={give_up_press()}
    on.mouseleave={give_up_press()}
    on.click={finish_press()}
  >
    if is_early { "Serve tray {number} early" } else { "Tray {number} is served" }
  </button>
}
