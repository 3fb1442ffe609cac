// The page's state. It's saved in the browser, and every window follows it.
import storage
import widgets/dialog
import widgets/toasts
import ./rules/evening { LabeledGlass }
import ./rules/journal { Event, Journal, Verdict }
import ./rules/lineup { Lineup }
import ./rules/rework { Rehearsal }
import ./rules/sample
import ./rules/setup { Setup }
import ./rules/wine { Wine }

const double_tap_time = 400ms

pub const overtaken = "Another window had moved on, so that wasn't recorded."

live saved = storage.slot("tasting", Journal(sample.tasting()), area: :unsent)

pub live is_unreadable = @saved.is_unreadable
pub live plan = @saved.value.setup

// It's none while the tasting is being planned.
pub live under_way = @saved.value.replay()
pub live last_event: Event? = @saved.value.events.last()

// A change is about what this window shows. If another window has moved on, "served" would count
// for a tray that nobody has poured, and a new plan would erase that window's wines. So this one
// only catches up, and returns none.
fn change_if_current<R: Owned>(change: pure fn(edit Journal) -> R) -> ignorable R? {
  shown = copy @saved.value
  answer: R? = @saved.change(it => if it == shown { some(change(edit it)) } else { none })
  if answer is none { say_overtaken() }
  answer
}

fn say_overtaken() { toasts.show(overtaken, kind: :warning) }

// Asks before something is erased. A yes doesn't count if another window has made a change since,
// which would be erased unseen.
pub fn confirm(title: Str, accept: Str, detail: Str = "") -> Bool {
  asked_about = copy @saved.value
  if not await dialog.confirm(title, detail: detail, accept: accept, is_destructive: true) {
    return false
  }

  if @saved.value == asked_about { return true }
  say_overtaken()
  false
}

pub fn say_tray_changed() {
  toasts.show(
    "The tray may have changed. Check any glasses that you've already poured for it.",
    duration: 12s,
  )
}

pub fn say_tray_missed() {
  toasts.show(
    "The tray wasn't recorded, since something changed as you pressed. Check its glasses, and press again.",
    kind: :warning,
    duration: 12s,
  )
}

pub fn change_plan(change: fn(edit Setup)) -> ignorable Bool {
  var changed = copy @plan
  change(edit changed)
  change_if_current(it => it.change_setup(changed)) is not none
}

pub fn change_lineup(change: fn(edit Lineup)) -> ignorable Bool {
  change_plan(it => change(edit it.lineup))
}

pub fn rehearse_guests(guests: [Text]) -> Verdict { @saved.value.rehearse_guests(guests) }

// These two are apart so that app.stet can hold each to its own claim. Only the dialog names the
// filled glasses, so a change that's made without it can't clear any.
pub fn change_guests_without_dialog(guests: [Text], given_up: [Wine]) {
  change_if_current(it => it.change_guests(guests, given_up: given_up))
}

pub fn change_guests_from_dialog(guests: [Text], shown: Rehearsal) {
  cleared = shown.leftovers.listed()
  change_if_current(it => it.change_guests(guests, given_up: shown.lost, cleared: cleared))
}

pub fn begin() {
  seed = Random.below(1_000_000_000)
  change_if_current(it => it.begin(seed))
}

pub fn return_to_plan() { change_if_current(it => it.return_to_setup()) }

pub fn record(event: Event) { change_if_current(it => it.record(event)) }

pub fn record_change(change: evening.Change, given_up: [Wine]) {
  change_if_current(it => it.record(:changed(change), given_up: given_up))
}

// The next step's button appears where this one was, so a double tap would skip a whole tray.
pub action advance(event: Event, seen: List<LabeledGlass> = []) {
  skip if running

  was_recorded = change_if_current(it => it.record(event, seen: seen))
  if was_recorded == false and event is :served(_) { say_tray_missed() }
  await sleep(double_tap_time)
}

// A second tap here would take back a tray that really was served, and there's no redo.
pub action undo() {
  skip if running

  upset_the_tray = change_if_current(it => it.undo())
  if upset_the_tray == true { say_tray_changed() }
  await sleep(double_tap_time)
}
