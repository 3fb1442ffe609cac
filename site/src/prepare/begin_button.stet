// The button that begins the tasting. A press on it leaves any field under Service, and if that
// field's entry is refused, the tasting would begin with another value than was typed.
import widgets/toasts
import ../tasting
import ./refusal { Refusal }

pub view BeginButton(edit refusal: Refusal?) {
  // This comes before the field is left. A double click counts as one press.
  fn begin_press(press: PointerEvent) {
    if press.click_count < 2 and edit @refusal is some(earlier) { earlier.is_fresh = false }
  }

  fn finish_press(press: PointerEvent) {
    // A key makes no clicks, and it can't leave a field and press the button too.
    is_by_key = press.click_count == 0
    if @refusal is some(latest) and latest.is_fresh and not is_by_key {
      if press.click_count > 1 { return }
      toasts.show("The tasting hasn't begun. {latest.cause.advice()}", kind: :warning, duration: 8s)
    } else {
      tasting.begin()
    }
  }

  <button
    class="primary large"
    disabled={not tasting.plan.problems().is_empty()}
    on.mousedown={begin_press(event)}
    on.click={finish_press(event)}
  >
    "Begin the tasting"
  </button>
}
