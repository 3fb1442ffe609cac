// The dialog in which the pourer agrees to a report, a change or a move.
import widgets/dialog
import widgets/toasts
import ../rules/rework { Leftovers }
import ../tasting

// The focus starts on the title, since a comma can open this while she's still typing, and her next
// keys mustn't press a button. `label` is for a screen reader, if it isn't the title.
pub view ReworkDialog(
  title: Str,
  accept: Str,
  leftovers: Leftovers,
  label: Str? = none,
  focuses_title: Bool = true,
  children: view(),
  on.agree,
  on.close,
) {
  fn agree() {
    if not leftovers.listed().is_empty() { tasting.say_tray_changed() }
    on.agree()
    on.close()
  }

  <dialog.Dialog aria-label={label else title} on.close={on.close()}>
    if focuses_title { <h2 tabindex="-1" autofocus>{title}</h2> } else { <h2>{title}</h2> }
    <form on.submit={agree()}>
      children()
      <footer>
        <button type="button" class="end" on.click={on.close()}>"Cancel"</button>
        <button class="primary">{accept}</button>
      </footer>
    </form>
  </dialog.Dialog>
}

// This is drawn in the dialog's place if what it's about can't be done, as may happen while it's
// open.
pub view Refusal(reason: Str, on.close) {
  task refuse {
    toasts.show(reason, kind: :warning)
    on.close()
  }
}
