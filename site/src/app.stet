import icons { Icon }
import router
import site
import widgets/dialog
import widgets/toasts
import ./backroom/backroom { Backroom }
import ./backroom/changes
import ./backroom/new_list
import ./guests/room { Room }
import ./prepare/prepare { Prepare }
import ./rules/board
import ./rules/journal
import ./tasting

// A tasting's codes and pours are never erased without asking.
claim before tasting.return_to_plan() { dialog.confirm returned true }
claim never uses journal.Journal.return_to_setup except [tasting.return_to_plan]

// Nor is a wine given up for a latecomer.
claim before tasting.change_guests_without_dialog(_, given_up) {
  given_up.is_empty() or dialog.confirm returned true
}

// Otherwise only the dialog that names the wine can give it up, or clear a glass that's filled.
claim never uses tasting.record_change except [changes.ChangeForm]
claim never uses tasting.change_guests_from_dialog except [new_list.NewListForm]

// Every question is asked with the check that no other window acts while it's open.
claim never uses dialog.confirm except [tasting.confirm]

// Nothing is saved without the check that this window has seen the latest save.
claim never uses Storage.set except [tasting.change_if_current]

const config = site.Config { base: "./" }

view Page() {
  if router.query("view") == "guests" {
    <Room shown={tasting.under_way.map(night => board.for_guests(night))}/>
  } else {
    <Merchant/>
  }
}

view Merchant() {
  <header class="masthead">
    <span class="name"><Icon name={icons.wine}/>"Blind Tasting Pourer"</span>
    <a class="button ghost" href="?view=guests" target="_blank">
      <Icon name={icons.monitor} class="wide-only"/>"Guests' view"
    </a>
  </header>
  if tasting.under_way is some(night) { <Backroom night={night}/> } else { <Prepare/> }
  <dialog.ConfirmDialog/>
  <toasts.ToastList/>
}
