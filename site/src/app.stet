import icons { Icon }
import site
import widgets/dialog
import widgets/toasts
import ./backroom/backroom { Backroom }
import ./prepare/prepare { Prepare }
import ./tasting

// A tasting's codes and pours are never erased without asking.
claim before tasting.return_to_plan() { dialog.confirm returned true }

const config = site.Config { base: "./" }

view Page() {
  <header class="masthead">
    <span class="name"><Icon name={icons.wine}/>"Blind Tasting Pourer"</span>
  </header>
  if tasting.under_way is some(night) { <Backroom night={night}/> } else { <Prepare/> }
  <dialog.ConfirmDialog/>
  <toasts.ToastList/>
}
