import icons { Icon }
import site
import widgets/dialog
import widgets/toasts
import ./prepare/prepare { Prepare }

const config = site.Config { base: "./" }

view Page() {
  <header class="masthead">
    <span class="name"><Icon name={icons.wine}/>"Blind Tasting Pourer"</span>
  </header>
  <Prepare/>
  <dialog.ConfirmDialog/>
  <toasts.ToastList/>
}
