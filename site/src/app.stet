// A planner for cutting bags out of irregular hides.
import icons { Icon }
import widgets/dialog
import widgets/toasts
import widgets/tooltips
import ./views/layout_screen { LayoutScreen }

view Page() {
  <div class="app">
    <header class="top">
      <h1><Icon name={icons.scissors}/>"Hide Planner"</h1>
    </header>
    <main><LayoutScreen/></main>
    <toasts.ToastList/>
    <dialog.ConfirmDialog/>
    <tooltips.Tooltips/>
  </div>
}
