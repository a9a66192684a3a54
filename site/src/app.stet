// A planner for cutting bags out of irregular hides.
import icons { Icon }
import widgets/dialog
import widgets/shortcuts
import widgets/tabs
import widgets/toasts
import widgets/tooltips
import ./state/commands
import ./state/screen { Screen }
import ./state/store
import ./views/help { Help }
import ./views/hides_screen { HidesScreen }
import ./views/keep_open { KeepOpen }
import ./views/layout_screen { LayoutScreen }
import ./views/order_screen { OrderScreen }
import ./views/records_screen { RecordsScreen }
import ./views/toolbar { Toolbar }

view Page() {
  var keys = shortcuts.Listener()

  <div
    class="app"
    on.keydown={if @keys.press(event, commands.available) is some(action) { commands.run(action) }}
  >
    <header class="top">
      <h1><Icon name={icons.scissors}/>"Hide Planner"</h1>
      <tabs.Tabs
        id="screens"
        aria-label="Screens"
        items={Screen.all}
        selected={screen.current}
        on.select={screen.go_to(value)}
      >
        view label(it) { {it.title} }
      </tabs.Tabs>
      if not store.is_loading { <Toolbar/> }
    </header>
    if store.is_unavailable {
      <p class="alert danger unsaved" role="alert">
        "The browser wouldn't open what's saved, so this may not be your latest work. Reload to try again."
      </p>
    }
    if store.is_unsaved { <Unsaved/> }
    <main>
      <tabs.Panel id="screens" class="screen">
        if store.is_loading {
          <p class="empty">"Opening the workshop…"</p>
        } else if store.is_unreadable {
          <Unreadable/>
        } else {
          <CurrentScreen/>
        }
      </tabs.Panel>
    </main>
    if commands.shows_help { <Help/> }
    <toasts.ToastList/>
    <dialog.ConfirmDialog/>
    <tooltips.Tooltips/>
  </div>
}

view CurrentScreen() {
  match screen.current {
    :order => <OrderScreen/>
    :hides => <HidesScreen/>
    :layout => <LayoutScreen/>
    :records => <RecordsScreen/>
  }
}

view Unreadable() {
  <p class="alert danger unreadable" role="alert">
    "What was saved here couldn't be read. From the Workshop menu, download a backup of it, since it may be mended. Then open an earlier backup, or start again."
  </p>
}

// It can't be dismissed, since everything else on the page looks as if all were well.
view Unsaved() {
  <p class="alert danger unsaved" role="alert">
    "Your latest changes couldn't be saved on this device, which may be full. Download a backup from the Workshop menu before you close the page."
  </p>
  <KeepOpen/>
}
