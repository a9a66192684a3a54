// Undo, the help, and the menu for the workshop as a whole.
import icons { Icon }
import uploads
import widgets/menus
import ../state/backups
import ../state/commands
import ../state/store

pub view Toolbar() {
  <div class="toolbar">
    <button
      class="ghost icon"
      aria-label="Undo"
      data-tip="Undo"
      disabled={not commands.can_undo}
      on.click={commands.run(:undo)}
    >
      <Icon name={icons.undo_2}/>
    </button>
    <button
      class="ghost icon"
      aria-label="Redo"
      data-tip="Redo"
      disabled={not store.can_redo}
      on.click={commands.run(:redo)}
    >
      <Icon name={icons.redo_2}/>
    </button>
    <button class="ghost icon" aria-label="Help" data-tip="Help" on.click={commands.run(:help)}>
      <Icon name={icons.circle_question_mark}/>
    </button>
    <menus.Popover class="ghost" aria-label="Workshop" popup_label="Workshop">
      view label() {
        <Icon name={icons.folder}/><span class="wide-only">"Workshop"</span>
      }
      <WorkshopMenu/>
    </menus.Popover>
  </div>
}

view WorkshopMenu() {
  <div class="workshop-menu">
    <p class="muted">
      "Your work is saved in this browser alone, so keep a backup of your records."
    </p>
    <button
      on.click={
        menus.close_popover()
        backups.download()
      }
    >
      "Download a backup"
    </button>
    <uploads.FileButton
      accept=".json,application/json"
      multiple={false}
      on.files={
        for file in value { backups.open(file) }
        menus.close_popover()
      }
    >
      "Open a backup"
    </uploads.FileButton>
    <button
      on.click={
        menus.close_popover()
        backups.start_empty()
      }
    >
      "Start an empty workshop"
    </button>
    <button
      on.click={
        menus.close_popover()
        backups.restore_sample()
      }
    >
      "Bring back the sample"
    </button>
  </div>
}
