// A wizard that splits one wide spreadsheet into linked database tables.
import icons { Icon }
import widgets/dialog
import widgets/toasts
import ./state
import ./views/paste_step { PasteStep }

view Page() {
  <div class="app">
    <header class="bar">
      <span class="brand"><Icon name={icons.table_2}/>"One Sheet Into Tables"</span>
    </header>
    if state.has_save_failed {
      <p class="alert warning" role="alert">
        "This browser can't save your work, perhaps because the sheet is large. You can carry on, but a reload will lose it."
      </p>
    }
    <PasteStep/>
    <dialog.ConfirmDialog/>
    <toasts.ToastList/>
  </div>
}
