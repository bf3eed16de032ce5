// A wizard that splits one wide spreadsheet into linked database tables.
import icons { Icon }
import widgets/dialog
import widgets/shortcuts { Command }
import widgets/tabs
import widgets/toasts
import widgets/tooltips
import ./rules/project { Step }
import ./state
import ./views/columns_step { ColumnsStep }
import ./views/exceptions_step { ExceptionsStep }
import ./views/paste_step { PasteStep }
import ./views/sql_step { SqlStep }
import ./views/tables_step { TablesStep }

type Shortcut = undo | redo

const commands: List<Command<Shortcut>> = [
  Command { id: :undo, label: "Undo", keys: "mod+z" },
  Command { id: :redo, label: "Redo", keys: "mod+shift+z" },
]

// On a phone the whole page scrolls, and a step would otherwise open partway down.
task start_at_top {
  restart on state.step

  Window.scroll_into_view("bar")
}

view Page() {
  var listener = shortcuts.Listener()

  <div
    class="app"
    on.keydown={match @listener.press(event, commands) else return {
      :undo => state.undo_last()
      :redo => state.redo_last()
    }}
  >
    <Bar/>
    if state.has_save_failed {
      <p class="alert warning" role="alert">
        "This browser can't save your work, perhaps because the sheet is large. You can carry on, but a reload will lose it."
      </p>
    }
    <tabs.Panel id="steps">
      match state.step {
        :paste => <PasteStep/>
        :columns => <ColumnsStep/>
        :tables => <TablesStep/>
        :exceptions => <ExceptionsStep/>
        :sql => <SqlStep/>
      }
    </tabs.Panel>
    <dialog.ConfirmDialog/>
    <toasts.ToastList/>
    <tooltips.Tooltips/>
  </div>
}

view Bar() {
  live closed = Step.all.filter(step => step != :paste and not state.has_sheet)

  <header id="bar" class="bar">
    <span class="brand"><Icon name={icons.table_2}/>"One Sheet Into Tables"</span>
    <tabs.Tabs
      id="steps"
      aria-label="Steps"
      items={Step.all}
      selected={state.step}
      disabled={@closed.map(step => Int(step))}
      on.select={state.go_to(value)}
    >
      view label(step) {
        {step.label}
        if step == :exceptions and not state.unsettled.is_empty() {
          <span class="badge danger">{state.unsettled.size.with_commas()}</span>
        }
      }
    </tabs.Tabs>
    <div class="history">
      <button
        class="ghost icon"
        aria-label="Undo"
        data-tip="Undo"
        disabled={not state.can_undo}
        on.click={state.undo_last()}
      >
        <Icon name={icons.undo_2}/>
      </button>
      <button
        class="ghost icon"
        aria-label="Redo"
        data-tip="Redo"
        disabled={not state.can_redo}
        on.click={state.redo_last()}
      >
        <Icon name={icons.redo_2}/>
      </button>
    </div>
  </header>
}
