import widgets/dialog
import widgets/shortcuts { Command }
import widgets/toasts
import widgets/tooltips
import ./ui/calendar { Calendar }
import ./ui/help { Help }
import ./ui/masthead { Masthead }
import ./ui/night_panel { NightPanel }
import ./ui/partners { PartnersPanel }
import ./ui/prices { PricesPanel }
import ./ui/reports { Reports }
import ./ui/state

type Shortcut = undo | redo

const commands: List<Command<Shortcut>> = [
  Command { id: :undo, label: "Undo", keys: "mod+z" },
  Command { id: :redo, label: "Redo", keys: "mod+shift+z" },
]

var listener = shortcuts.Listener()

fn run_shortcut(event: KeyEvent) {
  shortcut = @listener.press(event, commands) else return
  match shortcut {
    :undo => state.undo()
    :redo => state.redo()
  }
}

view Page() {
  <div class="page dark" on.keydown={run_shortcut(event)}>
    <Masthead/>
    if state.is_unreadable {
      <p class="alert warning" role="alert">
        "The plan that this browser kept can't be read, so this is the example. "
        "You can save that plan as a file from the ⋯ menu."
      </p>
    }
    <main>
      <div class="inputs">
        <PricesPanel/>
        <PartnersPanel/>
      </div>
      <div class="results">
        <Calendar/>
        <NightPanel/>
        <Reports/>
      </div>
      <Help/>
    </main>
    <dialog.ConfirmDialog/>
    <toasts.ToastList/>
    <tooltips.Tooltips/>
  </div>
}
