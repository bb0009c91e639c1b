// The page: a map, a timeline under it, and beside it a panel with any result at its foot.
import notices { Notices }
import widgets/shortcuts { Command }
import widgets/toasts
import widgets/tooltips
import ./changes
import ./clicks
import ./clock
import ./finale { Finale }
import ./map { IslandMap }
import ./panel { Panel }
import ./pointer
import ./session
import ./sheet
import ./suggestion
import ./timeline { Timeline }

type Shortcut = pause | rewind | suggest | undo | back_out

const commands = [
  Command { id: Shortcut.pause, label: "Pause or play", keys: "p" },
  Command { id: Shortcut.rewind, label: "Back to the siren", keys: "r" },
  Command { id: Shortcut.suggest, label: "Suggest a work", keys: "s" },
  Command { id: Shortcut.undo, label: "Undo", keys: "mod+z" },
  Command { id: Shortcut.back_out, label: "Drop a causeway, or close the sheet", keys: "escape" },
]

var listener = shortcuts.Listener()

fn run(shortcut: Shortcut) {
  match shortcut {
    :pause => clock.toggle_pause()
    :rewind => clock.rewind()
    :suggest => if session.without_a_plan > 0 { suggestion.ask() }
    :undo => changes.undo_last()
    :back_out => if not pointer.drop_press() { sheet.close() }
  }
}

view Page() {
  <main
    class="dark"
    on.keydown={if @listener.press(event, commands) is some(shortcut) { run(shortcut) }}
    on.pointerup={clicks.note(event)}
  >
    <IslandMap/>
    if clock.is_at_high_water {
      <div class="result">
        <Finale/>

        // These would otherwise lie over the foot of the window, as when a save fails.
        <Notices class="mishaps"/>
        <Notices status class="mishaps"/>
      </div>
    }
    <Timeline/>
    <Panel/>
    <tooltips.Tooltips/>
    <toasts.ToastList/>
  </main>
}
