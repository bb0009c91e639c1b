// The page: a map, a timeline under it, and beside it a panel with any result at its foot.
import notices { Notices }
import widgets/shortcuts { Command }
import widgets/toasts
import widgets/tooltips
import ./changes
import ./clicks
import ./clock
import ./escape
import ./finale { Finale }
import ./map { IslandMap }
import ./panel { Panel }
import ./session
import ./suggestion
import ./timeline { Timeline }

type Shortcut = pause | rewind | suggest | undo

const commands = [
  Command { id: Shortcut.pause, label: "Pause or play", keys: "p" },
  Command { id: Shortcut.rewind, label: "Back to the siren", keys: "r" },
  Command { id: Shortcut.suggest, label: "Suggest a work", keys: "s" },
  Command { id: Shortcut.undo, label: "Undo", keys: "mod+z" },
]

var listener = shortcuts.Listener()

fn press(event: KeyEvent) {
  if @listener.press(event, commands) is some(shortcut) {
    run(shortcut)
  } else {
    escape.press(event)
  }
}

fn run(shortcut: Shortcut) {
  match shortcut {
    :pause => clock.toggle_pause()
    :rewind => clock.rewind()
    :suggest => if session.without_a_plan > 0 { suggestion.ask() }
    :undo => changes.undo_last()
  }
}

view Page() {
  <main class="dark" on.keydown={press(event)}>
    <IslandMap/>
    <clicks.Controls>
      if clock.is_at_high_water {
        <div class="result">
          <Finale/>

          // These would otherwise lie over the foot of the window, as when a save fails.
          <Notices class="mishaps"/>
          <Notices status class="mishaps"/>
        </div>
      }
      <Timeline/>
      <Panel/>
      <tooltips.Tooltips/>
      <toasts.ToastList/>
    </clicks.Controls>
  </main>
}
