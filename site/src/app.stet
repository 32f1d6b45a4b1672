// A game in which the player rides a mail relay, and changes horses without stopping.
import widgets/shortcuts { Command }
import widgets/toasts { ToastList }
import ./controls
import ./dashboard { Dashboard }
import ./game
import ./hints
import ./menus
import ./slip { Slip }
import ./sound
import ./stage { Stage }
import ./top_bar { TopBar }

type Shortcut = step_across | pause | sound

const commands = [
  Command { id: Shortcut.step_across, label: "Step across", keys: "space" },
  Command { id: Shortcut.pause, label: "Pause", keys: "escape" },
  Command { id: Shortcut.sound, label: "Sound", keys: "m" },
]

var listener = shortcuts.Listener()

fn press_key(event: KeyEvent) {
  if game.phase != :riding { return }
  controls.press_key(event)
  shortcut = @listener.press(controls.plain(event), commands) else return
  if event.repeat { return }
  match shortcut {
    :step_across => game.step_across()
    :pause => game.pause()
    :sound => sound.toggle()
  }
}

view Page() {
  <main
    class="game light"
    tabindex="-1"
    on.keydown={press_key(event)}
    on.keyup={controls.release_key(event)}
  >
    <div class="stage">
      <Stage/>
      if game.phase == :title { <menus.Title/> } else { <TopBar/> }
      if game.phase == :riding {
        <p class="hint" class.ready={game.ride.is_ready()}>{hints.next_move(game.ride)}</p>
      }
    </div>
    if game.phase == :title { <menus.Briefing/> } else { <Dashboard/> }
    if game.phase == :paused { <menus.Paused/> }
    if game.phase == :delivered { <Slip ride={game.ride}/> }
    <ToastList/>
  </main>
}
