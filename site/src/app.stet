// A game in which the player rides a mail relay, and changes horses without stopping.
import widgets/shortcuts { Command }
import ./controls { HoldButton }
import ./game
import ./menus
import ./stage { Stage }
import ./top_bar { TopBar }

type Shortcut = step_across | pause

const commands = [
  Command { id: Shortcut.step_across, label: "Step across", keys: "space" },
  Command { id: Shortcut.pause, label: "Pause", keys: "escape" },
]

var listener = shortcuts.Listener()

fn press_key(event: KeyEvent) {
  if game.phase != :riding { return }
  controls.press_key(event)
  shortcut = @listener.press(event, commands) else return
  if event.repeat { return }
  match shortcut {
    :step_across => game.step_across()
    :pause => game.pause()
  }
}

view Page() {
  <main
    class="game light"
    tabindex="-1"
    on.keydown={press_key(event)}
    on.keyup={controls.release_key(event)}
  >
    <div class="stage">
      <Stage/>
      if game.phase == :title { <menus.Title/> } else { <TopBar/> }
    </div>
    if game.phase == :title { <menus.Briefing/> } else { <Dashboard/> }
    if game.phase == :paused { <menus.Paused/> }
  </main>
}

view Dashboard() {
  <section class="dashboard">
    <div class="pad stride-pad">
      <HoldButton control={:lengthen}/>
      <HoldButton control={:shorten}/>
      <StepButton/>
    </div>
    <div class="pad rein-pad">
      <HoldButton control={:rein}/>
      <HoldButton control={:steer_up}/>
      <HoldButton control={:steer_down}/>
      <HoldButton control={:urge}/>
    </div>
  </section>
}

// A step is timed by the press, and not the release. A click with no count comes from a keyboard.
view StepButton() {
  <button
    class="plain control step"
    aria-label="Step across"
    on.pointerdown={if event.button == 0 { game.step_across() }}
    on.click={if event.click_count == 0 { game.step_across() }}
  >
    <b class="key">"Space"</b>
    <span>"Step across"</span>
  </button>
}
