// What the keys do. A key that's pressed in a dialog never leaves it, so each dialog calls `press`,
// as the page does.
import widgets/shortcuts { Command }
import ./controls
import ./game
import ./sound

pub type Shortcut = step_across | pause | sound

pub const commands = [
  Command { id: Shortcut.step_across, label: "Step across", keys: "space" },
  Command { id: Shortcut.pause, label: "Pause", keys: "escape" },
  Command { id: Shortcut.sound, label: "Sound", keys: "m" },
]

var listener = shortcuts.Listener()

pub fn press(event: KeyEvent) {
  is_riding = game.phase == :riding
  controls.press_key(event, is_riding)

  // At other times, Space and Escape are left to the buttons and the dialogs.
  available = commands.filter(command => is_riding or command.id == :sound)
  shortcut = @listener.press(controls.plain(event), available) else return
  if event.repeat { return }
  match shortcut {
    :step_across => game.step_across()
    :pause => game.pause()
    :sound => sound.toggle()
  }
}
