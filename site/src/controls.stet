// The controls that are held down, by a key or by a finger, and the buttons that show them.
import icons { Icon }
import ./rules/horse { Aid, Aids }

pub table Control | key: Str     | label: Str {
  urge            | "arrowright" | "Urge"
  rein            | "arrowleft"  | "Rein"
  steer_up        | "arrowup"    | "Steer up"
  steer_down      | "arrowdown"  | "Steer down"
  lengthen        | "a"          | "Lengthen"
  shorten         | "d"          | "Shorten"
}

var held_by_keys = Set<Control>()
var held_by_pointers = Map<Int, Control>()

// The keys that are down, including those that a pause let go of or that were pressed in a dialog.
var keys_down = Set<Control>()

pub live aids = Aids {
  pace: axis(:rein, :urge),
  steer: axis(:steer_up, :steer_down),
  stride: axis(:shorten, :lengthen),
}

fn is_held(control: Control) -> Bool {
  @held_by_keys.has(control) or @held_by_pointers.any((_, held) => held == control)
}

fn axis(less: Control, more: Control) -> Aid {
  (if is_held(more) { 1 } else { 0 }) - (if is_held(less) { 1 } else { 0 })
}

// Shift makes no difference to the game. A key that types a letter from outside ASCII stands for
// the one that's in its place on a US keyboard.
pub fn plain(event: KeyEvent) -> KeyEvent {
  is_ascii = event.key.bytes.all(byte => byte < 128)
  key: Str = if is_ascii { event.key } else { event.code.strip_prefix("Key") else event.key }
  KeyEvent { ..event, key, shift: false }
}

fn control_for(event: KeyEvent) -> Control? {
  key = plain(event).key.lower_ascii()
  Control.all.first_where(control => control.key == key)
}

pub fn press_key(event: KeyEvent, is_riding: Bool) {
  if event.ctrl or event.alt or event.meta { return }
  control = control_for(event) else return
  @keys_down.add(control)
  if not is_riding { return }
  event.prevent_default()
  @held_by_keys.add(control)
}

pub fn release_key(event: KeyEvent) {
  control = control_for(event) else return
  @keys_down.swap_remove(control)
  @held_by_keys.swap_remove(control)
}

pub fn hold_keys_that_are_down() { @held_by_keys = @keys_down }

// A key that's let go in another window is never heard.
pub fn forget_keys_that_are_down() { @keys_down = Set() }

pub fn release_all() {
  @held_by_keys = Set()
  @held_by_pointers = Map()
}

pub view HoldButton(control: Control) {
  // The keyboard has its own key for each of these, so Tab passes them by. The empty
  // on.pointermove makes the button follow a pointer that slides off it, so that it still hears the
  // release. Without that, the control would stay held.
  <button
    class="plain control {control.name}"
    tabindex="-1"
    aria-label={control.label}
    aria-pressed={is_held(control)}
    on.pointerdown={if event.button == 0 { @held_by_pointers[event.id] = control }}
    on.pointermove={}
    on.pointerup={_ = @held_by_pointers.swap_remove(event.id)}
    on.pointercancel={_ = @held_by_pointers.swap_remove(event.id)}
    on.contextmenu.prevent={}
  >
    match control {
      :urge => <Icon name={icons.arrow_right}/>
      :rein => <Icon name={icons.arrow_left}/>
      :steer_up => <Icon name={icons.arrow_up}/>
      :steer_down => <Icon name={icons.arrow_down}/>
      :lengthen | :shorten => <b class="key">{control.key.upper_ascii()}</b>
    }
    <span>{control.label}</span>
  </button>
}
