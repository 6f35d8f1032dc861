// The keys that work a driver's controls.
import browser
import widgets/shortcuts { Command }
import ./wheel { Control }

pub const commands: List<Command<Control>> = [
  Command { id: Control.steer(:move_in), label: "Move in", keys: "1" },
  Command { id: Control.steer(:stay), label: "Stay in lane", keys: "2" },
  Command { id: Control.steer(:move_out), label: "Move out", keys: "3" },
  Command { id: Control.seal, label: "Seal my move", keys: "s" },
]

pub helper keyboard(on.use: Control) {
  var listener = shortcuts.Listener()

  // The whole document is listened to, since the focus may be in the header or on a toast.
  pub fn listen() { document.on_keydown(key => hear(key)) }

  fn hear(pressed: KeyboardEvent) {
    if not Window.find("dialog[open]", "open").is_empty() { return }
    control = @listener.press(key_event(pressed), commands) else return
    pressed.prevent_default()
    on.use(control)
  }
}

fn key_event(pressed: KeyboardEvent) -> KeyEvent {
  KeyEvent {
    key: pressed.key,
    code: pressed.code,
    shift: pressed.shift_key,
    ctrl: pressed.ctrl_key,
    alt: pressed.alt_key,
    meta: pressed.meta_key,
    repeat: pressed.repeat,
    in_text_field: pressed.in_text_field,
  }
}
