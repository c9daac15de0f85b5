// The keyboard's shortcuts. One list feeds both the keys and the help.
import widgets/shortcuts { Command, Listener }
import ./play

pub type Action = shut_door | take_back | redo | start_over | ask_for_hint

pub const commands: List<Command<Action>> = [
  Command { id: Action.shut_door, label: "Shut the door", keys: "s" },
  Command { id: Action.take_back, label: "Undo", keys: "z" },
  Command { id: Action.redo, label: "Redo", keys: "y" },
  Command { id: Action.start_over, label: "Restart", keys: "r" },
  Command { id: Action.ask_for_hint, label: "Hint", keys: "h" },
]

var listener = Listener()

pub fn press(key: KeyEvent) {
  pressed = @listener.press(key, commands) else return
  match pressed {
    :shut_door => play.shut_door()
    :take_back => play.take_back()
    :redo => play.redo()
    :start_over => play.start_over()
    :ask_for_hint => play.ask_for_hint()
  }
}
