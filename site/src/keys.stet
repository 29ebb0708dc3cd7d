// The keyboard, during a crossing.
import widgets/shortcuts { Command }
import ./game
import ./sound

type Order = rise | turn_back | turn_on | hurry | pause | restart | mute

const commands: List<Command<Order>> = [
  Command { id: :rise, label: "Hold to rise", keys: "space" },
  Command { id: :rise, label: "Hold to rise", keys: "up" },
  Command { id: :turn_back, label: "Turn to the bay", keys: "left" },
  Command { id: :turn_on, label: "Turn to the sea", keys: "right" },
  Command { id: :hurry, label: "Hurry", keys: "f" },
  Command { id: :pause, label: "Pause", keys: "p" },
  Command { id: :pause, label: "Pause", keys: "escape" },
  Command { id: :restart, label: "Start again", keys: "r" },
  Command { id: :mute, label: "Mute", keys: "m" },
]

var listener = shortcuts.Listener()

pub fn press(event: KeyEvent) {
  if game.phase != :playing { return }
  order = @listener.press(event, commands) else return
  if event.repeat and order is :hurry | :pause | :restart | :mute { return }
  match order {
    :rise => game.hold(:key(event.code))
    :turn_back => game.face(:bayward)
    :turn_on => game.face(:seaward)
    :hurry => game.toggle_hurry()
    :pause => game.pause()
    :restart => game.restart()
    :mute => sound.toggle()
  }
}

// Some browsers press the focused button when Space comes up, which would turn the whale.
pub fn lift(event: KeyEvent) {
  if game.phase == :playing and event.code == "Space" { event.prevent_default() }
  game.release(:key(event.code))
}

// A key that was down before the pause mustn't close the dialog or press its button.
pub fn press_in_pause(event: KeyEvent) {
  if event.repeat and event.code is "Space" | "Escape" { event.prevent_default() }
}
