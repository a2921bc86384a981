// The keyboard's shortcuts. A command that doesn't apply at the moment does nothing.
import widgets/shortcuts { Command, KeyCaps }
import ../game
import ../playback
import ../sound
import ../storm { stone_count }
import ../theater

type Order = accuse(number: Int) | go_on | again | zoom | mute

const picks: List<Command<Order>> = List.filled_by(stone_count, i => {
  Command { id: Order.accuse(i + 1), label: "Stone {i + 1}", keys: shortcuts.Keys("{i + 1}") }
})

const others: List<Command<Order>> = [
  Command { id: Order.go_on, label: "next", keys: "n" },
  Command { id: Order.again, label: "replay", keys: "r" },
  Command { id: Order.zoom, label: "zoom", keys: "z" },
  Command { id: Order.mute, label: "sound", keys: "m" },
]

var listener = shortcuts.Listener()

pub fn press(event: KeyEvent) {
  if event.repeat { return }

  order = @listener.press(event, picks + others) else return
  match order {
    :accuse(number) => game.accuse_number(number)
    :go_on => game.go_on()
    :again => if theater.is_hunting { game.look_again() } else { playback.toggle_playing() }
    :zoom => playback.toggle_close_up()
    :mute => sound.toggle()
  }
}

pub view KeyHints() {
  <p class="keys wide-only">
    for command in others key command.label {
      <span><KeyCaps keys={command.keys}/>" {command.label}"</span>
    }
  </p>
}
