// What the toolbar's buttons and their keys do.
import widgets/shortcuts { Command, Listener }
import ./game
import ./sound

pub type Order = show | restart | choose_level | mute | help

pub const all: List<Command<Order>> = [
  Command { id: :show, label: "Show me", keys: "h" },
  Command { id: :restart, label: "Start over", keys: "r" },
  Command { id: :choose_level, label: "All figures", keys: "l" },
  Command { id: :mute, label: "Mute", keys: "m" },
  Command { id: :help, label: "How to play", keys: "?" },
]

var listener = Listener()

pub fn press(key: KeyEvent) {
  if order_for(edit @listener, key) is some(order) { run(order) }
}

fn order_for(edit keys: Listener, key: KeyEvent) -> Order? {
  if key.repeat { none } else { keys.press(key, all) }
}

pub fn run(order: Order) {
  game.take_focus()
  match order {
    :show => game.show_solution()
    :restart => game.restart()
    :choose_level => game.open(:levels)
    :mute => sound.toggle()
    :help => game.open(:help)
  }
}
