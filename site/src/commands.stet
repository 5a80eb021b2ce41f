// What the toolbar's buttons and their keys do.
import unicode
import widgets/shortcuts { Command, Listener }
import ./game
import ./sound
import ./workshop

pub type Order = revise | show | restart | all_figures | mute | help

pub const all: List<Command<Order>> = [
  Command { id: :show, label: "Show me", keys: "h" },
  Command { id: :restart, label: "Start over", keys: "r" },
  Command { id: :all_figures, label: "All figures", keys: "l" },
  Command { id: :mute, label: "Mute", keys: "m" },
  Command { id: :help, label: "How to play", keys: "?" },
]

const revise = Command { id: Order.revise, label: "Edit", keys: "e" }

// Only the player's own figures can be edited.
pub live available = if game.chosen is :own(_) { [revise] + all } else { all }

var listener = Listener()

pub fn press(key: KeyEvent) {
  if order_for(edit @listener, key, among: @available) is some(order) { run(order) }
}

fn order_for(edit keys: Listener, key: KeyEvent, among: [Command<Order>] = all) -> Order? {
  if key.repeat { none } else { keys.press(in_latin(key), among) }
}

// A key that types another alphabet's letter, in either case, counts as the letter that's in its
// place on a US keyboard.
pub fn in_latin(key: KeyEvent) -> KeyEvent {
  place = key.code.strip_prefix("Key") else return key
  if key.key.is_empty() or not key.key.chars.all(is_non_latin_letter) { return key }
  KeyEvent { ..key, key: place.lower_ascii(), shift: false }
}

// Scripts such as Devanagari and Thai put vowel signs and tone marks on their letter keys.
fn is_non_latin_letter(character: Char) -> Bool {
  (unicode.is_letter(character) or unicode.mark_category(character) is not none)
    and unicode.script(character) is not :latin | :common | :inherited
}

pub fn run(order: Order) {
  game.take_focus()
  match order {
    :revise => if game.chosen is :own(id) { workshop.open(id) }
    :show => game.show_solution()
    :restart => game.restart()
    :all_figures => game.open(:all_figures)
    :mute => sound.toggle()
    :help => game.open(:help)
  }
}
