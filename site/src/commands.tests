fn order_of(key: KeyEvent) -> Order? {
  var keys = Listener()
  order_for(edit keys, key)
}

test "on a Russian keyboard, the key in R's place starts over" {
  expect order_of(KeyEvent { key: "к", code: "KeyR" }) == :restart
  expect order_of(KeyEvent { key: "К", code: "KeyR", shift: each(false, true) }) == :restart
}

test "on a Russian keyboard, the keys in the places of H, L and M work too" {
  expect order_of(KeyEvent { key: "р", code: "KeyH" }) == :show
  expect order_of(KeyEvent { key: "д", code: "KeyL" }) == :all_figures
  expect order_of(KeyEvent { key: "ь", code: "KeyM" }) == :mute
}

test "on a Dvorak keyboard, the key in R's place does nothing" {
  expect order_of(KeyEvent { key: "p", code: "KeyR" }) is none
}

const places = ["KeyH", "KeyR", "KeyL", "KeyM", "KeyP", "KeyQ", "Slash", "Digit7", ""]

table order_in_place(code: Str) -> Order? {
  "KeyH" => :show
  "KeyR" => :restart
  "KeyL" => :all_figures
  "KeyM" => :mute
  else   => none
}

// Cyrillic, Greek, Armenian, Georgian, Hebrew, Arabic, Devanagari, Thai, Hangul and kana. Hindi has
// a vowel sign in R's place, and Thai a tone mark in H's.
const other_letters = "кКїЂρΡμռՌრרقपीพ้ㄱす"

test "a letter of any other alphabet goes by its place, unless Ctrl, Alt or Meta is held" {
  for letter in other_letters.chars {
    for code in places {
      for shift in [false, true] {
        key = KeyEvent { key: "{letter}", code, shift }
        expect order_of(key) == order_in_place(code)
        expect order_of(KeyEvent { ..key, ctrl: true }) is none
        expect order_of(KeyEvent { ..key, alt: true }) is none
        expect order_of(KeyEvent { ..key, meta: true }) is none
        expect order_of(KeyEvent { ..key, repeat: true }) is none
      }
    }
  }
}

test "a command's own character works in any place" {
  for command in all {
    for code in places {
      expect order_of(KeyEvent { key: command.keys, code }) == command.id
    }
  }

  expect order_of(KeyEvent { key: "R", code: "KeyR", shift: true }) is none
}

// A German keyboard has µ on its M key, with AltGr.
test "other Latin letters, digits, signs and named keys do nothing, wherever they are" {
  key = each("p", "P", "é", "ı", "ß", "ư", "ŋ", "µ", "\u{301}", ",", "№", "،", "๓", "Dead", "")
  for code in places { expect order_of(KeyEvent { key, code }) is none }
}
