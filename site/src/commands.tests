fn order_of(key: KeyEvent) -> Order? {
  var keys = Listener()
  order_for(edit keys, key)
}

test "on a Russian keyboard, the key in R's place starts over" {
  expect order_of(KeyEvent { key: "к", code: "KeyR" }) == :restart
  expect order_of(KeyEvent { key: "К", code: "KeyR", shift: each(false, true) }) == :restart
}

test "on a Russian keyboard, the keys in the places of H, L and M work too" {
  expect order_of(KeyEvent { key: "р", code: "KeyH" }) == :show
  expect order_of(KeyEvent { key: "д", code: "KeyL" }) == :choose_level
  expect order_of(KeyEvent { key: "ь", code: "KeyM" }) == :mute
}

test "on a Dvorak keyboard, the key in R's place does nothing" {
  expect order_of(KeyEvent { key: "p", code: "KeyR" }) is none
}
