import ./commands

test "on a Dvorak keyboard, H is left for Show me, and J flips" {
  expect control_for(KeyEvent { key: "h", code: "KeyJ" }) is none
  expect control_for(KeyEvent { key: "j", code: "KeyC" }) == :flip
}

test "wherever a layout puts a letter, outside WASD, it does what the help says" {
  code = each("KeyF", "KeyJ", "KeyY")
  for command in commands.all {
    for key in [command.keys.lower_ascii(), command.keys.upper_ascii()] {
      expect control_for(KeyEvent { key, code }) is none
    }
  }

  for key in ["f", "F", "j", "J"] { expect control_for(KeyEvent { key, code }) == :flip }
}

test "on a keyboard with no F or J, the keys in their places flip" {
  expect control_for(KeyEvent { key: "о", code: each("KeyF", "KeyJ") }) == :flip
}
