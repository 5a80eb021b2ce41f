test "on a Dvorak keyboard, H is left for Show me, and J flips" {
  expect control_for(KeyEvent { key: "h", code: "KeyJ" }) is none
  expect control_for(KeyEvent { key: "j", code: "KeyC" }) == :flip
}
