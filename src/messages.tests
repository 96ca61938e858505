test "a key can't send commands to the terminal" {
  expect quoted_key("a\u{1b}[2J", 1) == `"a\x1b[2J"` and quoted_key("Zoë", 1) == `"Zoë"`
  expect quoted_key([0xff], 1) == `"\xff"`
}

test "a long key is cut short, between characters" {
  expect quoted_key("€".repeat(50), 1) == "\"{"€".repeat(33)}\"..."
}
