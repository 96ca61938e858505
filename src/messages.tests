test "a key can't send commands to the terminal" {
  expect quoted_key("a\u{1b}[2J") == `"a\x1b[2J"` and quoted_key("Zoë") == `"Zoë"`
  expect quoted_key([0xff]) == `"\xff"`
}

test "a long key is cut short, between characters" {
  expect quoted_key("€".repeat(50)) == "\"{"€".repeat(33)}\"..."
}
