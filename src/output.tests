import system { FakeStdout }

with Stdout, Console = FakeStdout()

test "text is held back until there's a whole piece of it" {
  var text = List.filled(piece_size - 1, u8('7'))
  send_if_full(edit text)
  expect Stdout.out.is_empty() and text.size == piece_size - 1
  text.push('8')
  send_if_full(edit text)
  expect Stdout.out.size == piece_size and Stdout.out.ends_with("78") and text.is_empty()
}
