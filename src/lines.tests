fn lines_of(chunks: [Str]) -> List<Text> {
  var lines = Lines.new(), found = List<Text>()
  for chunk in chunks { lines.add(chunk, line => found.push(line)) }
  found
}

test "it doesn't matter where the output is split into chunks" {
  output = "\u{1b}[1;32mone\u{1b}(B\u{1b}[m\r\n\r\n10%\r\u{1b}[K20%\rtwo\nunfinished"
  at = each(0..output.size)
  expect lines_of([output[..at], output[at..]]) == ["one", "10%", "20%", "two"]
}

test "no part of an endless line is taken for a line" {
  expect lines_of(["x".repeat(max_line_bytes), "tail\nnext\n"]) == ["next"]
}
