fn lines_of(chunks: [Str]) -> List<Text> {
  var lines = Lines.new(), found = List<Text>()
  for chunk in chunks { lines.add(chunk, line => found.push(line)) }
  found
}

test "it doesn't matter where the output is split into chunks" {
  output = "\u{1b}[1;32mone\u{1b}(B\u{1b}[m\r\n\r\n10%\r\u{1b}[K20%\rtwo\nunfinished"
  at = each(0..output.size)
  expect lines_of([output[..at], output[at..]]) == ["one", "10%", "20%", "two"]
}

test "no part of an endless line is taken for a line" {
  expect lines_of(["x".repeat(max_line_bytes), "tail\nnext\n"]) == ["next"]
}

// What programs send to a terminal that leaves nothing on the line.
table Unseen   | bytes: Str {
  color        | "\u{1b}[38;5;208m"
  xterm_reset  | "\u{1b}(B\u{1b}[m"
  tmux_reset   | "\u{1b}[m\u{f}"
  hide_cursor  | "\u{1b}[?25l"
  keypad_mode  | "\u{1b}="
  title        | "\u{1b}]0;final a=1\u{7}"
  link         | "\u{1b}]8;;file:///mesh\u{1b}\\"
  device_query | "\u{1b}P+q544e\u{1b}\\"
  bell         | "\u{7}"
  padding      | "\u{0}\u{7f}"
  spinner      | "|\u{8}/\u{8}⠋\u{8} \u{8}"
}

// The ways to begin a line afresh.
table Restart     | bytes: Str {
  new_line        | "\r\n"
  carriage_return | "\r\u{1b}[K"
  default_column  | "\u{1b}[G\u{1b}[K"
  column_zero     | "\u{1b}[0G\u{1b}[K"
  column_one      | "\u{1b}[2K\u{1b}[1G"
}

test "a line is read as a terminal would show it" (restart: Restart, extras: List<(u8, Unseen)>) {
  shown = "final\ta=2.5 b=4 °"
  var output = "50%{restart.bytes}"
  for at, c in shown.char_list() {
    for (place, unseen) in extras {
      if Int(place) % shown.char_count() == at { output.add(unseen.bytes) }
    }

    output.push_char(c)
  }

  expect lines_of([output, restart.bytes]) == ["50%", shown]
}

test "a sequence that's never finished hides nothing on the next line" {
  expect lines_of([each("\u{1b}", "\u{1b}[1;", "\u{1b}]0;title"), "\nnext\n"]) == ["next"]
}
