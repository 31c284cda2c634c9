// Splits what a program writes to a terminal into lines of plain text.
//
// A program that sees a terminal may color its output, and redraw a line after a bare carriage
// return, so an ordinary line reader won't do.

// A longer line is skipped, so that a simulator gone wild can't fill the tuner's memory.
const max_line_bytes = 1 << 20

const bell: Char = '\u{7}'
const backspace: Char = '\u{8}'
const escape: Char = '\u{1b}'
const delete: Char = '\u{7f}'

pub type Lines { partial: List<u8> = [], is_too_long: Bool = false }

pub fn Lines.new() -> Lines { Lines {} }

// Passes on each line that these bytes complete, unless it's blank.
pub fn Lines.add(edit self, bytes: [u8], on_line: fn(Str)) {
  for byte in bytes {
    if ends_line(@partial, byte) {
      line = visible_text(@partial)
      if not @is_too_long and not line.is_blank() { on_line(line.trim()) }
      @partial.clear()
      @is_too_long = false
    } else if @partial.size < max_line_bytes {
      @partial.push(byte)
    } else {
      @is_too_long = true
    }
  }
}

// A move to the first column is as good as a carriage return.
fn ends_line(partial: [u8], byte: u8) -> Bool {
  byte is '\n' | '\r'
    or (byte == 'G' and ["\u{1b}[", "\u{1b}[0", "\u{1b}[1"].any(move => partial.ends_with(move)))
}

type State = in_text | after_escape | in_control_sequence | in_control_string

// What a terminal would show of the line. That leaves out control characters, whatever has been
// backed over, sequences such as ESC [ 1 m, which sets a color, and strings such as a window's
// title, which go from ESC ] to a bell or ESC \.
fn visible_text(line: [u8]) -> Text {
  var text = "", state = State.in_text
  for c in line.utf8_lossy().chars {
    match state {
      _ if c == escape => state = :after_escape
      :in_text if c == backspace => _ = text.pop()
      :in_text => if c.is_space() or (c >= ' ' and c != delete) { text.push_char(c) }
      :after_escape if c == '[' => state = :in_control_sequence
      :after_escape if c is ']' | 'P' | 'X' | '^' | '_' => state = :in_control_string
      :after_escape => if c is not ' '..='/' { state = :in_text }
      :in_control_sequence => if c is '@'..='~' { state = :in_text }
      :in_control_string => if c == bell { state = :in_text }
    }
  }

  text
}
