// Splits what a program writes to a terminal into lines of plain text.
//
// A program that sees a terminal may color its output, and redraw a line after a bare carriage
// return, so an ordinary line reader won't do.

// A longer line is skipped, so that a simulator gone wild can't fill the tuner's memory.
const max_line_bytes = 1 << 20

const escape = 0x1b

pub type Lines { partial: List<u8> = [], is_too_long: Bool = false }

pub fn Lines.new() -> Lines { Lines {} }

// Passes on each line that these bytes complete, unless it's blank.
pub fn Lines.add(edit self, bytes: [u8], on_line: fn(Str)) {
  for byte in bytes {
    if byte is '\n' | '\r' {
      line = without_escapes(@partial).utf8_lossy()
      if not @is_too_long and not line.is_blank() { on_line(line.trim()) }
      @partial.clear()
      @is_too_long = false
    } else if @partial.size < max_line_bytes {
      @partial.push(byte)
    } else {
      @is_too_long = true
    }
  }
}

type State = in_text | after_escape | in_control_sequence

// Removes sequences such as ESC [ 1 m, which sets a color, and ESC ( B, which tput adds to a reset.
fn without_escapes(line: [u8]) -> List<u8> {
  var text = List<u8>(), state = State.in_text
  for byte in line {
    match state {
      :in_text => if byte == escape { state = :after_escape } else { text.push(byte) }
      :after_escape if byte == '[' => state = :in_control_sequence
      :after_escape => if byte is not ' '..='/' { state = :in_text }
      :in_control_sequence => if byte is '@'..='~' { state = :in_text }
    }
  }

  text
}
