// Whether the tuner has read enough of a trial's output to cut it short.
//
// Once a terminal has been full, even an empty one may have a better estimate behind it, in the
// pipe to a `tee`. But a trial may also print forever. So a hopeless one that has a backlog gets a
// limited *reprieve*, which a hold begins again.

// This is more than a terminal and a few pipes hold.
pub const max_bytes = 1 << 20

// How long a trial's helpers get to pass on a backlog.
const reprieve_time = 1s

// A trial that has been silent for this long has nothing more to pass on.
const quiet_time = 200ms

// A run has a turn about every 100 ms, unless the tuner is held up.
const hold_time = 250ms

// `last_heard` is when the trial last printed, and is none if it has no backlog.
pub type Backlog {
  last_turn: MonotonicTime,
  is_full: Bool = false,
  last_heard: MonotonicTime? = none,
  reprieve: Reprieve? = none,
}

type Reprieve { bytes_left: Size, until: MonotonicTime }

pub fn Backlog.new(now: MonotonicTime) -> Backlog { Backlog { last_turn: now } }

// Whether the tuner has been held up since the last turn.
pub fn Backlog.was_held(self, now: MonotonicTime) -> Bool { now - @last_turn >= hold_time }

// The tuner has just read this much from the terminal.
pub fn Backlog.note_turn(edit self, bytes: Size, is_full: Bool, now: MonotonicTime) {
  if @was_held(now) { @reprieve = none }
  if edit @reprieve is some(reprieve) { reprieve.bytes_left = max(reprieve.bytes_left - bytes, 0) }
  if is_full or (bytes > 0 and @last_heard is not none) { @last_heard = now }
  if @last_heard is some(heard) and now - heard >= quiet_time { @last_heard = none }
  @last_turn = now
  @is_full = is_full
}

// Its output may be waiting behind its errors.
pub fn Backlog.note_many_errors(edit self, now: MonotonicTime) { @last_heard = now }

// Call this after each turn. It begins a reprieve, or calls one off for a trial that has recovered.
pub fn Backlog.update_reprieve(edit self, is_hopeless: Bool) {
  if not is_hopeless or @last_heard is none {
    @reprieve = none
  } else if @reprieve is none {
    @reprieve = Reprieve { bytes_left: max_bytes, until: @last_turn + reprieve_time }
  }
}

// Whether there's no backlog, or its reprieve is used up.
pub fn Backlog.allows_cut(self) -> Bool {
  reprieve = @reprieve else return @last_heard is none
  reprieve.bytes_left == 0 or (@last_turn >= reprieve.until and not @is_full)
}
