// Whether the tuner has read enough of a trial's output to cut it short, or to time its helpers.
//
// Once a terminal has been full, even an empty one may have a better estimate behind it, in the
// pipe to a `tee`. But a trial may also print forever. So the tuner catches up, within limits:
// - A hopeless trial that has a backlog gets a *reprieve*, which a hold begins again.
// - Helpers whose terminal has been full ever since their simulator's exit are only waiting for the
//   tuner, so their time hasn't begun.

// This is more than a terminal and a few pipes hold.
pub const max_bytes = 1 << 20

// How long a trial's helpers get to pass on a backlog.
const reprieve_time = 1s

// A trial that has been silent for this long has nothing more to pass on.
const quiet_time = 200ms

// A run has a turn about every 100 ms, unless the tuner is held up.
const hold_time = 250ms

// `last_heard` is when the trial last printed, and is none if it has no backlog.
pub type Backlog {
  last_turn: MonotonicTime,
  is_full: Bool = false,
  last_heard: MonotonicTime? = none,
  catch_up: CatchUp? = none,
}

type CatchUp { cause: Cause, bytes_left: Size = max_bytes }
type Cause = reprieve(until: MonotonicTime) | exit

pub fn Backlog.new(now: MonotonicTime) -> Backlog { Backlog { last_turn: now } }

// Whether the tuner has been held up since the last turn.
pub fn Backlog.was_held(self, now: MonotonicTime) -> Bool { now - @last_turn >= hold_time }

// The tuner has just read this much from the terminal.
pub fn Backlog.note_turn(edit self, bytes: Size, is_full: Bool, now: MonotonicTime) {
  if edit @catch_up is some(catch_up) {
    catch_up.bytes_left = max(catch_up.bytes_left - bytes, 0)
    is_over = match catch_up.cause {
      :reprieve(_) => @was_held(now)
      :exit => not is_full or catch_up.bytes_left == 0
    }

    if is_over { @catch_up = none }
  }

  if is_full or (bytes > 0 and @last_heard is not none) { @last_heard = now }
  if @last_heard is some(heard) and now - heard >= quiet_time { @last_heard = none }
  @last_turn = now
  @is_full = is_full
}

// Its output may be waiting behind its errors.
pub fn Backlog.note_many_errors(edit self, now: MonotonicTime) { @last_heard = now }

// The simulator has exited with 0, and has left helpers running.
pub fn Backlog.note_exit(edit self) { @catch_up = CatchUp { cause: :exit } }

pub fn Backlog.holds_up_helpers(self) -> Bool { @catch_up?.cause is some(:exit) }

// Call this after each turn until the exit. It begins a reprieve, or calls one off for a trial that
// has recovered.
pub fn Backlog.update_reprieve(edit self, is_hopeless: Bool) {
  if not is_hopeless or @last_heard is none {
    @catch_up = none
  } else if @catch_up is none {
    @catch_up = CatchUp { cause: :reprieve(until: @last_turn + reprieve_time) }
  }
}

// Whether there's no backlog, or its reprieve is used up.
pub fn Backlog.allows_cut(self) -> Bool {
  some(CatchUp { cause: :reprieve(until), bytes_left }) = @catch_up else return @last_heard is none
  bytes_left == 0 or (@last_turn >= until and not @is_full)
}
