// The tuner's turns at a trial that looks hopeless throughout.
data Turns { backlog: Backlog, now: MonotonicTime }

fn Turns.new() -> Turns {
  Turns { backlog: Backlog.new(Clock.monotonic()), now: Clock.monotonic() }
}

// Returns whether it would be cut.
fn Turns.read(edit self, bytes: Size, after: Duration) -> Bool {
  @now += after
  @backlog.note_turn(bytes, is_full: bytes == 4000, now: @now)
  @backlog.update_reprieve(is_hopeless: true)
  @backlog.allows_cut()
}

test "a trial with no backlog is cut at once, and one that falls silent soon after" {
  var turns = Turns.new()
  expect turns.read(3999, after: 1h)
  expect not turns.read(4000, after: 1ms) and not turns.read(0, after: 100ms)
  expect turns.read(0, after: 100ms)
}

type TurnBytes = Int where 1 <= it <= 4000

test "whatever came before a hold, its backlog gets a second or a MiB, and no more" (
  earlier_turns: u16,
  bytes: TurnBytes,
  gap: u8,
) {
  var turns = Turns.new()
  for _ in 0..Int(earlier_turns) % 300 { _ = turns.read(4000, after: 5ms) }
  expect not turns.read(4000, after: 250ms)

  turn_time = 1ms * (Int(gap) % 100)
  var count = 1
  while not turns.read(bytes, after: turn_time) { count += 1 }
  by_size = (1 << 20).ceil_div(bytes)
  is_timed = bytes < 4000 and turn_time > 0s
  expect count == if is_timed { min(by_size, 1000.ceil_div(turn_time.ms())) } else { by_size }
}

test "a trial that recovers gets a whole reprieve the next time" {
  var turns = Turns.new()
  while not turns.read(4000, after: 1ms) {}
  turns.backlog.update_reprieve(is_hopeless: false)
  expect not turns.backlog.allows_cut()
  expect not turns.read(4000, after: 1ms)
}

test "after an exit, helpers are held up until a turn isn't full, or a MiB has been read" {
  var turns = Turns.new()
  _ = turns.read(4000, after: 1ms)
  expect not turns.backlog.holds_up_helpers()

  // The reprieve's bytes don't count, and a hold changes nothing.
  turns.backlog.note_exit()
  (bytes, expected_turns) = each((3999, 1), (4000, (1 << 20).ceil_div(4000)))
  gap = each(1ms, 1h)
  for _ in 0..expected_turns {
    expect turns.backlog.holds_up_helpers()
    turns.now += gap
    turns.backlog.note_turn(bytes, is_full: bytes == 4000, now: turns.now)
  }

  expect not turns.backlog.holds_up_helpers()
}
