// The simulator's processes.
import children { Children }
import exec
import sockets { SignalQueue }
import tasks
import unix
import ./backlog { Backlog }
import ./cutoff { Cutoff }
import ./memory
import ./pause
import ./plan { Plan, Plate }
import ./proc { ProcessTable }
import ./pty { Pty, Ptys }
import ./search { Choice }
import ./transcript { Transcript }
import ./trials { Forecast, Outcome, Stop }

// This is no fault of any plate's, so it ends the search and nothing is recorded.
pub data CannotRun { reason: Text }

// How often the simulators' memory is measured, and they're looked at to see if they've exited.
const poll_interval = 100ms

// How long a simulator's helpers may go on printing once it has exited with 0.
const helper_time = 1s

// Only so much is read from one run at a time, so that a flood doesn't hold up the others. A
// terminal that's full has a little more.
const max_turn_bytes = 4000

// If the last look at a hopeless run takes longer, the tuner may have been held up in the middle.
const max_look_time = 20ms

// What the tuner has seen of a run, and has done about it. A run lasts until all of its processes
// are gone, so the last three states are those of a run that's ending.
type State =
  | simulating(deadline: MonotonicTime)
  | helpers_left(deadline: MonotonicTime)  // The simulator itself has exited.
  | over                                   // It has exited, and any helpers are being killed.
  | out_of_time                            // Its status will say whether the time limit got it.
  | stopped(Stop)                          // The tuner is killing it, so its death is no crash.

fn State.deadline(self) -> MonotonicTime? {
  match self {
    :simulating(deadline) | :helpers_left(deadline) => deadline
    :over | :out_of_time | :stopped(_) => none
  }
}

fn State.is_ending(self) -> Bool { self is :over | :out_of_time | :stopped(_) }

fn State.is_late(self) -> Bool {
  @deadline() is some(deadline) and Clock.monotonic() >= deadline
}

fn State.after_pause(self, length: Duration) -> State {
  match self {
    :simulating(deadline) => :simulating(deadline: deadline + length)
    :helpers_left(deadline) => :helpers_left(deadline: deadline + length)
    :over | :out_of_time | :stopped(_) => self
  }
}

type Run { choice: Choice, state: State, terminal: Pty, transcript: Transcript, unread: Backlog }

pub data Ended { choice: Choice, outcome: Outcome }

pub type Runs {
  processes: Children<Plate>,
  by_plate: Map<Plate, Run> = Map(),
  next_poll: MonotonicTime,
}

pub fn Runs.new() -> Runs {
  Runs { processes: Children<Plate>.new(max_queued_bytes: 0), next_poll: Clock.monotonic() }
}

pub fn Runs.plates(self) -> List<Plate> { @by_plate.keys() }

pub fn Runs.count(self) -> Size { @by_plate.size }

pub fn Runs.start(edit self, plan: Plan, choice: Choice) {
  // It runs her simulator once, on the chosen plate, and in a tree that can be killed whole.
  claim exec.start.calls.size == if succeeds { 1 } else { 0 }
  claim before exec.start(command, _) {
    command
      == exec.any_program(plan.simulator[0], plan.simulator[1..] + plan.arguments(choice.plate))
  }

  claim before exec.start(_, options) { options.group is :tree(_) }

  // Its outcome will go down under that plate, and it can be cut short only if the choice allows.
  claim if succeeds {
    @by_plate.get(choice.plate) is some(run)
      and run.choice == choice
      and run.state is :simulating(_)
  }

  terminal = match Ptys.open() {
    :ok(opened) => opened
    :failed(cause) => fail CannotRun { reason: "{cause}" }
  }

  options = exec.Start {
    output: :conn(terminal.writer.id()),
    // Errors come separately, so that they can't land in the middle of an estimate.
    error: :pipe,
    // When the tuner kills the simulator's group, or ends, all of its descendants are killed, even
    // those that have left the group. The tuner times the helpers itself.
    group: :tree(forever),
    // Crashes are routine here, and their core dumps would fill the disk.
    limits: [exec.ResourceLimit { resource: :core, soft: 0, hard: 0 }],
  }

  command = exec.any_program(plan.simulator[0], plan.simulator[1..] + plan.arguments(choice.plate))
  started = exec.start(command, options)

  // Once a tree is gone, whatever still holds its error stream is no part of the trial.
  stop = exec.StopOptions { signal: :kill, read_after: 200ms }
  if not @processes.add(choice.plate, started, forever, stop) {
    panic("a plate that's running is never chosen")
  }

  transcript = Transcript.new(plan.tone_names)
  state = State.simulating(deadline: Clock.monotonic() + plan.time_limit)
  unread = Backlog.new(Clock.monotonic())
  @by_plate[choice.plate] = Run { choice, state, terminal, transcript, unread }
}

// Waits until some simulator has written or ended, it's time to poll them, the task is canceled, or
// it's `wake_at`. Then takes in what they have printed. After a Ctrl-Z, it returns only once it's
// resumed.
pub fn Runs.wait(edit self, signals: SignalQueue, wake_at: MonotonicTime?) {
  var until = @next_poll, terminals = List<exec.Awaited>()
  if wake_at is some(time) { until = min(until, time) }
  for _, run in @by_plate {
    if run.state.deadline() is some(deadline) { until = min(until, deadline) }
    terminals.push(:readable(run.terminal.reader.id()))
  }

  (_, _, signal) = tasks.race(
    () => tasks.limit_waits(until - Clock.monotonic(), () => @processes.wait()),
    () => if Exec.wait_for_any(terminals) is :unknown { _ = tasks.sleep(1ms) },
    () => signals.next(),
  )

  if signal is some(:tstp) and pause.has_a_shell() { @pause(signals) }
  for _, edit run in @by_plate { run.take_turn() }
}

fn Run.take_turn(edit self) {
  bytes = @terminal.read(max_turn_bytes)
  @transcript.add_output(bytes)
  @unread.note_turn(bytes.size, is_full: bytes.size == max_turn_bytes, now: Clock.monotonic())
  if @unread.holds_up_helpers() and @state is :helpers_left(_) {
    @state = :helpers_left(deadline: Clock.monotonic() + helper_time)
  }
}

fn Run.add_errors(edit self, bytes: [u8]) {
  @transcript.add_errors(bytes)
  if bytes.size >= max_turn_bytes { @unread.note_many_errors(Clock.monotonic()) }
}

// Each run goes on with the time that it had left.
fn Runs.pause(edit self, signals: SignalQueue) {
  began = Clock.monotonic()
  simulators = @plates().filter_map(plate => Exec.pid(try @processes.child(plate)))
  pause.until_resumed(simulators, signals)
  length = Clock.monotonic() - began
  for _, edit run in @by_plate { run.state = run.state.after_pause(length) }
}

// Takes in the simulators' errors, and returns the next run that has ended.
pub fn Runs.next_ended(edit self, plan: Plan) -> Ended? {
  // A trial is judged by how a simulator really ended.
  claim before Run.into_ended(_, _, status) {
    any Children<Plate>.next(_) returned event {
      event is some(:exited(_, ended)) and ended.status == status
    }
  }

  claim if succeeds and result is some(ended) {
    any Run.into_ended(_, _, _) returned made { made == ended }
  }

  while @processes.next() is some(event) {
    match event {
      :error(plate, bytes) => @by_plate[plate].add_errors(bytes)
      :output(_, _) | :writable(_) => panic("a simulator's only pipe is for its errors")
      :exited(plate, result) => {
        run = @by_plate.swap_remove(plate) else panic("every process has a run")
        return run.into_ended(plan, result.status)
      }
    }
  }

  none
}

fn Run.into_ended(take self, plan: Plan, status: exec.ExitStatus) -> Ended {
  claim if succeeds { result.choice == @choice }

  // Children gives these two statuses to whatever it has killed for the tuner.
  claim if succeeds and (@state is :stopped(_) or status is :timed_out | :canceled) {
    result.outcome is :stopped(_)
  }

  claim if succeeds and result.outcome is :finished(finish) {
    status is :exited(0) and any Transcript.finish(_) returned heard { heard == finish }
  }

  var said = take @transcript
  said.add_output(@terminal.read(backlog.max_bytes))
  said.close()
  stop: Stop? = match @state {
    :stopped(reason) => reason
    _ if status is :timed_out => :over_limit(:time(plan.time_limit))
    else => none
  }

  outcome = trials.outcome_of(stop, status, said.finish(), said.last_line())
    else fail CannotRun { reason: why_not_run(status) }

  Ended { choice: @choice, outcome }
}

fn why_not_run(status: exec.ExitStatus) -> Text {
  match status {
    :failed(cause) => "{cause}"
    :not_runnable => "it isn't a program, or it's a script with no #! line"
    :needs_terminal => "it stopped to ask for input"
    :canceled => "it was interrupted"
    :exited(_) | :killed(_) | :timed_out | :too_large => panic("a run that began has an outcome")
  }
}

pub fn Runs.cut_hopeless_short(edit self, plan: Plan, rule: Cutoff) {
  claim before Children<Plate>.stop(_, plate) {
    (old @by_plate).get(plate) is some(run)
      and run.choice.kind is :cuttable_trial
      and run.transcript.forecast() is some(forecast)
      and rule.is_hopeless(plan, forecast)
  }

  claim before Children<Plate>.stop(_, _) { last Run.condemn(_, _, plan, rule) returned true }

  for plate, edit run in @by_plate {
    run.update_reprieve(plan, rule)
    if run.grounds_to_cut(plan, rule) is none { continue }
    child = @processes.child(plate) else continue
    if run.condemn(child, plan, rule) { @processes.stop(plate) }
  }
}

// The tuner mustn't have seen it exit, or have a reason already for stopping it.
fn Run.may_be_cut_short(self) -> Bool {
  @choice.kind is :cuttable_trial and @state is :simulating(_) | :out_of_time
}

fn Run.hopeless_forecast(self, plan: Plan, rule: Cutoff) -> Forecast? {
  forecast = try @transcript.forecast()
  if rule.is_hopeless(plan, forecast) { forecast } else { none }
}

fn Run.update_reprieve(edit self, plan: Plan, rule: Cutoff) {
  if @may_be_cut_short() {
    @unread.update_reprieve(@hopeless_forecast(plan, rule) is not none)
  }
}

// The hopeless forecast, if the run may be cut short on what the tuner has seen of it.
fn Run.grounds_to_cut(self, plan: Plan, rule: Cutoff) -> Forecast? {
  claim if result is some(forecast) { rule.is_hopeless(plan, forecast) }

  if @may_be_cut_short() and @unread.allows_cut() { @hopeless_forecast(plan, rule) } else { none }
}

// Takes a last look, since the tuner may have been held up for any time since the run's turn. If
// there are still grounds, it records them and returns true.
fn Run.condemn(edit self, child: exec.ChildId, plan: Plan, rule: Cutoff) -> Bool {
  claim if succeeds and result { Run.take_turn returned _ and Run.look_for_exit returned _ }
  claim before Run.note_stop(run, _) { run.state is :simulating(_) | :out_of_time }
  claim if succeeds and result {
    Run.note_stop called
      and @state is :stopped(:hopeless(forecast))
      and @transcript.forecast() == forecast
      and rule.is_hopeless(plan, forecast)
  }

  // After a long hold, its errors and the other runs' endings have to be taken in first.
  began = Clock.monotonic()
  if @unread.was_held(began) { return false }

  @look_for_exit(child)
  @take_turn()
  @update_reprieve(plan, rule)
  forecast = @grounds_to_cut(plan, rule) else return false
  if Clock.monotonic() - began > max_look_time { return false }
  @note_stop(:hopeless(forecast))
  true
}

// Call this before killing the run.
fn Run.note_stop(edit self, reason: Stop) { @state = :stopped(reason) }

// Its tree's watcher leaves a simulator as a zombie for as long as any of its helpers are running.
fn Run.look_for_exit(edit self, child: exec.ChildId) {
  if @state is not :simulating(_) { return }
  if Exec.has_ended(child) {
    @state = :over
    return
  }

  status = proc.zombie_status(Exec.pid(child)) else return
  @state = :helpers_left(deadline: Clock.monotonic() + if status == 0 { helper_time } else { 0s })
  if status == 0 { @unread.note_exit() }
}

pub fn Runs.enforce_limits(edit self, plan: Plan) {
  is_poll_due = Clock.monotonic() >= @next_poll
  for plate, edit run in @by_plate {
    if not is_poll_due and not run.state.is_late() { continue }
    child = @processes.child(plate) else continue
    run.look_for_exit(child)
    if not run.state.is_late() { continue }

    // Killing the helpers leaves the simulator's own exit status as the run's.
    if run.state is :helpers_left(_) {
      _ = Exec.signal(child, :kill, group: true)
      run.state = :over
    } else {
      @processes.set_time_limit(plate, 0s)
      run.state = :out_of_time
    }
  }

  if is_poll_due {
    @enforce_memory_limit(plan.memory_limit)
    @next_poll = Clock.monotonic() + poll_interval
  }
}

fn Runs.enforce_memory_limit(edit self, limit: Int) {
  table = ProcessTable.read()
  for plate, edit run in @by_plate {
    child = @processes.child(plate) else continue
    if not run.state.is_ending()
        and memory.is_over_limit(table, Exec.pid(child), Process.pid(), limit) {
      run.note_stop(:over_limit(:memory(limit)))
      @processes.stop(plate)
    }
  }
}

// Kills whatever is still running, and waits until it's gone. Those trials are forgotten.
pub fn Runs.abandon(edit self) {
  claim Children<Plate>.stop_all called

  @processes.stop_all()
  @by_plate.clear()
}
