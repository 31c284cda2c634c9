// The simulator's processes.
import children { Children }
import exec
import tasks
import unix
import ./cutoff { Cutoff }
import ./memory
import ./plan { Plan, Plate }
import ./proc { ProcessTable }
import ./search { Choice }
import ./transcript { Transcript }
import ./trials { Stop, Trial }

// This is no fault of any plate's, so it ends the search and nothing is recorded.
pub data CannotRun { reason: Text }

const memory_check_interval = 100ms

// `stop` is set before the tuner kills the run, so that its death isn't taken for a crash.
type Run { choice: Choice, transcript: Transcript, stop: Stop? = none }

pub type Runs {
  processes: Children<Plate>,
  by_plate: Map<Plate, Run> = Map(),
  next_memory_check: MonotonicTime,
}

pub fn Runs.new() -> Runs {
  Runs { processes: Children<Plate>.new(max_queued_bytes: 0), next_memory_check: Clock.monotonic() }
}

pub fn Runs.plates(self) -> List<Plate> { @by_plate.keys() }

pub fn Runs.count(self) -> Size { @by_plate.size }

pub fn Runs.start(edit self, plan: Plan, choice: Choice) {
  // It runs her simulator once, on the chosen plate, and in a tree that can be killed whole.
  claim exec.start.calls.size == 1
  claim before exec.start(command, _) {
    command
      == exec.any_program(plan.simulator[0], plan.simulator[1..] + plan.arguments(choice.plate))
  }

  claim before exec.start(_, options) { options.group is :tree(_) }

  // Its outcome will go down under that plate, and it can be cut short only if the choice allows.
  claim @by_plate.get(choice.plate) is some(run) and run.choice == choice and run.stop is none

  options = exec.Start {
    // C's stdio holds back output to a pipe, but sends each line to a terminal at once. It's wide
    // so that nothing wraps its lines to fit.
    output: :terminal,
    rows: 24,
    columns: 4096,
    // Errors come separately, so that they can't land in the middle of an estimate.
    error: :pipe,
    // When the simulator ends, or the tuner does, all of its descendants are killed, even those
    // that have left its process group.
    group: :tree(0s),
    // Crashes are routine here, and their core dumps would fill the disk.
    limits: [exec.ResourceLimit { resource: :core, soft: 0, hard: 0 }],
  }

  command = exec.any_program(plan.simulator[0], plan.simulator[1..] + plan.arguments(choice.plate))
  started = exec.start(command, options)
  if not @processes.add(choice.plate, started, plan.time_limit, exec.StopOptions {
    signal: :kill,
  }) {
    panic("a plate that's running is never chosen")
  }

  @by_plate[choice.plate] = Run { choice, transcript: Transcript.new(plan.tone_names) }
}

// Waits until some simulator has written or ended, it's time to check their memory, or the task is
// canceled.
pub fn Runs.wait(edit self) {
  tasks.limit_waits(@next_memory_check - Clock.monotonic(), () => @processes.wait())
}

// Takes in what the simulators have written, and returns the next trial that has ended.
pub fn Runs.next_ended(edit self, plan: Plan) -> Trial? {
  // A trial is judged by how a simulator really ended.
  claim before Run.into_trial(_, _, status) {
    any Children<Plate>.next(_) returned event {
      event is some(:exited(_, ended)) and ended.status == status
    }
  }

  claim if succeeds and result is some(trial) {
    any Run.into_trial(_, _, _) returned made { made == trial }
  }

  while @processes.next() is some(event) {
    match event {
      :output(plate, bytes) => @by_plate[plate].transcript.add_output(bytes)
      :error(plate, bytes) => @by_plate[plate].transcript.add_errors(bytes)
      :writable(_) => panic("a simulator has no input")
      :exited(plate, result) => {
        run = @by_plate.swap_remove(plate) else panic("every process has a run")
        return run.into_trial(plan, result.status)
      }
    }
  }

  none
}

fn Run.into_trial(take self, plan: Plan, status: exec.ExitStatus) -> Trial {
  claim if succeeds { result.plate == @choice.plate }

  // Children gives these two statuses to whatever it has killed for the tuner.
  claim if succeeds and (@stop is not none or status is :timed_out | :canceled) {
    result.outcome is :stopped(_)
  }

  claim if succeeds and result.outcome is :finished(finish) {
    status is :exited(0) and any Transcript.finish(_) returned heard { heard == finish }
  }

  var said = take @transcript
  said.close()
  stop = if @stop is none and status is :timed_out { Stop.too_slow(plan.time_limit) } else { @stop }
  outcome = trials.outcome_of(stop, status, said.finish(), said.last_line())
    else fail CannotRun { reason: why_not_run(status) }

  Trial { plate: @choice.plate, outcome }
}

fn why_not_run(status: exec.ExitStatus) -> Text {
  match status {
    :failed(cause) => "{cause}"
    :not_runnable => "it isn't a program, or it's a script with no #! line"
    :needs_terminal => "it stopped to ask for input"
    :canceled => "it was interrupted"
    :exited(_) | :killed(_) | :timed_out | :too_large => panic("a run that began has an outcome")
  }
}

pub fn Runs.cut_hopeless_short(edit self, plan: Plan, rule: Cutoff) {
  claim before Children<Plate>.stop(_, plate) {
    (old @by_plate).get(plate) is some(run)
      and run.choice.may_be_cut_short
      and run.transcript.forecast() is some(forecast)
      and rule.is_hopeless(plan, forecast)
  }

  for plate, edit run in @by_plate {
    if run.stop is not none or not run.choice.may_be_cut_short { continue }
    if run.transcript.forecast() is some(forecast) and rule.is_hopeless(plan, forecast) {
      run.stop = :hopeless(forecast)
      @processes.stop(plate)
    }
  }
}

// Does nothing until the next check is due.
pub fn Runs.enforce_memory_limit(edit self, limit: Int) {
  if Clock.monotonic() < @next_memory_check { return }
  table = ProcessTable.read()
  for plate, edit run in @by_plate {
    child = @processes.child(plate) else continue
    if run.stop is none and memory.is_over_limit(table, Exec.pid(child), Process.pid(), limit) {
      run.stop = :too_large(limit)
      @processes.stop(plate)
    }
  }

  @next_memory_check = Clock.monotonic() + memory_check_interval
}

// Kills whatever is still running, and waits until it's gone. Those trials are forgotten.
pub fn Runs.abandon(edit self) {
  claim Children<Plate>.stop_all called

  @processes.stop_all()
  @by_plate.clear()
}
