// Compares the tuner's checks and outages with a model, on drawn runs.
import exec { Script }
import sim
import server/scenarios { read_file, start_command }
import ../main { Few, Pipes, tune_command, with_tool }
import ../pty { Ptys }
import ./plans { PlanFile, top, write_plan }
import ./reports
import ./saved { saved_doubts }
import ./simulators { hanging, unlicensed }

with Ptys = Pipes {}

// The rules for outages, in words that share nothing with the tuner's code. One run ends each
// second, rechecks take no time to come, and there are always more plates, none of which a crash
// could keep from a check.
data Model {
  jobs: Int,
  check_after: Int,
  max_trials: Int,
  rechecks_left: Int,
  second: Int = 0,
  scripts: List<Script> = [],
  running: List<ModelRun> = [],
  doubts: List<Int> = [],  // when each of those trials ended
  finished: Int = 0,
  failed: Int = 0,
  set_aside: Int = 0,
  owes_check: Bool = false,
  is_outage: Bool = false,
  reports: List<Text> = [],
  exit_code: Int? = none,
}

data ModelRun { script: Size, began: Int, is_check: Bool }

fn Model.start(edit self, is_check: Bool) {
  @running.push(ModelRun { script: @scripts.size, began: @second, is_check })
  @scripts.push(hanging())
}

fn Model.set_doubts_aside(edit self) {
  if @doubts.is_empty() { return }
  @reports.push("outage: {@doubts.size}")
  @set_aside += @doubts.size
  @failed -= @doubts.size
  @doubts.clear()
}

fn Model.start_what_it_can(edit self) {
  if @running.any(run => run.is_check) { return }
  if @doubts.size >= @check_after > 0 { @owes_check = true }
  if @is_outage {
    if @rechecks_left > 0 { @start(is_check: true) }
    @rechecks_left -= 1
  } else if @owes_check {
    if @finished > 0 { @start(is_check: true) }
  } else {
    while @running.size < @jobs and @finished + @failed + @running.size < @max_trials {
      @start(is_check: false)
    }

    if @running.is_empty() and @check_after > 0 and @doubts.size > 0 and @finished > 0 {
      @start(is_check: true)
    }
  }

  if not @running.is_empty() { return }
  @exit_code = if @is_outage or @owes_check { 2 } else { 1 }
  if @owes_check { @set_doubts_aside() }
}

fn Model.end_one(edit self, pick: Int, finishes: Bool) {
  @second += 1
  run = @running.remove(pick % @running.size)
  length = 1s * (@second - run.began)
  finishing = Script { steps: [:sleep(length), :stdout("final tap=105\n")] }
  @scripts[run.script] = if finishes { finishing } else { unlicensed(after: length) }
  if finishes { @doubts.retain(ended => ended > run.began) }
  if run.is_check {
    @owes_check = false
    @is_outage = not finishes
  } else if finishes {
    @finished += 1
  } else {
    @failed += 1
    @doubts.push(@second)
  }

  name = if run.is_check { "check" } else { "trial {@finished + @failed + @set_aside}" }
  @reports.push("{name} {if finishes { "finished" } else { "failed" }}")
  if @is_outage { @set_doubts_aside() }
}

// A report in the model's words.
fn gist(line: Str) -> Text? {
  how = if line.contains("no license") { "failed" } else { "finished" }
  match line.words().list() {
    ["trial", number, ..] => "trial {number} {how}"
    ["check", ..] => "check {how}"
    ["outage:", count, ..] => "outage: {count}"
    else => none
  }
}

type Endings = List<(Few, Bool)> where it.size <= 14

test "however trials and checks end, the tuner agrees with the model" (
  endings: Endings,
  more_jobs: Few,
  check_after: Few,
  rechecks_left: Few,
  is_short: Bool,
) with scenarios {
  set_time_limit(120s)
  sim.set_max_delay(0ms)
  max_trials = if is_short { 4 } else { 20 }
  var model = Model { jobs: 1 + more_jobs, check_after, max_trials, rechecks_left }
  model.start_what_it_can()
  for (pick, finishes) in endings {
    if model.exit_code is not none { break }
    model.end_one(pick, finishes)
    model.start_what_it_can()
  }

  with_tool(() => {
    write_plan(PlanFile {
      zones: top(2, 9),
      time_limit_seconds: 1h,
      crash_radius_mm: 0,
      jobs: model.jobs,
      max_trials,
      check_after,
      recheck_seconds: 1ms,
      max_rechecks: rechecks_left,
    })

    for script in model.scripts { Exec.register_once("sim", script) }
    tuner = start_command(tune_command)

    // Each failure is held for 50 ms, which puts the tuner a little behind the model.
    scenarios.wait(1s * model.second + 900ms)
    if model.exit_code is none { tuner.signal(:int) }
    expect tuner.wait_for_exit(1s) == (model.exit_code else 130)
    expect tuner.stderr().lines().filter_map(gist) == model.reports
    expect Exec.calls.size == model.scripts.size and saved_doubts() == model.doubts.size
    expect read_file("out/map.txt") is some(map)
      and map.contains(
        "{model.finished} finished, 0 cut short, 0 killed at a limit, {model.failed} failed."
      )
  })
}
