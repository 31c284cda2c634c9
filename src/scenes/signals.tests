// Ctrl-C, Ctrl-Z and holds.
import exec { Script, ScriptStep }
import sim
import unix
import server/scenarios { CommandResult, read_file, run_command, start_command }
import ../main { Pipes, RunMs, tune_command, with_tool }
import ../pty { Ptys }
import ./plans { PlanFile, top, tops, write_plan }
import ./reports { events_in, no_license, reports_in }
import ./saved { saved_trials }
import ./simulators { hanging, starts_of, steady }

with Ptys = Pipes {}

test "an interrupted search keeps what had ended, and goes on from there" with scenarios {
  with_tool(() => {
    write_plan(PlanFile { zones: top(2, 2.2), jobs: 3 })
    Exec.register("sim", steady(110, estimates: 50))
    Exec.register("sim", steady(105), ["top=2.00"])
    first = start_command(tune_command)
    scenarios.wait(2s)
    expect Exec.calls.size == 3
    expect run_command(tune_command)
      == CommandResult { exit_code: 2, stderr: "platetune: another tuner is using out\n" }
    shown = run_command("show plan.json out")
    expect shown.exit_code == 1 and shown.stdout.contains("top    2.00 mm")

    first.signal(:int)
    expect first.wait_for_exit(1s) == 130 and saved_trials().size == 1
    expect first.stdout() == shown.stdout and read_file("out/map.txt") == shown.stdout
    expect run_command(tune_command).stdout
      .contains("3 finished, 0 cut short, 0 killed at a limit, 0 failed")
    expect starts_of(Exec.calls, "top=2.00") == 1 and starts_of(Exec.calls, "top=2.10") == 2
  })
}

test "a signal that also kills the simulators counts against no plate" with scenarios {
  with_tool(() => {
    write_plan(PlanFile { zones: top(2, 2.2), jobs: 3 })
    Exec.register("sim", Script { steps: [:sleep(1s)], code: 143 })
    tuner = start_command(tune_command)

    // The tuner hears of it just before they die, as they die, or just after.
    scenarios.wait(each(999ms, 1s, 1001ms, 1040ms))
    (signal, exit_code) = each((unix.SignalKind.int, 130), (:term, 143), (:hup, 129))
    tuner.signal(signal)
    expect tuner.wait_for_exit(1s) == exit_code
    expect tuner.stderr() == "interrupted, so run the same command to go on\n"
    expect Exec.calls.size == 3 and saved_trials().is_empty()
  })
}

// How long the tuner is left paused or held.
type PauseMs = Int where 1 <= it <= 30_000
type Pauses = List<(RunMs, PauseMs)> where it.size <= 4

test "however it's paused, a trial gets all of its time and no more" (pauses: Pauses)
    with scenarios {
  set_time_limit(120s)

  // It measures the limit to a few milliseconds, so tasks mustn't be resumed late.
  sim.set_max_delay(0ms)
  with_tool(() => {
    write_plan(PlanFile { zones: top(2, 2.1), jobs: 3 })
    Exec.register("sim", hanging())
    tuner = start_command(tune_command)
    while Exec.calls.size < 2 { scenarios.wait(1ms) }
    var left = 10s
    for (run_ms, pause_ms) in pauses {
      scenarios.wait(Duration.from_ms(run_ms))
      left -= Duration.from_ms(run_ms)
      tuner.signal(:tstp)
      scenarios.wait(Duration.from_ms(pause_ms))
      tuner.signal(:cont)
    }

    scenarios.wait(left - 5ms)
    expect Exec.signals.is_empty()
    scenarios.wait(10ms)
    expect Exec.signals.has(:kill)
    expect tuner.wait_for_exit(1s) == 1 and tuner.stdout().contains("2 killed at a limit")
  })
}

// What a trial does during a hold, once it has printed its log.
type Turn = finishes | falls_over | improves | worsens
type LogLines = Int where 0 <= it <= 5000

test "whatever a trial prints during a hold, it's judged on all of that" (
  log_lines: LogLines,
  turn: Turn,
  hold_ms: PauseMs,
  is_stopped: Bool,
) with scenarios {
  set_time_limit(120s)
  (last_steps, code, expected): (List<ScriptStep>, Int, Text) = match turn {
    :finishes => ([:stdout("final tap=100")], 0, "0.0 cents off, the best so far")
    :falls_over => ([:stderr("no license\n")], 1, no_license)
    :improves => (
      [:stdout("estimate tap=100\n"), :sleep(35s), :stdout("final tap=100\n")],
      0,
      "0.0 cents off, the best so far",
    )
    :worsens => (
      [:stdout("estimate tap=200\n".repeat(3)), :sleep(35s)],
      0,
      "cut short, heading for 1200.0 cents off",
    )
  }

  with_tool(() => {
    // One that ends during the hold does so within its limit, though the hold may outlast that.
    write_plan(PlanFile {
      zones: top(2.5, 3.5),
      step_mm: 0.05,
      time_limit_seconds: if turn is :finishes | :falls_over { 10s } else { 60s },
      jobs: 2,
      max_trials: 7,
      check_after: 0,
      first_plates: tops([2.5, 2.6, 2.7, 2.8, 2.9, 3]),
    })

    // 150 Hz is hopeless once the sixth has finished, which is during the hold.
    for _ in 0..5 { Exec.register_once("sim", steady(160, estimates: 1)) }
    Exec.register_once("sim", Script { steps: [:sleep(2s), :stdout("final tap=120\n")] })
    first_steps: List<ScriptStep> = [
      :stdout("estimate tap=150\n".repeat(3)),
      :sleep(3s),
      :stdout("meshing\n".repeat(log_lines)),
    ]
    Exec.register_once("sim", Script { steps: first_steps + last_steps, code })

    // A save that hangs holds the tuner up just where an unread report does.
    tuner = start_command(tune_command)
    scenarios.wait(1500ms)
    if is_stopped { tuner.signal(:stop) } else { scenarios.set_disk_fault(:stalled("out")) }
    scenarios.wait(2500ms + Duration.from_ms(hold_ms))
    expect reports_in(tuner.stderr()).size == 5
    if is_stopped { tuner.signal(:cont) } else { scenarios.set_disk_fault(:ok) }

    expect tuner.wait_for_exit(40s) == if turn is :finishes | :improves { 0 } else { 1 }
    expect events_in(tuner.stderr()).count(line => line.ends_with(expected)) == 1
  })
}
