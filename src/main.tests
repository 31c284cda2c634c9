// These tests run the real main on a simulated machine.
import exec { Script, ScriptStep }
import sim
import server/scenarios { CommandResult, read_file, run_command, start_command, write_file }
import ./pty { Pty, Ptys }
import ./scenes/plans { PlanFile, top, tops, write_plan }
import ./scenes/reports { events_in, no_license, reports_in }
import ./scenes/saved { finished_flat, in_doubt, saved_trials, write_trials }
import ./scenes/simulators { blowing_up, crashing, hanging, starts_of, steady }

// The simulated machine can't open a terminal by itself.
pub data Pipes {}

pub Pipes is Ptys {
  fn open(self) -> Ptys.open {
    match Exec.pipe() {
      :ok(reader, writer) => :ok(Pty { reader, writer })
      :failed(cause) => :failed(cause)
    }
  }
}

with Ptys = Pipes {}

pub const tune_command = "tune plan.json out"

pub fn with_tool(scene: fn()) {
  scenarios.run(main, autostart: false, files: [("/proc/uptime", "")], scene)
}

test "the search ends at the first plate that's on target, and leaves its map" with scenarios {
  with_tool(() => {
    write_plan(PlanFile { zones: top(2, 2.2), jobs: 3 })
    Exec.register("sim", hanging())
    Exec.register("sim", steady(100), ["top=2.10"])
    result = run_command(tune_command)
    expect result.exit_code == 0 and result.stdout.contains("top    2.10 mm")
    expect result.stderr
      == "trial 1  top=2.10  0.0 cents off, the best so far\nthe targets are met\n"
    expect read_file("out/map.txt") == result.stdout
    expect run_command("show plan.json out") == CommandResult { stdout: result.stdout }

    // There's nothing more to do.
    expect run_command(tune_command).stdout == result.stdout and Exec.calls.size == 3
  })
}

test "no more trials run at once than jobs, or in all than max_trials" with scenarios {
  with_tool(() => {
    write_plan(PlanFile { zones: top(2, 4), jobs: 3, max_trials: 5 })
    Exec.register("sim", steady(110, estimates: 20))
    tuner = start_command(tune_command)
    scenarios.wait(1s)
    expect Exec.calls.size == 3
    expect tuner.wait_for_exit(10s) == 1 and Exec.calls.size == 5 and saved_trials().size == 5
  })
}

test "a crash is retried once, and is never recommended" with scenarios {
  with_tool(() => {
    write_plan(PlanFile { zones: top(2, 2.4), jobs: 1, crash_radius_mm: 0.4 })
    Exec.register("sim", crashing())
    result = run_command(tune_command)
    expect result.exit_code == 1 and result.stdout.starts_with("No plate to recommend")
    expect Exec.calls.size == 2 and Exec.calls[0] == Exec.calls[1]
    expect result.stderr.ends_with("every plate has been tried or is forbidden\n")
  })
}

test "a trial that succeeds on retry, or that's killed at the time limit, forbids nothing"
    with scenarios {
  with_tool(() => {
    write_plan(PlanFile { zones: top(2, 2.4), jobs: 2, crash_radius_mm: 0.4 })
    Exec.register("sim", hanging())
    Exec.register("sim", steady(103), ["top=2.20"])
    Exec.register_once("sim", crashing(), ["top=2.20"])
    Exec.register_once("sim", crashing(), ["top=2.30"])
    result = run_command(tune_command)
    expect result.exit_code == 1 and result.stdout.contains("top    2.20 mm")
    expect result.stdout.ends_with(
      "1 finished, 0 cut short, 4 killed at a limit, 2 failed.\nRepeatable crashes: 0.\n"
    )

    // The search ends with a check, since the kills are in doubt.
    expect result.stderr.count("check  top=2.20  passed\n") == 1
    expect starts_of(Exec.calls, "top=2.20") == 3 and starts_of(Exec.calls, "top=2.30") == 2
  })
}

test "a simulator that prints in bold under tmux hasn't crashed" with scenarios {
  with_tool(() => {
    write_plan(PlanFile { zones: top(2, 2), jobs: 3 })
    Exec.register("sim", Script { steps: [:stdout("\u{1b}[1mfinal\u{1b}[m\u{f} tap=100\r\n")] })
    expect run_command(tune_command).stderr
      == "trial 1  top=2.00  0.0 cents off, the best so far\nthe targets are met\n"
  })
}

test "a plate is recommended only while it's on her steps" with scenarios {
  with_tool(() => {
    Exec.register("sim", steady(98))
    Exec.register("sim", steady(100), ["top=3.07"])
    write_plan(PlanFile { zones: top(3.07, 3.07), step_mm: 0.05, jobs: 1 })
    expect run_command(tune_command).exit_code == 0

    write_plan(PlanFile { zones: top(3, 3.2), step_mm: 0.25, jobs: 1 })
    expect run_command("show plan.json out") == CommandResult {
      exit_code: 1,
      stdout: "No plate to recommend: no trial within the plan's thicknesses and on its steps has finished.\n\n"
        + "Trials: 1 finished, 0 cut short, 0 killed at a limit, 0 failed.\nRepeatable crashes: 0.\n",
    }

    coarse = run_command(tune_command)
    expect coarse.exit_code == 1 and coarse.stdout.contains("top    3.00 mm  3.00 to 3.20")
    expect coarse.stdout.starts_with("Thickness map, from trial 2. It MISSES")
    expect reports_in(coarse.stderr) == ["trial 2  top=3.00  35.0 cents off, the best so far"]

    write_plan(PlanFile { zones: top(3, 3.2), step_mm: 0.01, jobs: 1 })
    fine = run_command("show plan.json out")
    expect fine.exit_code == 0 and fine.stdout.contains("top    3.07 mm  3.00 to 3.20")
    expect fine.stdout.contains("Trials: 2 finished")
  })
}

test "an interrupted search keeps what had ended, and goes on from there" with scenarios {
  with_tool(() => {
    write_plan(PlanFile { zones: top(2, 2.2), jobs: 3 })
    Exec.register("sim", steady(110, estimates: 50))
    Exec.register("sim", steady(105), ["top=2.00"])
    first = start_command(tune_command)
    scenarios.wait(2s)
    expect Exec.calls.size == 3
    expect run_command(tune_command)
      == CommandResult { exit_code: 2, stderr: "platetune: another tuner is using out\n" }
    shown = run_command("show plan.json out")
    expect shown.exit_code == 1 and shown.stdout.contains("top    2.00 mm")

    first.signal(:int)
    expect first.wait_for_exit(1s) == 130 and saved_trials().size == 1
    expect first.stdout() == shown.stdout and read_file("out/map.txt") == shown.stdout
    expect run_command(tune_command).stdout
      .contains("3 finished, 0 cut short, 0 killed at a limit, 0 failed")
    expect starts_of(Exec.calls, "top=2.00") == 1 and starts_of(Exec.calls, "top=2.10") == 2
  })
}

// How long a drawn test lets the tuner run before it does something to it.
pub type RunMs = Int where 1 <= it <= 2000

// How long the tuner is left paused or held.
type PauseMs = Int where 1 <= it <= 30_000
type Pauses = List<(RunMs, PauseMs)> where it.size <= 4

test "however it's paused, a trial gets all of its time and no more" (pauses: Pauses)
    with scenarios {
  set_time_limit(120s)

  // It measures the limit to a few milliseconds, so tasks mustn't be resumed late.
  sim.set_max_delay(0ms)
  with_tool(() => {
    write_plan(PlanFile { zones: top(2, 2.1), jobs: 3 })
    Exec.register("sim", hanging())
    tuner = start_command(tune_command)
    while Exec.calls.size < 2 { scenarios.wait(1ms) }
    var left = 10s
    for (run_ms, pause_ms) in pauses {
      scenarios.wait(Duration.from_ms(run_ms))
      left -= Duration.from_ms(run_ms)
      tuner.signal(:tstp)
      scenarios.wait(Duration.from_ms(pause_ms))
      tuner.signal(:cont)
    }

    scenarios.wait(left - 5ms)
    expect Exec.signals.is_empty()
    scenarios.wait(10ms)
    expect Exec.signals.has(:kill)
    expect tuner.wait_for_exit(1s) == 1 and tuner.stdout().contains("2 killed at a limit")
  })
}

// What a trial does during a hold, once it has printed its log.
type Turn = finishes | falls_over | improves | worsens
type LogLines = Int where 0 <= it <= 5000

test "whatever a trial prints during a hold, it's judged on all of that" (
  log_lines: LogLines,
  turn: Turn,
  hold_ms: PauseMs,
  is_stopped: Bool,
) with scenarios {
  set_time_limit(120s)
  (last_steps, code, expected): (List<ScriptStep>, Int, Text) = match turn {
    :finishes => ([:stdout("final tap=100")], 0, "0.0 cents off, the best so far")
    :falls_over => ([:stderr("no license\n")], 1, no_license)
    :improves => (
      [:stdout("estimate tap=100\n"), :sleep(35s), :stdout("final tap=100\n")],
      0,
      "0.0 cents off, the best so far",
    )
    :worsens => (
      [:stdout("estimate tap=200\n".repeat(3)), :sleep(35s)],
      0,
      "cut short, heading for 1200.0 cents off",
    )
  }

  with_tool(() => {
    // One that ends during the hold does so within its limit, though the hold may outlast that.
    write_plan(PlanFile {
      zones: top(2.5, 3.5),
      step_mm: 0.05,
      time_limit_seconds: if turn is :finishes | :falls_over { 10s } else { 60s },
      jobs: 2,
      max_trials: 7,
      check_after: 0,
      first_plates: tops([2.5, 2.6, 2.7, 2.8, 2.9, 3]),
    })

    // 150 Hz is hopeless once the sixth has finished, which is during the hold.
    for _ in 0..5 { Exec.register_once("sim", steady(160, estimates: 1)) }
    Exec.register_once("sim", Script { steps: [:sleep(2s), :stdout("final tap=120\n")] })
    first_steps: List<ScriptStep> = [
      :stdout("estimate tap=150\n".repeat(3)),
      :sleep(3s),
      :stdout("meshing\n".repeat(log_lines)),
    ]
    Exec.register_once("sim", Script { steps: first_steps + last_steps, code })

    // A save that hangs holds the tuner up just where an unread report does.
    tuner = start_command(tune_command)
    scenarios.wait(1500ms)
    if is_stopped { tuner.signal(:stop) } else { scenarios.set_disk_fault(:stalled("out")) }
    scenarios.wait(2500ms + Duration.from_ms(hold_ms))
    expect reports_in(tuner.stderr()).size == 5
    if is_stopped { tuner.signal(:cont) } else { scenarios.set_disk_fault(:ok) }

    expect tuner.wait_for_exit(40s) == if turn is :finishes | :improves { 0 } else { 1 }
    expect events_in(tuner.stderr()).count(line => line.ends_with(expected)) == 1
  })
}

test "a signal that also kills the simulators counts against no plate" with scenarios {
  with_tool(() => {
    write_plan(PlanFile { zones: top(2, 2.2), jobs: 3 })
    Exec.register("sim", Script { steps: [:sleep(1s)], code: 143 })
    tuner = start_command(tune_command)

    // The tuner hears of it just before they die, as they die, or just after.
    scenarios.wait(each(999ms, 1s, 1001ms, 1040ms))
    (signal, exit_code) = each((unix.SignalKind.int, 130), (:term, 143), (:hup, 129))
    tuner.signal(signal)
    expect tuner.wait_for_exit(1s) == exit_code
    expect tuner.stderr() == "interrupted, so run the same command to go on\n"
    expect Exec.calls.size == 3 and saved_trials().is_empty()
  })
}

test "a simulator that can't be started is no crash" with scenarios {
  with_tool(() => {
    write_plan(PlanFile { zones: top(2, 2.2), jobs: 3 })
    Exec.only_scripts = true
    expect run_command(tune_command) == CommandResult {
      exit_code: 2,
      stderr: "platetune: can't run the simulator: no such file or folder\n",
    }

    expect saved_trials().is_empty()
  })
}

test "running out of terminals is no crash" with scenarios {
  with_tool(() => {
    write_plan(PlanFile { zones: top(2, 2.2), jobs: 3 })
    Ptys.open.answer_next(:failed(:denied))
    result = run_command(tune_command)
    expect result.exit_code == 2
      and result.stderr.starts_with("platetune: can't run the simulator: ")
    expect Exec.calls.is_empty() and saved_trials().is_empty()
  })
}

test "a plan or a folder that's refused leaves map.txt alone" with scenarios {
  with_tool(() => {
    write_plan(PlanFile { zones: top(2, 2), jobs: 3 })
    Exec.register("sim", steady(100))
    map = run_command(tune_command).stdout

    changed = PlanFile { zones: top(3, 4), jobs: 1 }
    (plan_file, is_damaged) = each(
      (PlanFile { ..changed, zones: top(3, 1) }, false),
      (PlanFile { ..changed, simulator: ["another"] }, false),
      (changed, true),
    )

    write_plan(plan_file)
    if is_damaged { write_file("out/trials.json", "oops") }
    expect run_command(tune_command).exit_code == 2 and read_file("out/map.txt") == map
  })
}

test "a bad plan or damaged results stop it before anything runs" with scenarios {
  with_tool(() => {
    expect run_command(tune_command).exit_code == 2
    write_plan(PlanFile { zones: top(2, 1.9), jobs: 3 })
    expect run_command(tune_command) == CommandResult {
      exit_code: 2,
      stderr: "platetune: the plan has a mistake: zone top: min_mm is above max_mm\n",
    }

    write_plan(PlanFile { zones: top(2, 2.2), jobs: 3 })
    expect run_command("show plan.json out").exit_code == 2
    write_file("out/trials.json", "oops")
    expect run_command(tune_command).stderr.contains("it's damaged")
    expect read_file("out/trials.json") == "oops" and Exec.calls.is_empty()
  })
}

test "a check that blows up doesn't pass" with scenarios {
  with_tool(() => {
    write_plan(PlanFile { zones: top(2, 2.1), max_trials: 2, max_rechecks: 0 })
    write_trials([finished_flat(200), in_doubt(210)])
    Exec.register("sim", blowing_up())
    expect run_command(tune_command).stderr
      .ends_with("down: failed (no final tones: final tap=nan)\n")
  })
}

pub type Few = Int where 0 <= it <= 3

test "a plate whose simulation blew up after its final line isn't the one to carve" with scenarios {
  with_tool(() => {
    write_plan(PlanFile { zones: top(2, 4), jobs: 1, first_plates: tops([2, 3]) })
    Exec.register("sim", Script {
      steps: [:stdout("final tap=nan\nfinal tap=100\nfinal mesh saved\n")],
    })

    Exec.register("sim", blowing_up(), ["top=2.00"])
    result = run_command(tune_command)
    expect result.exit_code == 0 and result.stdout.starts_with("Thickness map, from trial 3. Every")
    expect result.stdout.contains("top    3.00 mm")
      and result.stdout.ends_with("2 failed.\nRepeatable crashes: 1.\n")
    expect reports_in(result.stderr)[0]
      == "trial 1  top=2.00  failed (no final tones: final tap=nan)"
  })
}

test "the toy prints its estimates and then its tones" with scenarios {
  with_tool(() => {
    result = run_command("toy --flakiness 0 upper=3 center=3 lower=3 flanks=3 edge=3")
    expect result.exit_code == 0 and result.stdout.count("estimate ") == toy.steps
    expect result.stdout.ends_with("\nfinal mode1=90.00 mode2=180.00 mode5=340.00\n")
  })
}

test "the toy falls over" with scenarios {
  with_tool(() => {
    torn = run_command("toy --flakiness 0 upper=3 center=4 lower=3 flanks=3 edge=3")
    expect torn.exit_code == 134 and not torn.stdout.contains("final")
    expect run_command("toy --flakiness 100 upper=3 center=3 lower=3 flanks=3 edge=3").exit_code
      == 1
    expect run_command("toy upper=3") == CommandResult {
      exit_code: 2,
      stderr: "platetune: the toy needs ZONE=MM for each of upper, center, lower, flanks, edge\n",
    }
  })
}
