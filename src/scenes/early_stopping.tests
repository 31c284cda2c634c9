// Which trials are cut short.
import exec { Script }
import server/scenarios { run_command }
import ../main { Pipes, tune_command, with_tool }
import ../pty { Ptys }
import ./plans { PlanFile, top, write_plan }
import ./saved { finished_flat, write_trials }
import ./simulators { slow_starter, steady }

with Ptys = Pipes {}

test "hopeless trials are cut short, apart from one in ten" with scenarios {
  with_tool(() => {
    write_plan(PlanFile { zones: top(2, 4), jobs: 1, max_trials: 15 })
    Exec.register("sim", steady(150, estimates: 50))
    for _ in 0..5 { Exec.register_once("sim", steady(102)) }
    result = run_command(tune_command)
    expect result.stdout.contains("6 finished, 9 cut short, 0 killed at a limit, 0 failed.")
    expect result.stderr.ends_with("max_trials is used up, so raise it to go on\n")
    expect Exec.calls.size == 15
  })
}

test "a simulator that prints no estimates is never cut short" with scenarios {
  with_tool(() => {
    write_plan(PlanFile { zones: top(2, 4), jobs: 1, max_trials: 8 })
    for _ in 0..5 { Exec.register_once("sim", steady(102)) }
    Exec.register("sim", Script {
      steps: [:stdout("tap=150\n"), :sleep(5s), :stdout("final tap=150\n")],
    })

    expect run_command(tune_command).stdout.contains("8 finished, 0 cut short")
  })
}

test "a slow starter that finishes during a search protects the ones after it" with scenarios {
  with_tool(() => {
    write_plan(PlanFile { zones: top(2, 4), jobs: 1, max_trials: 12 })
    for _ in 0..5 { Exec.register_once("sim", steady(102)) }

    // Five are cut short. The eleventh runs in full, and shows that the twelfth may yet win.
    for _ in 0..6 { Exec.register_once("sim", slow_starter(103)) }
    Exec.register("sim", slow_starter(100))
    result = run_command(tune_command)
    expect result.exit_code == 0 and result.stdout.starts_with("Thickness map, from trial 12.")
    expect result.stdout.contains("7 finished, 5 cut short")
  })
}

test "a slow starter protects a trial that's already running" with scenarios {
  with_tool(() => {
    write_plan(PlanFile { zones: top(2, 4), jobs: 2, max_trials: 7 })
    for _ in 0..5 { Exec.register_once("sim", steady(102)) }

    // The sixth jumps before it could be judged, while the seventh is still meshing.
    Exec.register_once("sim", Script { steps: [:stdout("estimate tap=150\nfinal tap=103\n")] })
    Exec.register("sim", slow_starter(100))
    result = run_command(tune_command)
    expect result.exit_code == 0 and result.stdout.contains("7 finished, 0 cut short")
  })
}

test "a resumed search cuts trials short by what the earlier ones showed" with scenarios {
  with_tool(() => {
    write_plan(PlanFile { zones: top(2, 4), jobs: 1, max_trials: 5 })
    Exec.register("sim", steady(102))
    expect run_command(tune_command).stdout.contains("5 finished, 0 cut short")

    write_plan(PlanFile { zones: top(2, 4), jobs: 1, max_trials: 6 })
    Exec.register_once("sim", steady(150, estimates: 50))
    expect run_command(tune_command).stdout.contains("5 finished, 1 cut short")
  })
}

test "one saved trial that wandered far protects a slow starter in a resumed search"
    with scenarios {
  with_tool(() => {
    write_plan(PlanFile { zones: top(2.5, 2.75), step_mm: 0.05, jobs: 1 })
    write_trials([250, 255, 260, 265, 270].map(thickness => {
      finished_flat(thickness, wander: List.filled(5, if thickness == 260 { 40_000 } else { 0 }))
    }))

    Exec.register("sim", slow_starter(100))
    result = run_command(tune_command)
    expect result.exit_code == 0 and result.stdout == """
      Thickness map, from trial 6. Every tone is within the tolerance of 5.0 cents.

      Zone  Carve to       Allowed
      top    2.75 mm  2.50 to 2.75

      Tone  Simulated    Target  Cents
      tap    100.0 Hz  100.0 Hz   +0.0

      Trials: 6 finished, 0 cut short, 0 killed at a limit, 0 failed.
      Repeatable crashes: 0.

      """
  })
}
