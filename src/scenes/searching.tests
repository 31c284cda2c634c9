// Which plates are run, when the search ends, and which plate it recommends.
import exec { Script }
import server/scenarios { CommandResult, read_file, run_command, start_command }
import ../main { Pipes, tune_command, with_tool }
import ../pty { Ptys }
import ./plans { PlanFile, top, write_plan }
import ./reports { reports_in }
import ./saved { saved_trials }
import ./simulators { crashing, hanging, starts_of, steady }

with Ptys = Pipes {}

test "the search ends at the first plate that's on target, and leaves its map" with scenarios {
  with_tool(() => {
    write_plan(PlanFile { zones: top(2, 2.2), jobs: 3 })
    Exec.register("sim", hanging())
    Exec.register("sim", steady(100), ["top=2.10"])
    result = run_command(tune_command)
    expect result.exit_code == 0 and result.stdout.contains("top    2.10 mm")
    expect result.stderr
      == "trial 1  top=2.10  0.0 cents off, the best so far\nthe targets are met\n"
    expect read_file("out/map.txt") == result.stdout
    expect run_command("show plan.json out") == CommandResult { stdout: result.stdout }

    // There's nothing more to do.
    expect run_command(tune_command).stdout == result.stdout and Exec.calls.size == 3
  })
}

test "no more trials run at once than jobs, or in all than max_trials" with scenarios {
  with_tool(() => {
    write_plan(PlanFile { zones: top(2, 4), jobs: 3, max_trials: 5 })
    Exec.register("sim", steady(110, estimates: 20))
    tuner = start_command(tune_command)
    scenarios.wait(1s)
    expect Exec.calls.size == 3
    expect tuner.wait_for_exit(10s) == 1 and Exec.calls.size == 5 and saved_trials().size == 5
  })
}

test "a crash is retried once, and is never recommended" with scenarios {
  with_tool(() => {
    write_plan(PlanFile { zones: top(2, 2.4), jobs: 1, crash_radius_mm: 0.4 })
    Exec.register("sim", crashing())
    result = run_command(tune_command)
    expect result.exit_code == 1 and result.stdout.starts_with("No plate to recommend")
    expect Exec.calls.size == 2 and Exec.calls[0] == Exec.calls[1]
    expect result.stderr.ends_with("every plate has been tried or is forbidden\n")
  })
}

test "a trial that succeeds on retry, or that's killed at the time limit, forbids nothing"
    with scenarios {
  with_tool(() => {
    write_plan(PlanFile { zones: top(2, 2.4), jobs: 2, crash_radius_mm: 0.4 })
    Exec.register("sim", hanging())
    Exec.register("sim", steady(103), ["top=2.20"])
    Exec.register_once("sim", crashing(), ["top=2.20"])
    Exec.register_once("sim", crashing(), ["top=2.30"])
    result = run_command(tune_command)
    expect result.exit_code == 1 and result.stdout.contains("top    2.20 mm")
    expect result.stdout.ends_with(
      "1 finished, 0 cut short, 4 killed at a limit, 2 failed.\nRepeatable crashes: 0.\n"
    )

    // The search ends with a check, since the kills are in doubt.
    expect result.stderr.count("check  top=2.20  passed\n") == 1
    expect starts_of(Exec.calls, "top=2.20") == 3 and starts_of(Exec.calls, "top=2.30") == 2
  })
}

test "a plate runs again once its time limit is raised, but not with another simulator"
    with scenarios {
  with_tool(() => {
    one_plate = PlanFile { zones: top(3, 3), jobs: 1 }
    write_plan(PlanFile { ..one_plate, time_limit_seconds: 500ms })
    Exec.register("sim", Script { steps: [:stdout("final tap=100\n"), :sleep(2s)] })
    first = run_command(tune_command)
    expect first.exit_code == 1 and first.stderr.contains("killed at the time limit")
    expect first.stdout == """
      No plate to recommend: no trial within the plan's thicknesses and on its steps has finished.

      Trials: 0 finished, 0 cut short, 1 killed at a limit, 0 failed.
      Repeatable crashes: 0.

      """

    write_plan(PlanFile { ..one_plate, time_limit_seconds: 8s })
    second = run_command(tune_command)
    expect second.exit_code == 0 and second.stderr.starts_with("resuming after 1 trial\n")
    expect second.stdout == """
      Thickness map, from trial 2. Every tone is within the tolerance of 5.0 cents.

      Zone  Carve to       Allowed
      top    3.00 mm  3.00 to 3.00

      Tone  Simulated    Target  Cents
      tap    100.0 Hz  100.0 Hz   +0.0

      Trials: 1 finished, 0 cut short, 1 killed at a limit, 0 failed.
      Repeatable crashes: 0.

      """

    write_plan(PlanFile { ..one_plate, simulator: ["other"] })
    third = run_command(tune_command)
    expect third.exit_code == 2 and third.stdout.is_empty()
    expect third.stderr.ends_with("it's for the simulator `sim`, so use another folder\n")
  })
}

test "a plate is recommended only while it's on her steps" with scenarios {
  with_tool(() => {
    Exec.register("sim", steady(98))
    Exec.register("sim", steady(100), ["top=3.07"])
    write_plan(PlanFile { zones: top(3.07, 3.07), step_mm: 0.05, jobs: 1 })
    expect run_command(tune_command).exit_code == 0

    write_plan(PlanFile { zones: top(3, 3.2), step_mm: 0.25, jobs: 1 })
    expect run_command("show plan.json out") == CommandResult {
      exit_code: 1,
      stdout: "No plate to recommend: no trial within the plan's thicknesses and on its steps has finished.\n\n"
        + "Trials: 1 finished, 0 cut short, 0 killed at a limit, 0 failed.\nRepeatable crashes: 0.\n",
    }

    coarse = run_command(tune_command)
    expect coarse.exit_code == 1 and coarse.stdout.contains("top    3.00 mm  3.00 to 3.20")
    expect coarse.stdout.starts_with("Thickness map, from trial 2. It MISSES")
    expect reports_in(coarse.stderr) == ["trial 2  top=3.00  35.0 cents off, the best so far"]

    write_plan(PlanFile { zones: top(3, 3.2), step_mm: 0.01, jobs: 1 })
    fine = run_command("show plan.json out")
    expect fine.exit_code == 0 and fine.stdout.contains("top    3.07 mm  3.00 to 3.20")
    expect fine.stdout.contains("Trials: 2 finished")
  })
}
