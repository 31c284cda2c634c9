// Doubt, and the checks that clear it.
import exec { Script }
import server/scenarios { run_command, start_command }
import ../main { Pipes, tune_command, with_tool }
import ../pty { Ptys }
import ./plans { PlanFile, top, write_plan }
import ./reports { events_in, no_license }
import ./saved { finished_flat, in_doubt, saved_doubts, saved_trials, write_trials }
import ./simulators { crashing, hanging, starts_of, steady, unlicensed }

with Ptys = Pipes {}

test "doubt is saved, and only a trial that started later clears it" with scenarios {
  with_tool(() => {
    write_plan(PlanFile { zones: top(2, 2.2), jobs: 2 })
    Exec.register_once("sim", crashing())
    Exec.register_once("sim", steady(105, estimates: 10))
    Exec.register("sim", hanging())
    first = start_command(tune_command)
    scenarios.wait(2s)
    first.signal(:kill)
    expect saved_trials().size == 2 and saved_doubts() == 1

    Exec.register_once("sim", steady(100))
    expect run_command(tune_command).exit_code == 0 and saved_doubts() == 0
  })
}

test "a crash stands if the last check passes, whose tones count for nothing" with scenarios {
  with_tool(() => {
    write_plan(PlanFile {
      zones: top(2, 2.1),
      jobs: 1,
      crash_radius_mm: 0,
      max_trials: each(3, 200),
    })

    write_trials([finished_flat(200)])
    Exec.register("sim", crashing(), ["top=2.10"])
    Exec.register("sim", steady(100), ["top=2.00"])
    result = run_command(tune_command)
    expect result.stderr.lines()[3] == "check  top=2.00  passed" and Exec.calls.size == 3
    expect result.exit_code == 1 and result.stdout.contains("tap     98.0 Hz")
    expect result.stdout.ends_with(
      "1 finished, 0 cut short, 0 killed at a limit, 2 failed.\nRepeatable crashes: 1.\n"
    )

    // Nothing is in doubt any more.
    expect run_command(tune_command).stdout == result.stdout and Exec.calls.size == 3
  })
}

test "there's no last check with check_after at 0, or with the only finished plate forbidden"
    with scenarios {
  with_tool(() => {
    write_plan(
      each(
        PlanFile { zones: top(2, 2.1), check_after: 0, crash_radius_mm: 0 },
        PlanFile { zones: top(2, 2.1), crash_radius_mm: 0.1 },
      )
    )

    write_trials([finished_flat(200)])
    Exec.register("sim", crashing())
    result = run_command(tune_command)
    expect result.exit_code == 1 and result.stdout.ends_with("Repeatable crashes: 1.\n")
    expect starts_of(Exec.calls, "top=2.00") == 0
  })
}

test "no trial starts during a check, which is made again if enough fail meanwhile" with scenarios {
  with_tool(() => {
    write_plan(PlanFile { zones: top(2, 4), jobs: 3, check_after: 1, max_trials: 5 })
    write_trials([finished_flat(200)])
    for script in [unlicensed(), unlicensed(after: 1s), steady(105, estimates: 15)] {
      Exec.register_once("sim", script)
    }

    for script in [steady(98, estimates: 20), steady(98), steady(106)] {
      Exec.register_once("sim", script)
    }

    expect events_in(run_command(tune_command).stderr)[1..] == [
      "trial 2 {no_license}",
      "trial 3 {no_license}",
      "trial 4 84.5 cents off",
      "check  top=2.00  passed",
      "check  top=2.00  passed",
      "trial 5 100.9 cents off",
      "max_trials is used up, so raise it to go on",
    ]
  })
}

test "a running trial can supply the plate to check with" with scenarios {
  with_tool(() => {
    write_plan(PlanFile { zones: top(2, 2.1), jobs: 2, check_after: 1 })
    Exec.register_once("sim", unlicensed(), ["top=2.10"])
    Exec.register("sim", steady(100), ["top=2.10"])
    Exec.register("sim", steady(98), ["top=2.00"])
    expect events_in(run_command(tune_command).stderr) == [
      "trial 1 {no_license}",
      "trial 2 35.0 cents off, the best so far",
      "check  top=2.00  passed",
      "trial 3 0.0 cents off, the best so far",
      "the targets are met",
    ]
  })
}

test "a check is never cut short" with scenarios {
  with_tool(() => {
    write_plan(PlanFile { zones: top(2, 4), jobs: 1, max_trials: 6 })
    for script in List.filled(5, steady(102)) + [unlicensed(), steady(150, estimates: 50)] {
      Exec.register_once("sim", script)
    }

    expect run_command(tune_command).stderr.contains("  passed\n") and Exec.signals.is_empty()
  })
}

test "a signal that also kills a check begins no outage" with scenarios {
  with_tool(() => {
    write_plan(PlanFile { zones: top(2, 2.1), max_trials: 2 })
    write_trials([finished_flat(200), in_doubt(210)])
    Exec.register("sim", Script { steps: [:sleep(1s)], code: 143 })
    tuner = start_command(tune_command)
    scenarios.wait(each(999ms, 1s, 1001ms, 1040ms))
    tuner.signal(:term)
    expect tuner.wait_for_exit(1s) == 143 and Exec.calls == [["sim", "top=2.00"]]
    expect tuner.stdout().ends_with("1 failed.\nRepeatable crashes: 0.\n")
  })
}
