// A simulator that's down: setting trials aside, rechecking, giving up and resuming.
import sim
import server/scenarios { read_file, run_command, start_command, write_file }
import ../main { Pipes, tune_command, with_tool }
import ../pty { Ptys }
import ./plans { PlanFile, top, write_plan }
import ./reports { events_in, no_license }
import ./saved { finished_flat, in_doubt, saved_trials, write_trials }
import ./simulators { hanging, steady, unlicensed }

with Ptys = Pipes {}

const down = "platetune: the simulator seems to be down: {no_license}"

test "a check that doesn't pass sets aside the doubts, and the trouble that follows"
    with scenarios {
  with_tool(() => {
    write_plan(PlanFile { zones: top(2, 4), jobs: 3, check_after: 1, max_rechecks: 0 })
    write_trials([finished_flat(200)])
    for script in [unlicensed(), steady(105, estimates: 15), hanging(), unlicensed()] {
      Exec.register_once("sim", script)
    }

    result = run_command(tune_command)
    expect result.exit_code == 2 and result.stdout.is_empty() and Exec.calls.size == 4
    expect events_in(result.stderr)[1..] == [
      "trial 2 {no_license}",
      "check  top=2.00  {no_license}",
      "outage: 1 trial set aside",
      "trial 3 84.5 cents off",
      "trial 4 killed at the time limit",
      "outage: 1 trial set aside",
      "platetune: the simulator seems to be down: killed at the time limit",
    ]

    shown = run_command("show plan.json out").stdout
    expect read_file("out/map.txt") == shown
      and shown.ends_with(
        "2 finished, 0 cut short, 0 killed at a limit, 0 failed.\nRepeatable crashes: 0.\n"
          + "Set aside in outages: 2.\n"
      )
  })
}

test "a check that can't be started is an error, and begins no outage" with scenarios {
  with_tool(() => {
    write_plan(PlanFile { zones: top(2, 2.1), max_trials: 2 })
    write_trials([finished_flat(200), in_doubt(210)])
    Ptys.open.answer_next(:failed(:denied))
    result = run_command(tune_command)
    expect result.exit_code == 2 and result.stderr.contains("can't run the simulator: ")
    expect saved_trials() == [finished_flat(200), in_doubt(210)]
  })
}

test "the search rides out an outage, which uses up no trials" with scenarios {
  with_tool(() => {
    write_plan(PlanFile {
      zones: top(2, 2.1),
      jobs: 1,
      crash_radius_mm: 0,
      check_after: 2,
      max_trials: 3,
    })

    write_trials([finished_flat(200)])
    for _ in 0..4 { Exec.register_once("sim", unlicensed()) }
    Exec.register("sim", steady(98), ["top=2.00"])
    Exec.register("sim", steady(100), ["top=2.10"])
    result = run_command(tune_command)
    expect events_in(result.stderr)[1..] == [
      "trial 2 {no_license}",
      "trial 3 crashed again, so nearby plates are forbidden (exit code 1: no license)",
      "check  top=2.00  {no_license}",
      "outage: 2 trials set aside",
      "check  top=2.00  {no_license}",
      "check  top=2.00  passed",
      "trial 4 0.0 cents off, the best so far",
      "the targets are met",
    ]

    expect result.exit_code == 0
      and result.stdout.ends_with(
        "2 finished, 0 cut short, 0 killed at a limit, 0 failed.\nRepeatable crashes: 0.\n"
          + "Set aside in outages: 2.\n"
      )
  })
}

test "a simulator that hangs for a while is ridden out too, even at the last check" with scenarios {
  with_tool(() => {
    write_plan(PlanFile { zones: top(2, 2.1), jobs: 1 })
    write_trials([finished_flat(200)])
    for _ in 0..2 { Exec.register_once("sim", hanging()) }
    Exec.register("sim", steady(100))
    expect events_in(run_command(tune_command).stderr)[1..] == [
      "trial 2 killed at the time limit",
      "check  top=2.00  killed at the time limit",
      "outage: 1 trial set aside",
      "check  top=2.00  passed",
      "trial 3 0.0 cents off, the best so far",
      "the targets are met",
    ]
  })
}

test "each recheck comes recheck_seconds after the last check, until none are left" with scenarios {
  sim.set_max_delay(0ms)
  with_tool(() => {
    write_plan(PlanFile {
      zones: top(2, 2.1),
      crash_radius_mm: 0,
      recheck_seconds: 2030ms,
      max_rechecks: 2,
    })

    write_trials([finished_flat(200), in_doubt(210), in_doubt(210)])
    Exec.register("sim", unlicensed())
    tuner = start_command(tune_command)
    for checks in 1..=3 {
      while tuner.stderr().count("check  ") < checks { scenarios.wait(1ms) }
      if checks == 3 { break }
      scenarios.wait(2025ms)
      expect Exec.calls.size == checks
      scenarios.wait(10ms)
      expect Exec.calls.size == checks + 1
    }

    expect tuner.wait_for_exit(100ms) == 2 and tuner.stdout().is_empty()
    expect tuner.stderr().ends_with("{down}\n") and Exec.calls.size == 3
    expect run_command("show plan.json out").stdout.ends_with("Set aside in outages: 2.\n")
  })
}

test "max_rechecks is for all of a run's outages together" with scenarios {
  with_tool(() => {
    write_plan(PlanFile { zones: top(2, 2.1), check_after: 1, max_rechecks: 1 })
    write_trials([finished_flat(200)])
    for script in [unlicensed(), unlicensed(), steady(98)] { Exec.register_once("sim", script) }
    Exec.register("sim", unlicensed())
    expect run_command(tune_command).stderr.ends_with("{down}\n") and Exec.calls.size == 5

    // The next run has a trial, a check and a recheck of its own.
    expect run_command(tune_command).exit_code == 2 and Exec.calls.size == 8
  })
}

test "meeting the targets ends the search during a check, an outage or the last wait"
    with scenarios {
  with_tool(() => {
    write_plan(PlanFile { zones: top(2, 4), check_after: 1, max_rechecks: each(0, 1) })
    write_trials([finished_flat(200)])
    for script in [unlicensed(), steady(100, estimates: 20), each(unlicensed(), hanging())] {
      Exec.register_once("sim", script)
    }

    tuner = start_command(tune_command)
    expect tuner.wait_for_exit(3s) == 0 and Exec.calls.size == 3
  })
}

test "a signal ends the wait for a recheck, and what was set aside stays so" with scenarios {
  with_tool(() => {
    write_plan(PlanFile { zones: top(2, 2.1), crash_radius_mm: 0 })
    write_trials([finished_flat(200), in_doubt(210), in_doubt(210)])
    Exec.register("sim", unlicensed())
    tuner = start_command(tune_command)
    scenarios.wait(5s)
    tuner.signal(:int)
    expect tuner.wait_for_exit(1s) == 130 and tuner.stdout().ends_with("outages: 2.\n")

    write_plan(PlanFile { zones: top(2, 2.1), check_after: 0 })
    Exec.register_once("sim", steady(100))
    expect run_command(tune_command).stdout.starts_with("Thickness map, from trial 4. Every")
  })
}

test "with nothing to check with, it sets the doubts aside and stops" with scenarios {
  with_tool(() => {
    write_plan(PlanFile {
      zones: top(2, 4),
      jobs: 1,
      crash_radius_mm: 0,
      max_trials: each(10, 200),
    })

    Exec.register("sim", unlicensed())
    result = run_command(tune_command)
    expect result.exit_code == 2 and result.stdout.is_empty() and Exec.calls.size == 10
    expect result.stderr.ends_with("outage: 10 trials set aside\n{down}\n")
    expect run_command("show plan.json out").stdout.ends_with(
      "0 finished, 0 cut short, 0 killed at a limit, 0 failed.\nRepeatable crashes: 0.\n"
        + "Set aside in outages: 10.\n"
    )

    // If those were real crashes, another run has a chance of missing them.
    expect run_command(tune_command).exit_code == 2 and Exec.calls[10..] != Exec.calls[..10]
  })
}

// A file from before doubt was recorded, in which 2.00 mm finished and then 2.10 mm crashed.
const ruined_file = """
  \{"simulator":["sim"],"zones":["top"],"tones":["tap"],"trials":[
  \{"plate":[200],"outcome":\{"finished":\{"tones":[793765],"wander":[]}}},
  \{"plate":[210],"outcome":\{"failed":\{"fault":\{"exit_code":1},"last_line":"no license"}}},
  \{"plate":[210],"outcome":\{"failed":\{"fault":\{"exit_code":1},"last_line":"no license"}}}]}
  """

test "a search that an outage ruined recovers when it's resumed, but not by `show`" with scenarios {
  with_tool(() => {
    write_plan(PlanFile { zones: top(2, 2.1), jobs: 1, check_after: 2, max_trials: 3 })
    write_file("out/trials.json", ruined_file)
    expect run_command("show plan.json out").stdout.ends_with("2 failed.\nRepeatable crashes: 1.\n")
    expect read_file("out/trials.json") == ruined_file

    Exec.register("sim", steady(100))
    result = run_command(tune_command)
    expect result.stderr == """
      resuming after 3 trials
      outage: 2 trials set aside
      trial 4  top=2.10  0.0 cents off, the best so far
      the targets are met

      """
    expect result.exit_code == 0
      and result.stdout.ends_with(
        "2 finished, 0 cut short, 0 killed at a limit, 0 failed.\nRepeatable crashes: 0.\n"
          + "Set aside in outages: 2.\n"
      )
  })
}

test "resuming sets nothing aside with too little doubt, or with check_after at 0" with scenarios {
  with_tool(() => {
    write_plan(PlanFile { zones: top(2, 2.1), jobs: 1, check_after: each(0, 3) })
    write_file("out/trials.json", ruined_file)
    Exec.register("sim", steady(98))
    expect run_command(tune_command).stdout.ends_with("2 failed.\nRepeatable crashes: 1.\n")
  })
}

test "whatever fails in an outage, what was reported is saved, and no plate is blamed"
    with scenarios {
  set_time_limit(120s)
  with_tool(() => {
    write_plan(PlanFile {
      zones: top(2, 2.1),
      check_after: 1,
      max_trials: 2,
      recheck_seconds: 1s,
      max_rechecks: 1,
    })

    write_trials([finished_flat(200)])
    Exec.register("sim", unlicensed())
    first = simulate(() => run_command(tune_command))
    scenarios.power_loss()
    if first.stderr.contains("outage: ") {
      shown = run_command("show plan.json out").stdout
      expect shown.ends_with("0 failed.\nRepeatable crashes: 0.\nSet aside in outages: 1.\n")
      expect read_file("out/map.txt") == shown
    }

    Exec.register_once("sim", steady(100))
    second = run_command(tune_command)
    expect second.exit_code == 0
    expect second.stdout.contains("2 finished, 0 cut short, 0 killed at a limit, 0 failed.")
  })
}
