// The plates in `first_plates`.
import server/scenarios { CommandResult, run_command, start_command, write_file }
import ../main { Few, Pipes, RunMs, tune_command, with_tool }
import ../plan { Millimeters }
import ../pty { Ptys }
import ./plans { PlanFile, Zone, entry, top, tops, write_plan }
import ./reports { no_license, reports_in }
import ./saved { saved_outcomes, saved_trials }
import ./simulators { crashing, hanging, slow_starter, starts_of, steady, unlicensed }

with Ptys = Pipes {}

// The plan that most of these tests start from.
const listing = PlanFile { zones: top(2.5, 3.5), step_mm: 0.05, time_limit_seconds: 1h }
const top_and_edge = top(2.5, 3.5) + [Zone { name: "edge", min_mm: 2.5, max_mm: 3.5 }]

test "a listed plate that lacks a zone, or names an unknown one, is refused" with scenarios {
  with_tool(() => {
    mistake = "platetune: the plan has a mistake: first_plates"
    entries = [entry([("top", 2.8), ("edge", 3.1)]), entry([("top", 2.9)])]
    write_plan(PlanFile { ..listing, zones: top_and_edge, jobs: 1, first_plates: entries })
    expect run_command(tune_command)
      == CommandResult { exit_code: 2, stderr: "{mistake}[1]: zone edge has no thickness\n" }

    write_plan(PlanFile { ..listing, jobs: 1, first_plates: [entry([("top", 2.8), ("waist", 3)])] })
    expect run_command(tune_command)
      == CommandResult { exit_code: 2, stderr: "{mistake}[0]: there's no zone named waist\n" }
    expect Exec.calls.is_empty()
  })
}

fn tops_run(calls: [List<Text>]) -> Text {
  calls.map(words => words[1].trim_prefix("top=")).join(" ")
}

test "a listed plate can be the one to carve, which ends the search" with scenarios {
  with_tool(() => {
    entries = [entry([("edge", 3.1), ("top", 2.8)]), entry([("top", 2.9), ("edge", 3)])]
    write_plan(PlanFile { ..listing, zones: top_and_edge, jobs: 1, first_plates: entries })
    Exec.register("sim", steady(100))
    result = run_command(tune_command)
    expect result.exit_code == 0 and Exec.calls == [["sim", "top=2.80", "edge=3.10"]]
    expect result.stdout == """
      Thickness map, from trial 1. Every tone is within the tolerance of 5.0 cents.

      Zone  Carve to       Allowed
      top    2.80 mm  2.50 to 3.50
      edge   3.10 mm  2.50 to 3.50

      Tone  Simulated    Target  Cents
      tap    100.0 Hz  100.0 Hz   +0.0

      Trials: 1 finished, 0 cut short, 0 killed at a limit, 0 failed.
      Repeatable crashes: 0.

      """
  })
}

test "listed plates count toward max_trials, and the list may change between runs" with scenarios {
  with_tool(() => {
    for hertz in [104, 98, 90, 100] { Exec.register_once("sim", steady(hertz)) }
    write_plan(PlanFile { ..listing, jobs: 1, max_trials: 2, first_plates: tops([3.4, 2.7, 3.15]) })
    first = run_command(tune_command)
    expect first.exit_code == 1 and first.stdout.starts_with("Thickness map, from trial 2. It MISS")
    expect tops_run(Exec.calls) == "3.40 2.70"

    write_plan(PlanFile {
      ..listing,
      jobs: 1,
      max_trials: 9,
      first_plates: tops([2.7, 2.95, 3.4, 3.15, 3.3]),
    })

    second = run_command(tune_command)
    expect second.exit_code == 0 and second.stdout.starts_with("Thickness map, from trial 4. Every")
    expect tops_run(Exec.calls) == "3.40 2.70 2.95 3.15"
  })
}

test "a listed plate is retried, and listing it again doesn't run it again" with scenarios {
  with_tool(() => {
    for script in [unlicensed(), steady(98), steady(104), steady(100)] {
      Exec.register_once("sim", script)
    }

    write_plan(PlanFile { ..listing, jobs: 1, first_plates: tops([2.7, 2.7, 3.4, 2.7, 3.15]) })
    result = run_command(tune_command)
    expect result.exit_code == 0 and tops_run(Exec.calls) == "2.70 2.70 3.40 3.15"
    expect reports_in(result.stderr)[0] == "trial 1  top=2.70  {no_license}"
    expect result.stdout.contains("3 finished, 0 cut short, 0 killed at a limit, 1 failed.")
  })
}

test "a listed plate that couldn't be started is still first in the next run" with scenarios {
  with_tool(() => {
    write_plan(PlanFile { ..listing, jobs: 1, first_plates: tops([2.7, 3.4]) })
    Exec.register("sim", steady(100))
    Ptys.open.answer_next(:failed(:denied))
    expect run_command(tune_command).exit_code == 2
    expect run_command(tune_command).exit_code == 0 and tops_run(Exec.calls) == "2.70"
  })
}

test "a listed plate is never cut short, though the search's own are" with scenarios {
  with_tool(() => {
    for _ in 0..5 { Exec.register_once("sim", steady(98)) }
    write_plan(PlanFile {
      ..listing,
      jobs: 1,
      max_trials: 5,
      first_plates: tops([2.5, 2.55, 2.6, 2.65, 2.7]),
    })

    expect run_command(tune_command).exit_code == 1

    Exec.register("sim", slow_starter(100))
    write_plan(PlanFile { ..listing, jobs: 2, max_trials: 7, first_plates: tops([3.15]) })
    result = run_command(tune_command)
    expect result.exit_code == 0 and result.stdout.contains("top    3.15 mm")
    expect result.stdout.contains("6 finished, 1 cut short")
  })
}

test "a listed plate whose trial is set aside on resuming runs again" with scenarios {
  with_tool(() => {
    Exec.register("sim", steady(100), ["top=3.15"])
    write_plan(PlanFile {
      ..listing,
      jobs: 1,
      max_trials: 1,
      check_after: 1,
      first_plates: tops([3.15]),
    })

    write_file(
      "out/trials.json",
      `{"simulator":["sim"],"zones":["top"],"tones":["tap"],"trials":[{"plate":[315],`
        + `"outcome":{"failed":{"fault":{"exit_code":1},"last_line":"no license"}}}]}`,
    )

    result = run_command(tune_command)
    expect result.exit_code == 0 and result.stdout.starts_with("Thickness map, from trial 2. Every")
    expect result.stdout.ends_with("0 failed.\nRepeatable crashes: 0.\nSet aside in outages: 1.\n")
  })
}

test "checks come before the list, which goes on after an outage" with scenarios {
  with_tool(() => {
    write_plan(PlanFile {
      ..listing,
      jobs: 1,
      check_after: 2,
      first_plates: tops([2.7, 3.4, 3.35, 3.15]),
    })

    for script in [steady(98), unlicensed(), unlicensed(), unlicensed()] {
      Exec.register_once("sim", script)
    }

    // 3.35 mm is forbidden only until the crash at 3.40 mm is set aside, and then goes ahead of it.
    Exec.register("sim", steady(104))
    Exec.register("sim", steady(100), ["top=3.15"])
    expect run_command(tune_command).exit_code == 0
    expect tops_run(Exec.calls) == "2.70 3.40 3.40 2.70 2.70 3.35 3.40 3.15"
  })
}

test "real crashes in the list stop only the first run" with scenarios {
  with_tool(() => {
    first_plates = each(tops([3, 2.9, 2, 2.2, 2.4, 2.6, 3.5]), tops([2, 2.2, 2.4, 2.6, 2.8, 3.5]))
    write_plan(PlanFile { zones: top(2, 4), jobs: 1, first_plates })
    Exec.register("sim", crashing())
    Exec.register("sim", steady(120), ["top=3.00"])
    Exec.register("sim", steady(100), ["top=3.50"])
    first = run_command(tune_command)
    expect first.exit_code == 2 and first.stdout.is_empty() and first.stderr.contains("be down")

    earlier_calls = Exec.calls.size
    second = run_command(tune_command)
    expect second.exit_code == 0 and tops_run(Exec.calls[earlier_calls..]) == "3.50"
    expect second.stdout.ends_with("0 failed.\nRepeatable crashes: 0.\nSet aside in outages: 10.\n")
  })
}

test "a listed plate that can't be simulated is passed over, and she's told once" with scenarios {
  with_tool(() => {
    write_plan(PlanFile {
      ..listing,
      jobs: 1,
      first_plates: tops([3.6, 3.07, 3.07, 2.7, 2.8, 3.15]),
    })

    Exec.register("sim", steady(100))
    Exec.register("sim", unlicensed(), ["top=2.70"])
    result = run_command(tune_command)
    expect result.exit_code == 0 and result.stderr == """
      listed  top=3.60  not run, since it's outside your thicknesses
      listed  top=3.07  not run, since it's between your steps
      trial 1  top=2.70  {no_license}
      trial 2  top=2.70  crashed again, so nearby plates are forbidden (exit code 1: no license)
      trial 3  top=3.15  0.0 cents off, the best so far
      listed  top=2.80  not run, since it's near a crash
      the targets are met

      """
    expect run_command("show plan.json out") == CommandResult { stdout: result.stdout }
  })
}

test "the list goes on to the first plate that's beyond a crash's radius" with scenarios {
  with_tool(() => {
    first_plates = tops([4.05, 3.07, 2.7, 2.8, 2.85])
    write_plan(PlanFile { ..listing, zones: top(2, 4), jobs: 1, first_plates })
    Exec.register("sim", steady(100))
    Exec.register("sim", crashing(), ["top=2.70"])
    result = run_command(tune_command)
    expect result.stderr.contains("top=3.07  not run, since it's between your steps\n")
    expect result.exit_code == 0 and result.stdout == """
      Thickness map, from trial 3. Every tone is within the tolerance of 5.0 cents.

      Zone  Carve to       Allowed
      top    2.85 mm  2.00 to 4.00

      Tone  Simulated    Target  Cents
      tap    100.0 Hz  100.0 Hz   +0.0

      Trials: 1 finished, 0 cut short, 0 killed at a limit, 2 failed.
      Repeatable crashes: 1.

      """
  })
}

test "a listed plate runs once her steps include it, and then needs no mention" with scenarios {
  with_tool(() => {
    Exec.register("sim", steady(98))
    write_plan(PlanFile { ..listing, max_trials: 1, first_plates: tops([3.07, 3.15]) })
    expect run_command(tune_command).stderr.starts_with("listed  top=3.07  not run")

    write_plan(PlanFile {
      ..listing,
      max_trials: 2,
      step_mm: 0.01,
      first_plates: tops([3.07, 3.15]),
    })

    expect run_command(tune_command).exit_code == 1 and tops_run(Exec.calls) == "3.15 3.07"

    write_plan(PlanFile { ..listing, max_trials: 2, first_plates: tops([3.07, 3.15]) })
    expect not run_command(tune_command).stderr.contains("listed")
  })
}

// One run of the tuner, with a list of its own. An entry is a number of steps above 2.50 mm.
type Entry = Int where 0 <= it <= 7
type Entries = List<Entry> where it.size <= 6
data Sitting { entries: Entries, more_jobs: Few, run_ms: RunMs, is_killed: Bool }
type Sittings = List<Sitting> where it.size <= 4

test "however it's stopped and the list is changed, what's waiting goes first and nothing runs twice" (
  sittings: Sittings,
) with scenarios {
  set_time_limit(120s)
  with_tool(() => {
    Exec.register("sim", steady(105))
    Exec.register("sim", steady(104, estimates: 9), ["top=2.60"])
    for sitting in sittings {
      listed = sitting.entries.map(steps => 250 + 5 * steps)
      done =
        saved_trials().filter(trial => trial.outcome is :finished(_)).map(trial => trial.plate[0])

      var waiting = List<Text>()
      for thickness in listed {
        // The search may have cut it short before it was listed, and then it has had its trial.
        if saved_outcomes(thickness).any(outcome => outcome is :finished(_) | :stopped(_)) {
          continue
        }

        waiting.push_unique("top={plan.millimeters_text(thickness)}")
      }

      first_plates = tops(listed.map(Millimeters.units))
      write_plan(PlanFile { ..listing, jobs: 1 + sitting.more_jobs, first_plates })
      earlier_calls = Exec.calls.size
      tuner = start_command(tune_command)
      scenarios.wait(Duration.from_ms(sitting.run_ms))
      tuner.signal(if sitting.is_killed { :kill } else { :int })
      _ = tuner.wait_for_exit(5s)

      started = Exec.calls[earlier_calls..].map(words => words[1])
      expect started.first_items(waiting.size) == waiting.first_items(started.size)
      expect Set.of(started).size == started.size
      expect not done.any(thickness => started.has("top={plan.millimeters_text(thickness)}"))
    }
  })
}

test "whatever trouble is ahead of it in the list, a winner is reached by running again" (
  entries: Entries,
  more_jobs: Few,
  more_doubts: Few,
) with scenarios {
  set_time_limit(120s)
  with_tool(() => {
    Exec.register("sim", unlicensed())
    Exec.register("sim", hanging(), ["top=2.60"])
    Exec.register("sim", steady(100), ["top=3.50"])
    write_plan(PlanFile {
      ..listing,
      time_limit_seconds: 1s,
      crash_radius_mm: 0,
      jobs: 1 + more_jobs,
      check_after: 1 + more_doubts,
      first_plates: tops(entries.map(steps => Millimeters.units(250 + 5 * steps))) + tops([3.5]),
    })

    // Each run that gives up sets aside a trial of one of them, and two cost a plate its place.
    for _ in 0..=2 * entries.size {
      earlier = copy Exec.calls
      exit_code = run_command(tune_command).exit_code
      started = Exec.calls[earlier.size..]
      ahead = started[..started.find(["sim", "top=3.50"]) else started.size]
      for words in ahead {
        expect starts_of(earlier, words[1]) < 2 and starts_of(ahead, words[1]) <= 2
      }

      if exit_code != 2 { break }
    }

    expect run_command("show plan.json out").exit_code == 0
  })
}

test "whatever fails, a listed plate that was reported as finished isn't run again" with scenarios {
  set_time_limit(120s)
  with_tool(() => {
    // With checks off, each start is a trial.
    first_plates = tops([2.7, 3.4])
    unchecked = PlanFile { ..listing, time_limit_seconds: 10s, check_after: 0, first_plates }
    write_plan(PlanFile { ..unchecked, max_trials: 2 })
    Exec.register("sim", steady(105, estimates: 1))
    Exec.register("sim", steady(104, estimates: 2), ["top=3.40"])
    first = simulate(() => run_command(tune_command))
    scenarios.power_loss()
    earlier_calls = Exec.calls.size

    write_plan(PlanFile { ..unchecked, max_trials: 5 })
    expect run_command(tune_command).exit_code == 1
    for line in reports_in(first.stderr).filter(line => line.contains("cents off")) {
      expect starts_of(Exec.calls[earlier_calls..], line.words().list()[2]) == 0
    }
  })
}
