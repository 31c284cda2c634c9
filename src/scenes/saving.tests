// trials.json and map.txt, whatever goes wrong.
import server/scenarios { read_file, run_command, start_command, write_file }
import ../main { Pipes, tune_command, with_tool }
import ../pty { Ptys }
import ../report
import ./plans { PlanFile, top, write_plan }
import ./reports { reports_in }
import ./saved { as_of_each_trial, saved_outcomes, saved_trials }
import ./simulators { crashing, hanging, steady }

with Ptys = Pipes {}

fn saved_reports() -> List<Text> { as_of_each_trial(report.latest_trial) }

test "whatever fails, no reported trial is lost, and the search can be completed" with scenarios {
  with_tool(() => {
    write_plan(PlanFile { zones: top(2, 2.2), jobs: 2, crash_radius_mm: 0, check_after: 0 })
    Exec.register("sim", steady(110, estimates: 1))
    Exec.register("sim", steady(105, estimates: 2), ["top=2.10"])
    first = simulate(() => run_command(tune_command))
    expect saved_trials().size >= first.stderr.count("cents off")
    scenarios.power_loss()
    survivors = saved_reports()
    expect reports_in(first.stderr).all(line => survivors.has(line))

    // A fault may also hang a simulator, or kill it from outside. Twice killed is a crash.
    by_plate = [200, 210, 220].map(thickness => saved_outcomes(thickness))
    kills = by_plate.map(outcomes => outcomes.count(outcome => outcome is :failed(_)))
    hangs = by_plate.map(outcomes => outcomes.count(outcome => outcome is :stopped(_)))
    crashes = kills.count(count => count == 2)
    second = run_command(tune_command)
    expect second.exit_code == 1 and saved_reports() == survivors + reports_in(second.stderr)
    expect second.stdout.contains("top    2.10 mm") == (kills[1] < 2 and hangs[1] == 0)
    expect second.stdout.ends_with(
      "{3 - crashes - hangs.sum()} finished, 0 cut short, {hangs.sum()} killed at a limit, "
        + "{kills.sum()} failed.\nRepeatable crashes: {crashes}.\n"
    )
  })
}

test "a full disk ends the search with an error, and the trial isn't reported" with scenarios {
  with_tool(() => {
    write_plan(PlanFile { zones: top(2, 2.1), jobs: 3 })
    Exec.register("sim", steady(105), ["top=2.00"])
    Exec.register("sim", steady(100, estimates: 20), ["top=2.10"])
    tuner = start_command(tune_command)
    scenarios.wait(1s)
    scenarios.set_disk_fault(:full)
    expect tuner.wait_for_exit(5s) == 2 and tuner.stdout().is_empty()
    expect reports_in(tuner.stderr()) == ["trial 1  top=2.00  84.5 cents off, the best so far"]

    scenarios.set_disk_fault(:ok)
    expect run_command(tune_command).stdout.starts_with("Thickness map, from trial 2. Every")
  })
}

test "a search that runs out of terminals keeps the trial that it had reported" with scenarios {
  with_tool(() => {
    write_plan(PlanFile { zones: top(2, 2.1), jobs: 1 })
    Exec.register("sim", steady(105))
    tuner = start_command(tune_command)
    scenarios.wait(200ms)
    Ptys.open.answer_next(:failed(:denied))
    expect tuner.wait_for_exit(1s) == 2 and saved_trials().size == 1
    expect saved_reports() == reports_in(tuner.stderr())
  })
}

test "a trial that couldn't be saved isn't on the map of an interrupted search" with scenarios {
  with_tool(() => {
    write_plan(PlanFile { zones: top(2, 2), jobs: 3 })
    Exec.register("sim", steady(100))
    tuner = start_command(tune_command)
    scenarios.wait(200ms)
    scenarios.set_disk_fault(:slow(6s))
    scenarios.wait(1s)
    tuner.signal(:int)
    scenarios.wait(4s)
    scenarios.set_disk_fault(:ok)
    expect tuner.wait_for_exit(10s) == 130
    expect tuner.stdout() == run_command("show plan.json out").stdout
  })
}

// It has every kind of outcome, as the program wrote them.
const saved_sample = """
  \{"simulator":["sim"],"zones":["top"],"tones":["tap"],"trials":[
  \{"plate":[200],"outcome":\{"failed":\{"fault":\{"exit_code":1},"last_line":"no license"}}},
  \{"plate":[200],"outcome":\{"failed":\{"fault":\{"signal":6},"last_line":""}}},
  \{"plate":[220],"outcome":\{"failed":\{"fault":"no_final_tones","last_line":"meshing"}}},
  \{"plate":[220],"outcome":\{"finished":\{"tones":[798263],"wander":[18894,6913,0]}}},
  \{"plate":[230],"outcome":\{"stopped":\{"hopeless":\{"tones":[893659],"stage":9,"movement":4}}}},
  \{"plate":[240],"outcome":\{"stopped":\{"too_slow":10}}},
  \{"plate":[250],"outcome":\{"stopped":\{"too_large":2147483648}}}]}
  """

test "a search goes on from a file that an earlier version saved" with scenarios {
  with_tool(() => {
    write_plan(PlanFile { zones: top(2, 2.5), jobs: 3 })
    write_file("out/trials.json", saved_sample)
    expect run_command("show plan.json out").stdout.ends_with(
      "1 finished, 1 cut short, 2 killed at a limit, 3 failed.\nRepeatable crashes: 1.\n"
    )

    // Only the plate that was cut short is open, since too few have finished to call it hopeless.
    Exec.register("sim", steady(100))
    expect run_command(tune_command).stdout.starts_with("Thickness map, from trial 8. Every")
    expect Exec.calls == [["sim", "top=2.30"]]
  })
}

test "map.txt is what `show` prints throughout a search, even in a new folder" with scenarios {
  with_tool(() => {
    write_plan(PlanFile { zones: top(2, 2.2), jobs: 1 })
    Exec.register_once("sim", crashing())
    Exec.register("sim", steady(105))
    _ = start_command(tune_command)

    // Each trial takes 400 ms.
    scenarios.wait(200ms + 400ms * each(0..=4))
    expect read_file("out/map.txt") == run_command("show plan.json out").stdout
  })
}

test "map.txt is for today's plan, even if the tuner is killed before a trial ends" with scenarios {
  with_tool(() => {
    write_plan(PlanFile { zones: top(2.5, 2.5), jobs: 1 })
    Exec.register_once("sim", steady(100))
    expect run_command(tune_command).stdout.contains("top    2.50 mm")

    write_plan(PlanFile { zones: top(2.8, 4), jobs: 1 })
    Exec.register("sim", hanging())
    tuner = start_command(tune_command)
    scenarios.wait(1s)
    tuner.signal(:kill)
    expect read_file("out/map.txt") is some(map) and map.starts_with("No plate to recommend")
  })
}

test "whatever fails, map.txt is whole, is for today's plan, and has each reported trial"
    with scenarios {
  with_tool(() => {
    write_plan(PlanFile { zones: top(2.5, 2.5), jobs: 1 })
    Exec.register("sim", steady(105, estimates: 1))
    earlier_map = run_command(tune_command).stdout

    write_plan(PlanFile { zones: top(2.8, 2.9), jobs: 1 })
    reported = reports_in(simulate(() => run_command(tune_command)).stderr).size
    scenarios.power_loss()
    map = read_file("out/map.txt") else panic("there's always a map")
    if Exec.calls.size == 1 and reported == 0 and map == earlier_map { return }
    expect as_of_each_trial(report.thickness_map)[reported..].has(map)
  })
}
