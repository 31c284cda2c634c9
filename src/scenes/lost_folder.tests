// A folder that's moved or deleted during a search.
import io
import server/scenarios { CommandResult, read_file, run_command, start_command }
import ../main { Pipes, RunMs, tune_command, with_tool }
import ../pty { Ptys }
import ./plans { PlanFile, entry, top, write_plan }
import ./saved { finished_flat, write_trials }
import ./simulators { hanging, steady, unlicensed }

with Ptys = Pipes {}

const moved = "platetune: the folder was moved or deleted\n"

test "an old tuner leaves a new search under the same name alone" with scenarios {
  with_tool(() => {
    write_plan(PlanFile { zones: top(2, 4), jobs: 1, max_trials: 1 })
    Exec.register_once("sim", steady(120, estimates: 30))
    Exec.register("sim", steady(100))
    first = start_command(tune_command)
    scenarios.wait(1s)
    scenarios.main_host().run_function(() => io.rename("out", "old") catch e { panic("{e}") })

    write_plan(PlanFile { zones: top(2, 2), jobs: 3 })
    map = run_command(tune_command).stdout
    exit_code = first.wait_for_exit(5s)
    expect run_command("show plan.json out") == CommandResult { stdout: map }
    expect exit_code == 2 and first.stdout().is_empty() and first.stderr() == moved
  })
}

// What has the name "out" once the search's folder has lost it.
type Successor = nothing | file | empty_folder | other_search

// A save can put a file there while it's being emptied, and then she has to try again.
fn delete_folder() {
  io.remove_tree("out", durable: false) catch io.Error { reason: :not_empty, .. } {
    delete_folder()
  }
}

fn take_folder_away(is_deleted: Bool, successor: Successor) {
  if is_deleted { delete_folder() } else { io.rename("out", "old", durable: false) }

  if successor is :file { io.save("out", "hers", durable: false) }
  if successor is :empty_folder | :other_search { io.make_folders("out", durable: false) }
  if successor is :other_search { io.save("out/trials.json", "hers", durable: false) }
}

// All that goes by the name "out", or is below it.
fn under_the_name() -> List<(Text, io.Stat)> {
  scenarios.main_host().run_function(() => {
    entries = io.walk(".", below => below == "out") catch e { panic("{e}") }
    entries.filter(entry => entry.name.starts_with("out")).map(entry => (entry.name, entry.stat))
  })
}

test "whenever and however its folder loses its name, the tuner stops and touches nothing there" (
  run_ms: RunMs,
  is_deleted: Bool,
  successor: Successor,
  is_interrupted: Bool,
) with scenarios {
  set_time_limit(120s)
  with_tool(() => {
    write_plan(PlanFile { zones: top(2, 4), jobs: 1, check_after: 1, recheck_seconds: 100ms })
    write_trials([finished_flat(200)])
    for _ in 0..2 { Exec.register_once("sim", unlicensed()) }
    Exec.register("sim", steady(105, estimates: 1))

    // This puts many of the drawn moments in the middle of a save.
    scenarios.set_disk_fault(:slow(50ms))
    tuner = start_command(tune_command)
    scenarios.wait_for(1s, () => read_file("out/map.txt") is not none)
    scenarios.wait(Duration.from_ms(run_ms))
    scenarios.main_host().run_function(() => {
      take_folder_away(is_deleted, successor) catch e { panic("{e}") }
    })

    hers = under_the_name()
    reported = tuner.stderr().replace(moved, "")  // It may have stopped already.
    if is_interrupted { tuner.signal(:int) }
    exit_code = tuner.wait_for_exit(1s)
    expect under_the_name() == hers
    expect exit_code == 2 and tuner.stdout().is_empty() and tuner.stderr() == reported + moved
  })
}

test "a tuner that has lost its folder exits with 2, at whatever moment it's interrupted"
    with scenarios {
  with_tool(() => {
    write_plan(PlanFile { zones: top(2, 2.1), jobs: 3 })
    Exec.register("sim", steady(105), ["top=2.00"])
    Exec.register("sim", hanging(), ["top=2.10"])

    // This tries each millisecond from just before the save until it has killed the other trial.
    var delay = 190ms, has_stopped = false
    while not has_stopped {
      tuner = start_command(tune_command)
      scenarios.wait(200ms)
      scenarios.main_host().run_function(() => delete_folder() catch e { panic("{e}") })
      scenarios.wait(delay)
      has_stopped = not tuner.stderr().is_empty()
      tuner.signal(:int)
      expect tuner.wait_for_exit(1s) == 2 and tuner.stdout().is_empty() and tuner.stderr() == moved
      delay += 1ms
    }
  })
}
