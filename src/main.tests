// A scene runs the real main on a simulated machine. This file sets that up, and tests the toy and
// what stops a search from starting. The other scenes are in scenes/, with a file for each topic,
// and their helpers are in plans, saved, simulators and reports there.
import server/scenarios { CommandResult, read_file, run_command, write_file }
import ./pty { Pty, Ptys }
import ./scenes/plans { PlanFile, top, write_plan }
import ./scenes/saved { saved_trials }
import ./scenes/simulators { steady }

// The simulated machine can't open a terminal by itself.
pub data Pipes {}

pub Pipes is Ptys {
  fn open(self) -> Ptys.open {
    match Exec.pipe() {
      :ok(reader, writer) => :ok(Pty { reader, writer })
      :failed(cause) => :failed(cause)
    }
  }
}

with Ptys = Pipes {}

pub const tune_command = "tune plan.json out"

pub fn with_tool(scene: fn()) {
  scenarios.run(main, autostart: false, files: [("/proc/uptime", "")], scene)
}

// How long a drawn test lets the tuner run before it does something to it.
pub type RunMs = Int where 1 <= it <= 2000

// A small drawn number, such as how many more jobs there are.
pub type Few = Int where 0 <= it <= 3

test "a simulator that can't be started is no crash" with scenarios {
  with_tool(() => {
    write_plan(PlanFile { zones: top(2, 2.2), jobs: 3 })
    Exec.only_scripts = true
    expect run_command(tune_command) == CommandResult {
      exit_code: 2,
      stderr: "platetune: can't run the simulator: no such file or folder\n",
    }

    expect saved_trials().is_empty()
  })
}

test "running out of terminals is no crash" with scenarios {
  with_tool(() => {
    write_plan(PlanFile { zones: top(2, 2.2), jobs: 3 })
    Ptys.open.answer_next(:failed(:denied))
    result = run_command(tune_command)
    expect result.exit_code == 2
      and result.stderr.starts_with("platetune: can't run the simulator: ")
    expect Exec.calls.is_empty() and saved_trials().is_empty()
  })
}

test "a plan or a folder that's refused leaves map.txt alone" with scenarios {
  with_tool(() => {
    write_plan(PlanFile { zones: top(2, 2), jobs: 3 })
    Exec.register("sim", steady(100))
    map = run_command(tune_command).stdout

    changed = PlanFile { zones: top(3, 4), jobs: 1 }
    (plan_file, is_damaged) = each(
      (PlanFile { ..changed, zones: top(3, 1) }, false),
      (PlanFile { ..changed, simulator: ["another"] }, false),
      (changed, true),
    )

    write_plan(plan_file)
    if is_damaged { write_file("out/trials.json", "oops") }
    expect run_command(tune_command).exit_code == 2 and read_file("out/map.txt") == map
  })
}

test "a bad plan or damaged results stop it before anything runs" with scenarios {
  with_tool(() => {
    expect run_command(tune_command).exit_code == 2
    write_plan(PlanFile { zones: top(2, 1.9), jobs: 3 })
    expect run_command(tune_command) == CommandResult {
      exit_code: 2,
      stderr: "platetune: the plan has a mistake: zone top: min_mm is above max_mm\n",
    }

    write_plan(PlanFile { zones: top(2, 2.2), jobs: 3 })
    expect run_command("show plan.json out").exit_code == 2
    write_file("out/trials.json", "oops")
    expect run_command(tune_command).stderr.contains("it's damaged")
    expect read_file("out/trials.json") == "oops" and Exec.calls.is_empty()
  })
}

test "the toy prints its estimates and then its tones" with scenarios {
  with_tool(() => {
    result = run_command("toy --flakiness 0 upper=3 center=3 lower=3 flanks=3 edge=3")
    expect result.exit_code == 0 and result.stdout.count("estimate ") == toy.steps
    expect result.stdout.ends_with("\nfinal mode1=90.00 mode2=180.00 mode5=340.00\n")
  })
}

test "the toy falls over" with scenarios {
  with_tool(() => {
    torn = run_command("toy --flakiness 0 upper=3 center=4 lower=3 flanks=3 edge=3")
    expect torn.exit_code == 134 and not torn.stdout.contains("final")
    expect run_command("toy --flakiness 100 upper=3 center=3 lower=3 flanks=3 edge=3").exit_code
      == 1
    expect run_command("toy upper=3") == CommandResult {
      exit_code: 2,
      stderr: "platetune: the toy needs ZONE=MM for each of upper, center, lower, flanks, edge\n",
    }
  })
}
