// The command line.
import cli
import exec
import io
import sockets
import system
import unix
import ./folders { Folder }
import ./pause
import ./plan { Plan }
import ./report
import ./results
import ./runs
import ./toy
import ./trials { Trial }
import ./tuner

// Searches for the plate thicknesses that give a violin maker her target tones.
type Action =
  | tune(plan: cli.File, folder: cli.File)  // search, or go on with the search that's in the folder
  | show(plan: cli.File, folder: cli.File)  // print the thickness map of the best plate so far
  | example                                 // print a plan that tries the toy simulator
  | toy(zones: List<Text>, Toy)             // run the toy simulator on one plate, given as ZONE=MM

data Toy {
  step_time: Duration = 50ms,  // how long each estimate takes
  flakiness: Percent = 5,      // the percentage of runs that fall over by chance
}

type Percent = Int where 0 <= it <= 100

Action is cli.Cli

// How long there is after a signal to kill the simulators and write the map.
const shutdown_time = 15s

fn complain(exit_code: u8, message: Str) -> u8 {
  io.report(exit_code, "platetune: {system.unquoted_line(message)}")
}

fn print_errors(lines: [Text]) {
  for line in lines { io.print_error(line) }
}

// Whether all that's been printed is this history's map, and the exit code gives its verdict.
spec fn is_answer(plan: Plan, history: [Trial], exit_code: u8) -> Bool {
  io.printed() == report.thickness_map(plan, history).bytes
    and exit_code == if trials.meets_targets(plan, history) { 0 } else { 1 }
}

fn print_map(plan: Plan, history: [Trial]) -> u8 {
  claim if succeeds { is_answer(plan, history, result) }

  io.write_stdout(report.thickness_map(plan, history))
  if trials.meets_targets(plan, history) { 0 } else { 1 }
}

fn show(plan_file: Path, folder_name: Path) -> u8 {
  claim if succeeds {
    any results.load(from, wanted) returned history {
      from.name == folder_name and is_answer(wanted, history, result)
    }
  }

  wanted = plan.parse(io.read(plan_file))
  folder = Folder.open_to_read(folder_name)
  print_map(wanted, results.load(folder, wanted))
}

fn tune(plan_file: Path, folder_name: Path) -> u8 {
  claim if succeeds {
    any tuner.run(wanted, _, _, _) returned ended { is_answer(wanted, ended.1, result) }
  }

  claim if succeeds {
    after tuner.run(_, _, _, _) returned _ { results.save_map returned _ }
  }

  // Once the search has ended, the only map that's saved is the one that's printed.
  claim after tuner.run(wanted, _, _, _) returned ended {
    every results.save_map(_, map) returned _ { map == report.thickness_map(wanted, ended.1) }
  }

  // A plan or a folder that's refused leaves the map alone.
  claim before results.save_map(_, _) { results.load returned _ }

  claim before tuner.run(wanted, into, earlier, _) {
    last results.load(into, wanted) returned earlier
  }

  // It opens one folder, and changes files only through that. A name may come to lead elsewhere.
  claim Folder.open_or_create.calls.size <= 1
  claim never uses files except [
    files.read,
    Folder.open_or_create,
    io.Folder.lock,
    io.Folder.save,
    exec.start,
  ]

  wanted = plan.parse(io.read(plan_file))
  folder = Folder.open_or_create(folder_name)
  _lock = folder.lock()
  earlier = results.load(folder, wanted)
  if not earlier.is_empty() {
    io.print_error("resuming after {earlier.size.with_noun("trial", "trials")}")
  }

  print_errors(report.unfit_entries(wanted, earlier))
  (ended, received) = sockets.receive_signals(pause.signals_to_catch(), signals => {
    sockets.until_signal([:int, :term, :hup], shutdown_time, () => {
      // If this failed just as a signal came, the tuner would end by that signal, and not with 2.
      some(tuner.run(wanted, folder, earlier, signals)) catch folders.Lost(_) { none }
    })
  })

  // Even after a signal, she mustn't be told that the same command would go on.
  (ending, history) = ended else fail folders.Lost {}
  folder.check_in_place()
  if received is some(signal) { Signals.exit_with_signal(signal) }

  print_errors(report.forbidden_entries(wanted, history))
  io.print_error(ending.message)
  results.save_map(folder, report.thickness_map(wanted, history))
  print_map(wanted, history)
}

fn print_example() -> u8 {
  match Process.program_path() {
    :ok(program) => Console.print(toy.example_plan(program).trim_end())
    :failed(e) => return complain(2, "can't find this program's own path: {e}")
  }

  0
}

fn run_toy(zones: [Text], options: Toy) -> u8 {
  plate = toy.read_plate(zones) catch _ {
    return complain(2, "the toy needs ZONE=MM for each of {toy.zone_names.join(", ")}")
  }

  toy.run(plate, options.step_time, options.flakiness)
}

fn perform(action: Action) -> u8 {
  match action {
    :tune(plan_file, folder) => tune(plan_file.path(), folder.path())
    :show(plan_file, folder) => show(plan_file.path(), folder.path())
    :example => print_example()
    :toy(zones, options) => run_toy(zones, options)
  }
}

fn main() -> u8 {
  // A map's verdict is the exit code, and a failure is never taken for one.
  claim every print_map(_, _) returned code { result == code }
  claim if perform failed _ { result == 2 }

  action = cli.read<Action>("platetune") catch e { return cli.report(e) }
  perform(action) catch failure {
    complain(2, match failure {
      plan.Invalid(e) => "the plan has a mistake: {e.reason}"
      folders.InUse(e) => "another tuner is using {e.name}"
      folders.Lost(_) => "the folder was moved or deleted"
      results.Unusable(e) => "can't go on from the folder's trials.json: {e.reason}"
      runs.CannotRun(e) => "can't run the simulator: {e.reason}"
      tuner.Down(e) => "the simulator seems to be down: {report.trouble_text(e.last_trouble)}"
      io.Error(e) => "{e}"
    })
  }
}
