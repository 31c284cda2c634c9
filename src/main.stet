// The command line.
import cli
import io
import system
import unix
import ./toy

// Searches for the plate thicknesses that give a violin maker her target tones.
type Action =
  | example                      // print a plan that tries the toy simulator
  | toy(zones: List<Text>, Toy)  // run the toy simulator on one plate, given as ZONE=MM

data Toy {
  step_time: Duration = 50ms,  // how long each estimate takes
  flakiness: Percent = 5,      // the percentage of runs that fall over by chance
}

type Percent = Int where 0 <= it <= 100

Action is cli.Cli

fn complain(exit_code: u8, message: Str) -> u8 {
  io.report(exit_code, "platetune: {system.unquoted_line(message)}")
}

fn print_example() -> u8 {
  match Process.program_path() {
    :ok(program) => Console.print(toy.example_plan(program).trim_end())
    :failed(e) => return complain(2, "can't find this program's own path: {e}")
  }

  0
}

fn run_toy(zones: [Text], options: Toy) -> u8 {
  plate = toy.read_plate(zones) catch _ {
    return complain(2, "the toy needs ZONE=MM for each of {toy.zone_names.join(", ")}")
  }

  toy.run(plate, options.step_time, options.flakiness)
}

fn main() -> u8 {
  action = cli.read<Action>("platetune") catch e { return cli.report(e) }
  match action {
    :example => print_example()
    :toy(zones, options) => run_toy(zones, options)
  }
}
