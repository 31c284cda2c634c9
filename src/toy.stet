// A toy simulator of a spruce top plate, with the vices of a real one. It isn't for carving from.
import io
import json
import random
import tasks
import ./plan { Millimeters, Thickness }

pub const zone_names: List<Text> = ["upper", "center", "lower", "flanks", "edge"]
const tone_names: List<Text> = ["mode1", "mode2", "mode5"]

pub const steps = 24

// `hertz` is for a plate that's 3 mm thick all over. `bending` is each zone's share of the mode's
// stiffness, and `moving` is its share of the mass that moves.
data Mode { hertz: F64, bending: [F64; 5], moving: [F64; 5] }

const modes = [
  Mode { hertz: 90.0, bending: [0.15, 0.3, 0.15, 0.3, 0.1], moving: [0.25, 0.03, 0.3, 0.07, 0.35] },
  Mode {
    hertz: 180.0,
    bending: [0.3, 0.12, 0.48, 0.04, 0.06],
    moving: [0.2, 0.05, 0.35, 0.05, 0.35],
  },
  Mode {
    hertz: 340.0,
    bending: [0.14, 0.42, 0.16, 0.22, 0.06],
    moving: [0.15, 0.25, 0.2, 0.1, 0.3],
  },
]

// Rayleigh's quotient: stiffness grows with the cube of the thickness, and mass in step with it.
fn Mode.frequency(self, plate: [Thickness]) -> F64 {
  var stiffness = 0.0, mass = 0.0
  for zone, thickness in plate {
    ratio = F64(thickness) / 300.0
    stiffness += @bending[zone] * ratio.powi(3)
    mass += @moving[zone] * ratio
  }

  @hertz * (stiffness / mass).sqrt()
}

pub fn frequencies(plate: [Thickness]) -> List<F64> { modes.map(mode => mode.frequency(plate)) }

pub type Vice = crashes | stalls | hoards_memory

// What goes wrong every time that this plate is simulated.
pub fn vice_of(plate: [Thickness]) -> Vice? {
  [upper, center, lower, flanks, edge] = plate else panic("the toy has five zones")
  if center - flanks > 75 { return :crashes }
  if lower - upper > 70 { return :stalls }
  if edge < 255 { return :hoards_memory }
  none
}

// The estimates close in on the answer, with some jitter. One plate in six is a slow starter, whose
// estimates begin farther off and close in more slowly.
pub fn estimates(plate: [Thickness]) -> List<List<F64>> {
  var seed = 0
  for thickness in plate { seed = seed *% 1009 +% thickness }
  var rng = random.new(seed)
  (spread, rate) = if rng.below(6) == 0 { (0.15, 0.8) } else { (0.05, 0.6) }
  settled = frequencies(plate)
  first_errors = settled.map(_ => spread * rng.normal())
  List.filled_by(steps, step => List.filled_by(settled.size, tone => {
    error = first_errors[tone] * rate.powi(step) * (1.0 + 0.05 * rng.normal())
    settled[tone] * error.exp()
  }))
}

pub data BadArguments {}

pub fn read_plate(arguments: [Text]) -> List<Thickness> {
  if arguments.size != zone_names.size { fail BadArguments {} }
  zone_names.map(name => {
    word = arguments.first_where(each => each.starts_with("{name}=")) else fail BadArguments {}
    millimeters = Millimeters.read(word[name.size + 1..]) else fail BadArguments {}
    Thickness.of(millimeters.units) else fail BadArguments {}
  })
}

fn print_tones(label: Str, hertz: [F64]) {
  words = List.filled_by(hertz.size, tone => "{tone_names[tone]}={hertz[tone].to_fixed(2)}")
  Console.print("{label} {words.join(" ")}")
}

// `flakiness` is the percentage of runs that fall over by chance. Returns the exit code.
pub fn run(plate: [Thickness], step_time: Duration, flakiness: Int) -> u8 {
  vice = vice_of(plate)
  is_unlucky = Random.below(100) < flakiness
  var hoard = List<List<u8>>()
  for step, estimate in estimates(plate) {
    if tasks.sleep(step_time) is not :woke { return 1 }
    if step == 2 and is_unlucky { return io.report(1, "toy: lost the license server") }
    if step == 4 and vice is some(:crashes) {
      io.print_error("toy: the mesh tore between center and flanks")
      Signals.exit_with_signal(:abrt)
      return 1
    }

    if step == 1 and vice is some(:stalls) { _ = tasks.sleep(10m) }
    if step < 4 and vice is some(:hoards_memory) { hoard.push(List.filled(64 << 20, u8(1))) }
    print_tones("estimate", estimate)
  }

  if not hoard.is_empty() {
    Console.print("the mesh took {hoard.sum(part => part.size) >> 20} MB")
  }

  print_tones("final", frequencies(plate))
  0
}

const example: Str = embed "example.json"

// A plan that has `program`, which is this one, as its simulator.
pub fn example_plan(program: Str) -> Text { example.replace(`"platetune"`, json.quote(program)) }
