// What the violin maker asks for: her simulator, her target tones and her zones.
import json { Json }
import settings
import time
import ./pitch { Interval, Pitch }

pub type Millimeters = Decimal(2)

// In hundredths of a millimeter, as every length is once the plan has been read.
pub type Thickness = Int where 1 <= it <= 100_000
pub type Length = Int where 0 <= it <= 100_000

pub type Count = Int where it >= 0

// A thickness for each zone, in the plan's order.
pub type Plate = List<Thickness>

pub data Zone { name: Text, thinnest: Thickness, thickest: Thickness, mark: Char? = none }
  where thinnest <= thickest

pub data Plan {
  simulator: List<Text>,
  tone_names: List<Text>,
  targets: List<Pitch>,
  zones: List<Zone>,
  layout: List<Text>,
  tolerance: Interval,
  step: Thickness,
  crash_radius: Length,
  max_trials: Int,
  jobs: Int,
  time_limit: Duration,
  memory_limit: Int,  // in bytes
  seed: Int,
  check_after: Count,  // 0 if the simulator is never checked
  recheck_time: Duration,
  max_rechecks: Count,
  first_plates: List<Plate>,  // as she listed them, so some may be repeats or not allowed
} where simulator.size > 0 and zones.size > 0 and 0 < targets.size == tone_names.size

pub data Invalid { reason: Text }

// A name goes in the simulator's arguments or comes back in its output, as NAME=NUMBER.
type Name = Text where is_name(it), "must be a letter, and then only letters, digits, _ or -"
type WrittenThickness = Millimeters where 0.01 <= it <= 1000

data WrittenTone is Json { name: Name, hz: F64 }

data WrittenZone is Json {
  name: Name,
  min_mm: WrittenThickness,
  max_mm: WrittenThickness,
  mark: Text? = none,
}

pub type Cents = Decimal(2)
type WrittenTolerance = Cents where 0 <= it <= 1200
type WrittenRadius = Millimeters where 0 <= it <= 1000
type Positive = Int where it >= 1

// A thickness for each zone, by its name.
type WrittenPlate = Map<Text, WrittenThickness>

// The plan as it is in her file.
data Written is Json {
  simulator: List<Text>,
  tones: List<WrittenTone>,
  zones: List<WrittenZone>,
  layout: List<Text> = [],
  tolerance_cents: WrittenTolerance = 5,
  step_mm: WrittenThickness = 0.05,
  crash_radius_mm: WrittenRadius = 0.1,
  max_trials: Positive = 200,
  jobs: Positive = 2,
  time_limit_seconds: time.Seconds = 1h,
  memory_limit: Text = "2G",
  seed: Int = 1,
  check_after: Count = 10,
  recheck_seconds: time.Seconds = 1m,
  max_rechecks: Count = 60,
  first_plates: List<WrittenPlate> = [],
}

fn is_name(text: Str) -> Bool {
  first = text.get(0) else return false
  first.is_letter() and text.bytes.all(c => c.is_letter() or c.is_digit() or c is '_' | '-')
}

fn check(holds: Bool, reason: Str) {
  if not holds { fail Invalid { reason } }
}

fn are_distinct(names: [Text]) -> Bool { Set.of(names).size == names.size }

fn read_zone(zone: WrittenZone) -> Zone {
  check(zone.min_mm <= zone.max_mm, "zone {zone.name}: min_mm is above max_mm")
  var mark: Char? = none
  if zone.mark is some(text) {
    [only] = text.char_list()
      else fail Invalid { reason: "zone {zone.name}: mark must be one character" }

    mark = only
  }

  Zone { name: zone.name, thinnest: zone.min_mm.units, thickest: zone.max_mm.units, mark }
}

// A space in the layout is outside the plate, and any other character is a zone's mark.
fn check_layout(layout: [Text], zones: [Zone]) {
  marks = zones.filter_map(zone => zone.mark)
  check(Set.of(marks).size == marks.size, "two zones have the same mark")
  check(not marks.has(' '), "a zone's mark can't be a space")
  for row in layout {
    for c in row.chars {
      check(c == ' ' or marks.has(c), "layout: no zone has the mark {c}")
    }
  }
}

// A misspelled zone is both unknown and lacking, and the error names it both ways.
fn read_plate(entry: WrittenPlate, index: Size, zones: [Zone]) -> Plate {
  claim succeeds
    == ((every zone in zones { entry.has(zone.name) }) and every name, _ in entry {
      any zone in zones { zone.name == name }
    })

  claim if succeeds {
    result.size == zones.size
      and every i, zone in zones { entry.get(zone.name) is some(mm) and result[i] == mm.units }
  }

  var plate = List<Thickness>(), mistakes = List<Text>()
  for name, _ in entry {
    if not zones.any(zone => zone.name == name) { mistakes.push("there's no zone named {name}") }
  }

  for zone in zones {
    match entry.get(zone.name) {
      some(thickness) => plate.push(thickness.units)
      none => mistakes.push("zone {zone.name} has no thickness")
    }
  }

  check(mistakes.is_empty(), "first_plates[{index}]: {mistakes.join(", and ")}")
  plate
}

pub fn parse(source: [u8]) -> Plan {
  written = json.decode_strict<Written>(source) catch e {
    // The usual message would hide the name of a listed plate's zone.
    fail Invalid {
      reason: if e.path.starts_with("first_plates[") { e.public_message() } else { "{e}" },
    }
  }

  check(written.simulator.size > 0, "simulator: give a program, and then any arguments")
  check(written.tones.size > 0, "tones: give at least one")
  check(written.zones.size > 0, "zones: give at least one")
  check(written.time_limit_seconds > 0s, "time_limit_seconds: must be above 0")
  check(written.recheck_seconds > 0s, "recheck_seconds: must be above 0")

  tone_names: List<Text> = written.tones.map(tone => "{tone.name}")
  check(are_distinct(tone_names), "two tones have the same name")
  targets = written.tones.map(tone => {
    pitch.of_hertz(tone.hz) else fail Invalid { reason: "tone {tone.name}: hz must be above 0" }
  })

  zones = written.zones.map(read_zone)
  check(are_distinct(zones.map(zone => zone.name)), "two zones have the same name")
  check_layout(written.layout, zones)

  var first_plates = List<Plate>()
  for index, entry in written.first_plates { first_plates.push(read_plate(entry, index, zones)) }

  memory_limit = settings.SizeBase.binary.parse_size(written.memory_limit)
    else fail Invalid { reason: "memory_limit: must be a size, such as 500M or 2G" }

  check(memory_limit > 0, "memory_limit: must be above 0")
  Plan {
    simulator: written.simulator,
    tone_names,
    targets,
    zones,
    layout: written.layout,
    tolerance: written.tolerance_cents.units,
    step: written.step_mm.units,
    crash_radius: written.crash_radius_mm.units,
    max_trials: written.max_trials,
    jobs: written.jobs,
    time_limit: written.time_limit_seconds,
    memory_limit,
    seed: written.seed,
    check_after: written.check_after,
    recheck_time: written.recheck_seconds,
    max_rechecks: written.max_rechecks,
    first_plates,
  }
}

pub fn Plan.allows(self, plate: [Thickness]) -> Bool {
  claim result
    == (plate.size == @zones.size
      and every i in 0..plate.size { @zones[i].thinnest <= plate[i] <= @zones[i].thickest })

  if plate.size != @zones.size { return false }
  for i, zone in @zones {
    if plate[i] < zone.thinnest or plate[i] > zone.thickest { return false }
  }

  true
}

// Whether each thickness is a whole number of steps from the thinnest that its zone allows.
pub fn Plan.is_on_steps(self, plate: [Thickness]) -> Bool {
  claim result
    == (plate.size == @zones.size
      and every i in 0..plate.size { (plate[i] - @zones[i].thinnest) % @step == 0 })

  if plate.size != @zones.size { return false }
  for i, zone in @zones {
    if (plate[i] - zone.thinnest) % @step != 0 { return false }
  }

  true
}

// How far the worst of these tones is from its target.
pub fn Plan.miss(self, tones: [Pitch]) -> Interval {
  require tones.size == @targets.size
  claim every i in 0..tones.size { (tones[i] - @targets[i]).abs() <= result }
  claim result == 0 or any i in 0..tones.size { (tones[i] - @targets[i]).abs() == result }

  pitch.distance(tones, @targets)
}

// Whether every one of the plan's tones is within the tolerance of its target.
pub spec fn Plan.is_in_tune(self, tones: [Pitch]) -> Bool {
  tones.size == @targets.size
    and every i in 0..tones.size { (tones[i] - @targets[i]).abs() <= @tolerance }
}

pub fn millimeters_text(length: Length) -> Text {
  claim result == "{length / 100}.{(length % 100).zero_pad(2)}"

  Millimeters.units(length).text()
}

// The words that tell the simulator which plate to try, such as "edge=2.85".
pub fn Plan.arguments(self, plate: [Thickness]) -> List<Text> {
  require plate.size <= @zones.size
  claim result.size == plate.size
  claim every i in 0..plate.size { result[i] == "{@zones[i].name}={millimeters_text(plate[i])}" }

  List.filled_by(plate.size, i => "{@zones[i].name}={millimeters_text(plate[i])}")
}
