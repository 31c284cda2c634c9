// The plan that a scene gives the tuner.
import json { Json }
import time
import server/scenarios { write_file }
import ../plan { Cents, Millimeters }

// A field that's none is left out of the file, and so gets the program's own default.
pub data PlanFile is Json {
  simulator: List<Text> = ["sim"],
  tones: List<Tone> = [Tone { name: "tap", hz: 100 }],
  zones: List<Zone>,
  layout: List<Text>? = none,
  tolerance_cents: Cents? = none,
  step_mm: Millimeters = 0.1,
  time_limit_seconds: time.Seconds = 10s,
  crash_radius_mm: Millimeters? = none,
  jobs: Int? = none,
  max_trials: Int? = none,
  check_after: Int? = none,
  recheck_seconds: time.Seconds? = none,
  max_rechecks: Int? = none,
  first_plates: List<Entry>? = none,
}

pub data Tone { name: Text, hz: Int }
pub data Zone { name: Text, min_mm: Millimeters, max_mm: Millimeters, mark: Text? = none }
pub type Entry = Map<Text, Millimeters>

pub fn write_plan(plan: PlanFile) { write_file("plan.json", json.encode(plan)) }

// Most plans have just this one zone.
pub fn top(min_mm: Millimeters, max_mm: Millimeters) -> List<Zone> {
  [Zone { name: "top", min_mm, max_mm }]
}

// A list of plates for such a plan.
pub fn tops(thicknesses: [Millimeters]) -> List<Entry> {
  thicknesses.map(mm => entry([("top", mm)]))
}

pub fn entry(thicknesses: [(Text, Millimeters)]) -> Entry { Map.of_pairs(thicknesses) }
