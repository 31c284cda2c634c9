// A small plan and its trials, which the tests of several modules share.
import ./pitch { Pitch }
import ./plan { Plan, Plate }
import ./trials { Failure, Finish, Stop, Trial }

pub const plan_text = `
  {
    "simulator": ["sim", "--fine"],
    "tones": [{"name": "low", "hz": 100}, {"name": "high", "hz": 400}],
    "zones": [
      {"name": "edge", "min_mm": 2, "max_mm": 3, "mark": "e"},
      {"name": "center", "min_mm": 2.5, "max_mm": 4, "mark": "c"}
    ],
    "layout": [" e", "ece"]
  }
  `

pub fn small_plan() -> Plan {
  plan.parse(plan_text) catch e { panic("{e.reason}") }
}

// A trial of the small plan whose low tone is this many cents sharp, and whose high tone is right.
pub fn finished(plate: Plate, cents: Int) -> Trial {
  Trial { plate, outcome: :finished(Finish { tones: tones_off_by(cents), wander: [] }) }
}

pub fn failed(plate: Plate) -> Trial {
  Trial { plate, outcome: :failed(Failure { fault: :signal(11), last_line: "" }) }
}

pub fn stopped(plate: Plate, stop: Stop) -> Trial { Trial { plate, outcome: :stopped(stop) } }

pub fn set_aside(plate: Plate) -> Trial {
  Trial { plate, outcome: :set_aside(:failed(Failure { fault: :signal(11), last_line: "" })) }
}

pub fn tones_off_by(cents: Int) -> List<Pitch> {
  targets = small_plan().targets
  [targets[0] + cents * 100, targets[1]]
}
