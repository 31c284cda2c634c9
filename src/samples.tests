// A small plan that the tests of several modules share.
import ./plan { Plan }

pub const plan_text = `
  {
    "simulator": ["sim", "--fine"],
    "tones": [{"name": "low", "hz": 100}, {"name": "high", "hz": 400}],
    "zones": [
      {"name": "edge", "min_mm": 2, "max_mm": 3, "mark": "e"},
      {"name": "center", "min_mm": 2.5, "max_mm": 4, "mark": "c"}
    ],
    "layout": [" e", "ece"]
  }
  `

pub fn small_plan() -> Plan {
  plan.parse(plan_text) catch e { panic("{e.reason}") }
}
