{
  "simulator": ["platetune", "toy"],
  "tones": [
    {"name": "mode1", "hz": 100},
    {"name": "mode2", "hz": 170},
    {"name": "mode5", "hz": 380}
  ],
  "zones": [
    {"name": "upper", "min_mm": 2.2, "max_mm": 3.4, "mark": "u"},
    {"name": "center", "min_mm": 2.6, "max_mm": 4.0, "mark": "c"},
    {"name": "lower", "min_mm": 2.2, "max_mm": 3.4, "mark": "l"},
    {"name": "flanks", "min_mm": 2.2, "max_mm": 3.4, "mark": "f"},
    {"name": "edge", "min_mm": 2.4, "max_mm": 4.0, "mark": "e"}
  ],
  "layout": [
    "    eee",
    "  eeuuuee",
    " euuuuuuue",
    " euuuuuuue",
    " euuuuuuue",
    "  effcffe",
    "   efcfe",
    "   efcfe",
    "  efcccfe",
    " effcccffe",
    "ellllllllle",
    "ellllllllle",
    "ellllllllle",
    " eelllllee",
    "   eeeee"
  ],
  "tolerance_cents": 3,
  "step_mm": 0.05,
  "crash_radius_mm": 0.1,
  "max_trials": 200,
  "jobs": 4,
  "time_limit_seconds": 5,
  "memory_limit": "150M",
  "recheck_seconds": 1
}
