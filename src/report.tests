import ./samples { failed, finished, small_plan, stopped, tones_off_by }
import ./trials { Finish, Forecast }

const a: plan.Plate = [250, 300]

test "the map is of the best finished trial" {
  history = [
    finished(a, 9),
    finished([205, 395], -4),
    failed([300, 250]),
    stopped(a, :over_limit(:time(1s))),
  ]
  expect thickness_map(small_plan(), history) == """
    Thickness map, from trial 2. Every tone is within the tolerance of 5.0 cents.

          2.05
     2.05 3.95 2.05

    Zone    Carve to       Allowed
    edge     2.05 mm  2.00 to 3.00
    center   3.95 mm  2.50 to 4.00

    Tone  Simulated    Target  Cents
    low     99.8 Hz  100.0 Hz   -4.0
    high   400.0 Hz  400.0 Hz   +0.0

    Trials: 2 finished, 0 cut short, 1 killed at a limit, 1 failed.
    Repeatable crashes: 0.

    """
}

test "the map says so if the targets were missed, or if there's no plate" {
  expect thickness_map(small_plan(), [finished(a, 5)]).contains("Every tone is within")
  expect thickness_map(small_plan(), [finished(a, 6)]).contains("It MISSES the tolerance of 5.0")
  expect thickness_map(small_plan(), [failed(a)]).starts_with("No plate to recommend")
}

test "trials that were set aside have a line of their own on the map, and are in no other count" {
  history = [failed(a), samples.set_aside(a), samples.set_aside(a)]
  expect thickness_map(small_plan(), history)
    .ends_with("0 killed at a limit, 1 failed.\nRepeatable crashes: 0.\nSet aside in outages: 2.\n")
}

fn ending(history: [Trial]) -> Text {
  latest_trial(small_plan(), history).trim_prefix("trial {history.size}  edge=2.50 center=3.00  ")
}

test "each way that a trial can end has its line" {
  forecast = Forecast { tones: tones_off_by(90), stage: 4, movement: 9 }
  expect ending([finished(a, 9)]) == "9.0 cents off, the best so far"
  expect ending([finished([200, 250], 1), finished(a, 9)]) == "9.0 cents off"
  expect ending([failed(a)]) == "failed (SIGSEGV)"
  expect ending([failed(a), failed(a)]) == "crashed again, so nearby plates are forbidden (SIGSEGV)"
  expect ending([failed(a), failed(a), samples.set_aside(a)]) == "failed (SIGSEGV)"
  expect ending([stopped(a, :hopeless(forecast))]) == "cut short, heading for 90.0 cents off"
  expect ending([stopped(a, :over_limit(:time(1s)))]) == "killed at the time limit"
  expect ending([stopped(a, :over_limit(:memory(1)))]) == "killed at the memory limit"
}

test "the verdict changes at the tolerance, on either side of a target" {
  (error, verdict) = each((500, "Every"), (-500, "Every"), (501, "It MISSES"), (-501, "It MISSES"))
  plan = small_plan()
  finish = Finish { tones: [plan.targets[0], plan.targets[1] + error], wander: [] }
  expect thickness_map(plan, [Trial { plate: a, outcome: :finished(finish) }])
    .starts_with("Thickness map, from trial 1. {verdict}")
}

test "a fine tolerance isn't rounded" {
  plan = Plan { ..small_plan(), tolerance: 14 }
  expect heading(plan, 1, [plan.targets[0] + 14, plan.targets[1]])
    == "Thickness map, from trial 1. Every tone is within the tolerance of 0.14 cents.\n"
}

test "the map gives the very tolerance that's in her plan" (tolerance: pitch.Interval) {
  words = heading(Plan { ..small_plan(), tolerance }, 1, tones_off_by(0)).words().list()
  expect plan.Cents.read(words[words.size - 2])?.units == tolerance
}

test "thicknesses of different widths keep the plate's shape, and its holes" {
  expect format_drawing([["", "2.50"], ["2.50", "", "12.00", ""]])
    == "        2.50\n  2.50       12.00\n\n"
  expect format_drawing([]) == ""
}
