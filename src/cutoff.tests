import ./estimates { Estimates }
import ./samples { small_plan, tones_off_by }
import ./trials { Finish }

// A finished trial that's 20 cents off, and whose estimates wandered by these many cents.
fn wandered(cents: [Int]) -> Trial {
  finish = Finish { tones: tones_off_by(20), wander: cents.map(each => Interval(each * 100)) }
  Trial { plate: [250, 300], outcome: :finished(finish) }
}

fn usual_trials() -> List<Trial> { List.filled(5, wandered([160, 80, 40, 20, 10, 5])) }

// How many of these estimates, in cents off, a trial gets to print before it's cut short.
fn cut_after(history: [Trial], cents: [Int]) -> Int? {
  plan = small_plan()
  cutoff = try learn(plan, history)
  var estimates = Estimates.new()
  for index, error in cents {
    estimates.add(tones_off_by(error))
    if estimates.forecast() is some(forecast) and cutoff.is_hopeless(plan, forecast) {
      return index + 1
    }
  }

  none
}

test "a trial is cut as soon as twice the wander can't bring it level with the best" {
  expect cut_after(usual_trials(), List.filled(9, 101)) == 3
  expect cut_after(usual_trials(), List.filled(9, -100)) == 4
  expect cut_after(usual_trials(), List.filled(9, 31)) == 6
  expect cut_after(usual_trials(), List.filled(99, 30)) is none
}

test "nothing is cut until five finished trials have given estimates" {
  expect cut_after(usual_trials()[..4] + [wandered([])], List.filled(9, 900)) is none
}

test "a plate that's off her steps is no rival, but its wander still counts" {
  perfect = Finish { tones: tones_off_by(0), wander: [] }
  off_steps = Trial { plate: [251, 300], outcome: :finished(perfect) }
  expect cut_after(usual_trials() + [off_steps], List.filled(99, 30)) is none

  jumped = Trial { ..wandered([200, 200, 200, 200, 200, 0]), plate: [251, 300] }
  expect cut_after(usual_trials() + [jumped], [300, 300, 300, 300, 300, 0]) is none
}

test "a slow starter that's on its way is left alone" {
  path = List.filled_by(60, i => (900.0 * 0.9.powi(i)).to_int_clamped(0, 900))
  expect cut_after(usual_trials(), path) is none
}

test "once one trial has been seen to sit still and then jump, others may too" {
  path = [300, 300, 300, 300, 300, 0]
  expect cut_after(usual_trials(), path) == 3
  expect cut_after(usual_trials() + [wandered([200, 200, 200, 200, 200, 0])], path) is none
}
