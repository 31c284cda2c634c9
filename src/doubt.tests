import ./samples { failed, finished, stopped, tones_off_by }
import ./trials { Forecast }

const a: plan.Plate = [250, 300]

// Each trial comes with the number of trials that had ended when it started.
fn history_of(ended: [(Trial, Size)]) -> List<Trial> {
  var history = List<Trial>()
  for (trial, earlier_trials) in ended {
    choice = Choice { plate: trial.plate, kind: :cuttable_trial, earlier_trials }
    history = with_trial(history, choice, trial.outcome)
  }

  history
}

fn doubts(ended: [(Trial, Size)]) -> List<Bool> {
  history_of(ended).map(trial => trial.is_in_doubt)
}

test "a trial that fails or breaks a limit is in doubt until a later one finishes" {
  trouble = each(failed(a), stopped(a, :over_limit(:time(1s))), stopped(a, :over_limit(:memory(1))))
  expect doubts([(trouble, 0), (trouble, 1)]) == [true, true]
  expect doubts([(trouble, 0), (finished(a, 9), 1), (trouble, 2)]) == [false, false, true]
}

test "a trial that was already running clears no doubt" {
  expect doubts([(failed(a), 0), (failed(a), 0), (finished(a, 9), 1)]) == [false, true, false]
}

test "a trial that's cut short isn't in doubt, and clears none" {
  cut = stopped(a, :hopeless(Forecast { tones: tones_off_by(90), stage: 4, movement: 9 }))
  expect doubts([(failed(a), 0), (cut, 1)]) == [true, false]
}

test "only the trials in doubt are set aside, and they keep their places and their trouble" {
  history =
    history_of([(failed(a), 0), (finished(a, 9), 1), (stopped(a, :over_limit(:time(1s))), 2)])
  expect set_aside(history)
    == [failed(a), finished(a, 9), Trial { plate: a, outcome: :set_aside(:over_limit(:time(1s))) }]
}

test "a trial that's set aside is no half of a crash, and uses up no trial" {
  history = set_aside(history_of([(failed(a), 0), (failed(a), 1)])) + [failed(a)]
  expect trials.crashes(history).is_empty() and trials.used(history) == 1
}
