import ./samples { failed, finished, small_plan, stopped, tones_off_by }

const a: Plate = [250, 300]
const b: Plate = [280, 350]

test "a trial has finished only if it reported its tones and then exited with 0" {
  finish = Finish { tones: [1, 2], wander: [] }
  expect outcome_of(none, :exited(0), finish, "") == :finished(finish)
  expect outcome_of(none, :killed(11), finish, "oops")
    == :failed(Failure { fault: :signal(11), last_line: "oops" })
  expect outcome_of(none, :exited(3), finish, "")
    is some(:failed(Failure { fault: :exit_code(3), .. }))
  expect outcome_of(none, :exited(0), none, "")
    is some(:failed(Failure { fault: :no_final_tones, .. }))
  expect outcome_of(none, :failed(:missing), none, "") is none
}

test "a trial that the tuner killed was stopped, however it then ended" {
  status = each(exec.ExitStatus.killed(9), :exited(0), :exited(1), :canceled)
  finish = Finish { tones: [1, 2], wander: [] }
  expect outcome_of(:over_limit(:time(1m)), status, finish, "") == :stopped(:over_limit(:time(1m)))
}

test "the best plate has finished, however good a stopped one looked" {
  perfect = stopped(a, :hopeless(Forecast { tones: tones_off_by(0), stage: 9, movement: 0 }))
  expect best(small_plan(), []) is none
  expect best(small_plan(), [perfect, failed(b)]) is none
  expect best(small_plan(), [perfect, finished(b, 40), finished([200, 250], -30), finished(a, 30)])
    == Best { index: 2, miss: 3000 }
}

test "a plate that the plan no longer allows isn't recommended" {
  expect best(small_plan(), [finished([150, 300], 0), finished(a, 9)])
    == Best { index: 1, miss: 900 }
}

test "only a failure that repeats is a crash" {
  expect crashes([failed(a), failed(b)]).is_empty()
  expect crashes([failed(a), failed(b), failed(a)]) == [a]
  expect crashes([failed(a), finished(a, 0)]).is_empty()
  expect crashes([failed(a), failed(a), finished(a, 0)]).is_empty()
  expect crashes([
    failed(a),
    stopped(a, :over_limit(:time(1m))),
    stopped(a, :over_limit(:memory(1))),
  ]).is_empty()
}

test is_near {
  [250, 300], [260, 290], 10 => true
  [250, 300], [250, 311], 10 => false
  [250, 300], [250, 300], 0  => true
}
