// How trials ended, and what follows from that: the best plate, the retries and the crashes.
import exec
import json { Json }
import time
import ./pitch { Interval, Pitch }
import ./plan { Length, Plan, Plate, Thickness }

// One run of the simulator. A retry is another trial of the same plate.
pub data Trial { plate: Plate, outcome: Outcome, is_in_doubt: Bool = false }
  where not is_in_doubt or outcome.trouble() is not none

pub Trial is Json

pub type Outcome =
  | finished(Finish)    // It ran to completion.
  | failed(Failure)     // It fell over by itself.
  | stopped(Stop)       // The tuner killed it.
  | set_aside(Trouble)  // Its trouble was put down to an outage, so it's as if it had never run.

// `wander` says how far its estimates were from `tones`, at each stage of the run.
pub data Finish { tones: List<Pitch>, wander: List<Interval> }

pub data Failure { fault: Fault, last_line: Text }
pub type Fault = exit_code(Int) | signal(Int) | no_final_tones

// A limit that a trial broke, as it was set at the time.
pub type Limit = time(time.Seconds) | memory(Int)

// Whether she hasn't raised it since.
pub fn Limit.still_holds(self, plan: Plan) -> Bool {
  match self {
    :time(limit) => limit >= plan.time_limit
    :memory(limit) => limit >= plan.memory_limit
  }
}

pub type Stop = hopeless(Forecast) | over_limit(Limit)

// What an outage of the simulator could be to blame for.
pub type Trouble = failed(Failure) | over_limit(Limit)

pub fn Outcome.trouble(self) -> Trouble? {
  claim (result is not none) == (self is :failed(_) | :stopped(:over_limit(_)))

  match self {
    :failed(failure) => :failed(failure)
    :stopped(:over_limit(limit)) => :over_limit(limit)
    :finished(_) | :stopped(:hopeless(_)) | :set_aside(_) => none
  }
}

// A trial's latest estimate, the stage that it came at, and how far its last few estimates moved.
pub data Forecast { tones: List<Pitch>, stage: Size, movement: Interval }

pub const failures_in_a_crash = 2

// `stop` is the tuner's reason, if it killed the trial, and `finish` is what the simulator reported
// as final. Returns none if the status says nothing about the plate, as when nothing was started.
pub fn outcome_of(
  stop: Stop?,
  status: exec.ExitStatus,
  finish: Finish?,
  last_line: Str,
) -> Outcome? {
  claim (result is some(:finished(_)))
    == (stop is none and status is :exited(0) and finish is not none)
  claim if result is some(:finished(kept)) { finish == kept }
  claim if stop is some(reason) { result is some(:stopped(kept)) and kept == reason }
  claim (result is some(:failed(_)))
    == (stop is none and match status {
      :exited(code) => code != 0 or finish is none
      :killed(_) => true
      else => false
    })

  if stop is some(reason) { return :stopped(reason) }
  fault: Fault = match status {
    :exited(0) => if finish is some(whole) { return :finished(whole) } else { :no_final_tones }
    :exited(code) => :exit_code(code)
    :killed(signal) => :signal(signal)
    :not_runnable | :failed(_) | :timed_out | :canceled | :too_large | :needs_terminal => {
      return none
    }
  }

  :failed(Failure { fault, last_line })
}

// How much of `max_trials` these have used up.
pub fn used(trials: [Trial]) -> Size { trials.count(trial => trial.outcome is not :set_aside(_)) }

pub fn count_set_aside(trials: [Trial]) -> Size {
  trials.count(trial => trial.outcome is :set_aside(_))
}

// The plates that have a trial that isn't set aside.
pub fn tried(trials: [Trial]) -> Set<Plate> {
  claim every plate: Plate {
    result.has(plate)
      == any trial in trials { trial.plate == plate and trial.outcome is not :set_aside(_) }
  }

  var plates = Set<Plate>()
  for trial in trials {
    if trial.outcome is not :set_aside(_) { plates.add(trial.plate) }
  }

  plates
}

// How far the trial's worst tone is from its target, if its plate could be recommended.
fn Trial.miss(self, plan: Plan) -> Interval? {
  :finished(finish) = @outcome else return none
  if not plan.allows(@plate) or not plan.is_on_steps(@plate) { return none }
  if finish.tones.size != plan.targets.size { return none }
  plan.miss(finish.tones)
}

// A trial's position in the list, and its miss.
pub data Best { index: Size, miss: Interval }

// The trial to recommend. Of equally good ones, it's the earliest.
pub fn best(plan: Plan, trials: [Trial]) -> Best? {
  claim if result is some(chosen) {
    chosen.index < trials.size
      and plan.allows(trials[chosen.index].plate)
      and plan.is_on_steps(trials[chosen.index].plate)
      and trials[chosen.index].outcome is :finished(finish)
      and finish.tones.size == plan.targets.size
      and chosen.miss == plan.miss(finish.tones)
  }

  claim every trial in trials {
    if trial.outcome is :finished(finish)
        and plan.allows(trial.plate)
        and plan.is_on_steps(trial.plate)
        and finish.tones.size == plan.targets.size {
      result is some(chosen) and chosen.miss <= plan.miss(finish.tones)
    }
  }

  claim if result is some(chosen) {
    every i in 0..chosen.index {
      if trials[i].miss(plan) is some(miss) { miss > chosen.miss }
    }
  }

  var leader: Best? = none
  for index, trial in trials {
    miss = trial.miss(plan) else continue
    if leader is some(ahead) and ahead.miss <= miss { continue }
    leader = Best { index, miss }
  }

  leader
}

pub fn meets_targets(plan: Plan, trials: [Trial]) -> Bool {
  claim result
    == (best(plan, trials) is some(chosen)
      and trials[chosen.index].outcome is :finished(finish)
      and plan.is_in_tune(finish.tones))

  // A plate that's in tune is never passed over for one that isn't.
  claim every trial in trials {
    if plan.allows(trial.plate)
        and plan.is_on_steps(trial.plate)
        and trial.outcome is :finished(finish)
        and plan.is_in_tune(finish.tones) {
      result
    }
  }

  best(plan, trials) is some(chosen) and chosen.miss <= plan.tolerance
}

pub fn is_crash(trials: [Trial], plate: Plate) -> Bool {
  // A plate that has ever finished is no crash.
  claim every trial in trials {
    if trial.plate == plate and trial.outcome is :finished(_) { not result }
  }

  // Otherwise it takes two failures of the simulator's own, whatever the tuner has killed.
  claim if not trials.any(trial => trial.plate == plate and trial.outcome is :finished(_)) {
    result == (trials.count(trial => trial.plate == plate and trial.outcome is :failed(_)) >= 2)
  }

  trials.count(trial => trial.plate == plate and trial.outcome is :failed(_)) >= failures_in_a_crash
    and not trials.any(trial => trial.plate == plate and trial.outcome is :finished(_))
}

// The plates on which the simulator crashes repeatably.
pub fn crashes(trials: [Trial]) -> List<Plate> {
  claim every plate in result { is_crash(trials, plate) }
  claim every plate in result {
    any trial in trials { trial.plate == plate and trial.outcome is :failed(_) }
  }

  claim every trial in trials {
    if trial.outcome is :failed(_) and is_crash(trials, trial.plate) { result.has(trial.plate) }
  }

  var found = List<Plate>()
  for trial in trials {
    if trial.outcome is :failed(_)
        and not found.has(trial.plate)
        and is_crash(trials, trial.plate) {
      found.push(trial.plate)
    }
  }

  found
}

pub spec fn is_forbidden(plan: Plan, trials: [Trial], plate: Plate) -> Bool {
  any trial in trials {
    trial.outcome is :failed(_)
      and is_crash(trials, trial.plate)
      and is_near(plate, trial.plate, plan.crash_radius)
  }
}

// `known` is what `crashes` returned, which is slow to work out for each plate.
pub fn is_near_a_crash(plan: Plan, known: [Plate], plate: Plate) -> Bool {
  known.any(crash => is_near(plate, crash, plan.crash_radius))
}

// Whether the plates are within `radius` of each other in every zone.
pub fn is_near(plate: [Thickness], other: [Thickness], radius: Length) -> Bool {
  claim result
    == (plate.size == other.size
      and every i in 0..plate.size { other[i] - radius <= plate[i] <= other[i] + radius })

  if plate.size != other.size { return false }
  for i in 0..plate.size {
    if (plate[i] - other[i]).abs() > radius { return false }
  }

  true
}

// In trials.json each limit is a case of its own, and these two types keep it so.
pub type SavedStop = hopeless(Forecast) | too_slow(time.Seconds) | too_large(Int)
pub type SavedTrouble = failed(Failure) | too_slow(time.Seconds) | too_large(Int)

pub Stop is StandIn {
  fn stand_in(self) -> SavedStop {
    match self {
      :hopeless(forecast) => :hopeless(forecast)
      :over_limit(:time(limit)) => :too_slow(limit)
      :over_limit(:memory(limit)) => :too_large(limit)
    }
  }

  fn from_stand_in(take saved: SavedStop) -> Stop? {
    match saved {
      :hopeless(forecast) => :hopeless(forecast)
      :too_slow(limit) => :over_limit(:time(limit))
      :too_large(limit) => :over_limit(:memory(limit))
    }
  }
}

pub Trouble is StandIn {
  fn stand_in(self) -> SavedTrouble {
    match self {
      :failed(failure) => :failed(failure)
      :over_limit(:time(limit)) => :too_slow(limit)
      :over_limit(:memory(limit)) => :too_large(limit)
    }
  }

  fn from_stand_in(take saved: SavedTrouble) -> Trouble? {
    match saved {
      :failed(failure) => :failed(failure)
      :too_slow(limit) => :over_limit(:time(limit))
      :too_large(limit) => :over_limit(:memory(limit))
    }
  }
}
