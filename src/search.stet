// Chooses the next trial or check. It keeps no state of its own, so a resumed search loses nothing.
import random { Rng }
import ./plan { Plan, Plate }
import ./proposals
import ./space { Space }
import ./trials { Trial }

// One new plate in this many is never cut short. Otherwise slow starters could all be cut before
// they settled, and their wander would never be learned.
const full_run_interval = 10

// One in this many pays no heed to trouble nearby. Otherwise a single crash or kill would keep the
// search from everything beyond it. These come halfway between the full runs, which need to finish.
const bold_interval = 10

pub type Kind =
  | cuttable_trial  // It's cut short if it looks hopeless.
  | full_trial
  | check  // It reruns a finished plate in full, to see whether the simulator works.

// `earlier_trials` is how many trials had ended when it was chosen.
pub data Choice { plate: Plate, kind: Kind, earlier_trials: Size }

// Returns none if there's no plate left to try.
pub fn choose(plan: Plan, history: [Trial], running: [Plate]) -> Choice? {
  claim if result is some(choice) { plan.allows(choice.plate) and plan.is_on_steps(choice.plate) }
  claim if result is some(choice) { not trials.is_forbidden(plan, history, choice.plate) }
  claim if result is some(choice) { not running.has(choice.plate) }
  claim if result is some(choice) {
    choice.earlier_trials == history.size and choice.kind is not :check
  }

  // It gives up only once every plate has been tried, is running or is near a repeatable crash.
  claim if result is none
      and history.all(trial => trial.plate.size == plan.zones.size)
      and running.all(plate => plate.size == plan.zones.size) {
    every plate: Plate {
      if plan.allows(plate) and plan.is_on_steps(plate) {
        running.has(plate)
          or history.any(
            trial => trial.plate == plate and trial.outcome is :finished(_) | :stopped(_)
          )
          or trials.is_forbidden(plan, history, plate)
      }
    }
  }

  // A failure that's still open is retried before any new plate, however long ago it was.
  claim every trial in history {
    if trial.outcome is :failed(_)
        and Space.new(plan, history, running).is_open(plan, trial.plate) {
      result is some(choice) and any earlier in history {
        earlier.plate == choice.plate and earlier.outcome is :failed(_)
      }
    }
  }

  // A retry is never cut short, since it has to show whether the failure repeats.
  claim if result is some(choice) and choice.kind is :cuttable_trial {
    every trial in history {
      trial.plate != choice.plate or trial.outcome is :set_aside(_)
    }
  }

  // She gets the tones of a listed plate, and never pays for a finished plate twice.
  claim if result is some(choice) and plan.first_plates.has(choice.plate) {
    choice.kind is :full_trial
  }

  claim if result is some(choice) { not has_finished(history, choice.plate) }

  // Only a retry goes ahead of the first entry that's waiting.
  claim every i, plate in plan.first_plates {
    if is_waiting(plan, history, running, plate)
        and every j in 0..i { not is_waiting(plan, history, running, plan.first_plates[j]) } {
      result is some(choice) and (choice.plate == plate or has_failed(history, choice.plate))
    }
  }

  room = Space.new(plan, history, running)
  number = trials.used(history) + running.size
  is_bold = number % bold_interval == bold_interval / 2

  // This counts the trials that were set aside, or a search that gave up on a few real crashes
  // would draw the same plates each time that it was resumed.
  var rng = random.stream(plan.seed, history.size + running.size)
  plate = try candidate(plan, history, room, is_bold, edit rng)
  is_new = history.all(trial => trial.plate != plate or trial.outcome is :set_aside(_))
  may_be_cut_short = is_new and not plan.first_plates.has(plate) and number % full_run_interval != 0
  kind: Kind = if may_be_cut_short { :cuttable_trial } else { :full_trial }
  Choice { plate, kind, earlier_trials: history.size }
}

pub spec fn has_finished(history: [Trial], plate: Plate) -> Bool {
  any trial in history { trial.plate == plate and trial.outcome is :finished(_) }
}

spec fn has_failed(history: [Trial], plate: Plate) -> Bool {
  any trial in history { trial.plate == plate and trial.outcome is :failed(_) }
}

// Two or more of its trials are set aside, and no trial numbered above all of those has finished.
spec fn has_lost_its_place(history: [Trial], plate: Plate) -> Bool {
  history.count(trial => trial.plate == plate and trial.outcome is :set_aside(_)) >= 2
    and not any i in 0..history.size {
      history[i].outcome is :finished(_) and every j in i..history.size {
        history[j].plate != plate or history[j].outcome is not :set_aside(_)
      }
    }
}

// Whether an entry of her list for this plate is still owed a trial, and may have one now.
spec fn is_waiting(plan: Plan, history: [Trial], running: [Plate], plate: Plate) -> Bool {
  not running.has(plate)
    and (every trial in history { trial.plate != plate or trial.outcome is :set_aside(_) })
    and not has_lost_its_place(history, plate)
    and plan.allows(plate)
    and plan.is_on_steps(plate)
    and not trials.is_forbidden(plan, history, plate)
}

fn candidate(plan: Plan, history: [Trial], room: Space, is_bold: Bool, edit rng: Rng) -> Plate? {
  claim if result is some(plate) { room.is_open(plan, plate) }
  claim if result is none { room.find_open(plan) is none }
  claim every trial in history {
    if trial.outcome is :failed(_) and room.is_open(plan, trial.plate) {
      result is some(plate) and has_failed(history, plate)
    }
  }

  claim if next_listed(plan, history, room) is some(listed) {
    result is some(plate) and (plate == listed or has_failed(history, plate))
  }

  for trial in history {
    if trial.outcome is :failed(_) and room.is_open(plan, trial.plate) { return trial.plate }
  }

  if next_listed(plan, history, room) is some(plate) { return plate }
  proposals.propose(plan, history, room, is_bold, edit rng) else room.find_open(plan)
}

// Being listed doesn't open a plate that's forbidden, outside her thicknesses or off her steps.
fn next_listed(plan: Plan, history: [Trial], room: Space) -> Plate? {
  if plan.first_plates.is_empty() { return none }
  tried = trials.tried(history)
  displaced = displaced_plates(history)
  plan.first_plates.first_where(plate => {
    not tried.has(plate) and not displaced.has(plate) and room.is_open(plan, plate)
  })
}

// These may be real crashes, which would be taken for an outage in every run that began with them.
fn displaced_plates(history: [Trial]) -> Set<Plate> {
  claim every plate: Plate { result.has(plate) == has_lost_its_place(history, plate) }

  var once = Set<Plate>(), displaced = Set<Plate>()
  for done, trial in history {
    invariant every plate: Plate {
      once.has(plate)
        == (history[..done].count(each => each.plate == plate and each.outcome is :set_aside(_))
          >= 1)
    }

    invariant every plate: Plate {
      displaced.has(plate) == has_lost_its_place(history[..done], plate)
    }

    if trial.outcome is :finished(_) { displaced.clear() }
    if trial.outcome is :set_aside(_) {
      if once.has(trial.plate) { displaced.add(trial.plate) } else { once.add(trial.plate) }
    }
  }

  displaced
}

// The best finished plate that may still be simulated, if there is one.
pub fn choose_check(plan: Plan, history: [Trial]) -> Choice? {
  claim if result is some(choice) {
    choice.kind is :check and choice.earlier_trials == history.size
  }

  claim if result is some(choice) {
    any trial in history {
      trial.plate == choice.plate and can_check_with(plan, history, trial)
    }
  }

  // There's one whenever any trial qualifies, and none that qualifies came nearer to the targets.
  claim every other in history {
    if can_check_with(plan, history, other) and other.outcome is :finished(rival) {
      result is some(choice) and any trial in history {
        trial.plate == choice.plate
          and trial.outcome is :finished(finish)
          and finish.tones.size == plan.targets.size
          and plan.miss(finish.tones) <= plan.miss(rival.tones)
      }
    }
  }

  crashes = trials.crashes(history)
  usable = history.filter(trial => not trials.is_near_a_crash(plan, crashes, trial.plate))
  plate = usable[(try trials.best(plan, usable)).index].plate
  Choice { plate, kind: :check, earlier_trials: history.size }
}

spec fn can_check_with(plan: Plan, history: [Trial], trial: Trial) -> Bool {
  trial.outcome is :finished(finish)
    and finish.tones.size == plan.targets.size
    and plan.allows(trial.plate)
    and plan.is_on_steps(trial.plate)
    and not trials.is_forbidden(plan, history, trial.plate)
}
