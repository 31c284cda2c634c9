// Which trials may owe their trouble to an outage, and not to their plates.
import ./plan { Plan }
import ./search { Choice }
import ./trials { Outcome, Trial }

// Whether `later` goes on from `earlier`. Every trial keeps its number, and only doubt changes one.
pub spec fn keeps(earlier: [Trial], later: [Trial]) -> Bool {
  earlier.size <= later.size and every i in 0..earlier.size { may_become(earlier[i], later[i]) }
}

spec fn may_become(was: Trial, now: Trial) -> Bool {
  now.plate == was.plate
    and if now.outcome == was.outcome {
      was.is_in_doubt or not now.is_in_doubt
    } else {
      was.is_in_doubt and now.outcome is :set_aside(_)
    }
}

pub fn count(history: [Trial]) -> Size { history.count(trial => trial.is_in_doubt) }

pub fn is_too_much(plan: Plan, history: [Trial]) -> Bool { 0 < plan.check_after <= count(history) }

// The history once something has finished that started after the first `earlier_trials` had ended.
pub fn cleared(history: [Trial], earlier_trials: Size) -> List<Trial> {
  claim result.size == history.size
  claim every i in 0..history.size {
    result[i].plate == history[i].plate
      and result[i].outcome == history[i].outcome
      and result[i].is_in_doubt == (history[i].is_in_doubt and i >= earlier_trials)
  }

  List.filled_by(history.size, i => {
    Trial { ..history[i], is_in_doubt: history[i].is_in_doubt and i >= earlier_trials }
  })
}

// Adds a trial that has just ended.
pub fn with_trial(history: [Trial], choice: Choice, outcome: Outcome) -> List<Trial> {
  claim result.size == history.size + 1
  claim result[history.size].plate == choice.plate and result[history.size].outcome == outcome
  claim result[history.size].is_in_doubt == (outcome.trouble() is not none)
  claim every i in 0..history.size {
    result[i].plate == history[i].plate
      and result[i].outcome == history[i].outcome
      and result[i].is_in_doubt
        == (history[i].is_in_doubt and not (outcome is :finished(_) and i < choice.earlier_trials))
  }

  var later = cleared(history, if outcome is :finished(_) { choice.earlier_trials } else { 0 })
  later.push(Trial { plate: choice.plate, outcome, is_in_doubt: outcome.trouble() is not none })
  later
}

// Sets aside every trial that's in doubt.
pub fn set_aside(history: [Trial]) -> List<Trial> {
  claim result.size == history.size
  claim every i in 0..history.size {
    result[i].plate == history[i].plate
      and if history[i].is_in_doubt {
        result[i].outcome is :set_aside(trouble) and history[i].outcome.trouble() == trouble
      } else {
        result[i] == history[i]
      }
  }

  history.map(trial => match trial.outcome.trouble() {
    some(trouble) if trial.is_in_doubt => Trial { plate: trial.plate, outcome: :set_aside(trouble) }
    else => trial
  })
}

// The history once a check has ended.
pub fn with_check(history: [Trial], choice: Choice, has_passed: Bool) -> List<Trial> {
  if has_passed { cleared(history, choice.earlier_trials) } else { set_aside(history) }
}
