// Early stopping: when a running trial can no longer be expected to beat the best plate.
import ./pitch { Interval, Pitch }
import ./plan { Plan }
import ./trials { Forecast, Trial }

// Nothing is cut short until this many finished trials have shown how the estimates wander.
const trials_to_learn_from = 5

// A trial may still move by this many times the widest wander that has been seen at its stage.
const wander_margin = 2

// Or by this many times its own recent movement, which protects one that converges unusually
// slowly. Five covers a trial that closes a tenth of its remaining error with each estimate.
const movement_margin = 5

// What the trials so far ask of a running one. `wander` is the widest at each stage.
pub type Cutoff { best_miss: Interval, wander: List<Interval> }
  claim @wander.size > 0

// A run that goes on past the last stage is taken to be as unsettled as at that stage.
fn at_stage(wander: [Interval], stage: Size) -> Interval {
  require wander.size > 0

  wander[min(stage, wander.size - 1)]
}

fn widest_at(trials: [Trial], stage: Size) -> Interval {
  claim every trial in trials {
    if trial.outcome is :finished(finish) and finish.wander.size > 0 {
      at_stage(finish.wander, stage) <= result
    }
  }

  var widest: Interval = 0
  for trial in trials {
    if trial.outcome is :finished(finish) and finish.wander.size > 0 {
      widest = max(widest, at_stage(finish.wander, stage))
    }
  }

  widest
}

fn stage_count(trial: Trial) -> Size {
  if trial.outcome is :finished(finish) { finish.wander.size } else { 0 }
}

// Returns none while too little is known to cut anything short.
pub fn learn(plan: Plan, history: [Trial]) -> Cutoff? {
  claim if result is not none { history.count(trial => stage_count(trial) > 0) >= 5 }
  claim if result is some(cutoff) {
    trials.best(plan, history) is some(best) and cutoff.best_miss == best.miss
  }

  claim if result is some(cutoff) {
    cutoff.wander.size > 0 and every trial in history { stage_count(trial) <= cutoff.wander.size }
  }

  claim if result is some(cutoff) {
    every stage in 0..cutoff.wander.size { cutoff.wander[stage] == widest_at(history, stage) }
  }

  if history.count(trial => stage_count(trial) > 0) < trials_to_learn_from { return none }
  best = try trials.best(plan, history)
  var stages: Size = 1
  for trial in history { stages = max(stages, stage_count(trial)) }
  Cutoff {
    best_miss: best.miss,
    wander: List.filled_by(stages, stage => widest_at(history, stage)),
  }
}

// How far from the forecast each tone may still settle.
pub fn Cutoff.allowance(self, forecast: Forecast) -> Int {
  max(wander_margin * at_stage(@wander, forecast.stage), movement_margin * forecast.movement)
}

pub fn Cutoff.is_hopeless(self, plan: Plan, forecast: Forecast) -> Bool {
  plan.miss(forecast.tones) - @allowance(forecast) > @best_miss
}

// Say that a trial is found hopeless, and that left alone it would have settled no farther from its
// forecast than twice what some finished trial did from that stage. Then it would have been worse
// than the best plate.
pub proof fn no_winner_is_cut_short(
  plan: Plan,
  history: [Trial],
  forecast: Forecast,
  earlier: Size,
  settled: [Pitch],
) {
  require forecast.tones.size == plan.targets.size, settled.size == plan.targets.size
  require earlier < history.size
  claim if learn(plan, history) is some(cutoff)
      and cutoff.is_hopeless(plan, forecast)
      and history[earlier].outcome is :finished(finish)
      and finish.wander.size > 0
      and pitch.distance(settled, forecast.tones)
        <= 2 * finish.wander[min(forecast.stage, finish.wander.size - 1)] {
    trials.best(plan, history) is some(best) and plan.miss(settled) > best.miss
  }

  // Settling can bring the tones no nearer to the targets than it moves them.
  pitch.triangle(forecast.tones, settled, plan.targets)
}
