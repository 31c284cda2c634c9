// The files that a search is kept in.
import io
import json { Json }
import ./folders { Folder }
import ./plan { Plan }
import ./trials { Trial }

// The trials mean something only for this simulator, and for these zones and tones in this order.
// The rest of the plan may change between runs.
data Saved { simulator: List<Text>, zones: List<Text>, tones: List<Text>, trials: List<Trial> }

Saved is Json {
  is_saved = true
  version = 2

  // The trouble since the last finished trial is in doubt.
  fn upgrade(take old: SavedV1) -> Saved {
    last_finished = old.trials.find_last_where(trial => trial.outcome is :finished(_)) else -1
    history = List.filled_by(old.trials.size, i => {
      trial = old.trials[i]
      Trial { ..trial, is_in_doubt: i > last_finished and trial.outcome.trouble() is not none }
    })

    Saved { simulator: old.simulator, zones: old.zones, tones: old.tones, trials: history }
  }
}

// This is from before doubt was recorded.
data SavedV1 { simulator: List<Text>, zones: List<Text>, tones: List<Text>, trials: List<Trial> }

SavedV1 is Json

pub data Unusable { reason: Text }

fn saved_for(plan: Plan, history: [Trial]) -> Saved {
  claim result.trials == history

  zones = plan.zones.map(zone => zone.name)
  Saved { simulator: plan.simulator, zones, tones: plan.tone_names, trials: history }
}

fn fits(trial: Trial, plan: Plan) -> Bool {
  trial.plate.size == plan.zones.size and match trial.outcome {
    :finished(finish) => finish.tones.size == plan.targets.size
    :stopped(:hopeless(forecast)) => forecast.tones.size == plan.targets.size
    :failed(_) | :stopped(:over_limit(_)) | :set_aside(_) => true
  }
}

fn decode(source: [u8], plan: Plan) -> List<Trial> {
  claim if succeeds { result.all(trial => fits(trial, plan)) }

  // A damaged file is never taken for a shorter history.
  claim if succeeds { json.decode_saved<Saved>(source).trials == result }

  // What was saved for this plan is accepted, and comes back whole.
  claim every history: List<Trial> {
    if json.spells(source, saved_for(plan, history)) and history.all(trial => fits(trial, plan)) {
      succeeds and result == history
    }
  }

  saved = json.decode_saved<Saved>(source) catch e { fail Unusable { reason: "it's damaged: {e}" } }
  expected = saved_for(plan, [])
  for (what, found, wanted) in [
    ("simulator", saved.simulator, expected.simulator),
    ("zones", saved.zones, expected.zones),
    ("tones", saved.tones, expected.tones),
  ] {
    if found != wanted {
      fail Unusable { reason: "it's for the {what} `{found.join(" ")}`, so use another folder" }
    }
  }

  if not saved.trials.all(trial => fits(trial, plan)) {
    fail Unusable { reason: "it's damaged: a trial has the wrong number of zones or tones" }
  }

  saved.trials
}

const trials_file = "trials.json"

// Returns no trials if none have been saved yet.
pub fn load(folder: Folder, plan: Plan) -> List<Trial> {
  // Only a missing file is taken for an empty history, so one that can't be read is never replaced.
  claim if succeeds {
    (Folder.read failed io.Error { reason: :missing, .. } and result.is_empty())
      or any io.Folder.read(_, _, _) returned source { decode(source, plan) == result }
  }

  source = folder.read(trials_file) catch io.Error { reason: :missing, .. } { return [] }
  decode(source, plan)
}

// After a crash or a power cut, the file has either the earlier trials or all of these.
pub fn save(folder: Folder, plan: Plan, history: [Trial]) {
  claim if succeeds {
    any io.Folder.save(_, _, source, _, durable) returned _ {
      durable and json.spells(source, saved_for(plan, history))
    }
  }

  folder.save(trials_file, json.encode(saved_for(plan, history)))
}

pub fn save_map(folder: Folder, map: Str) {
  claim if succeeds {
    any io.Folder.save(_, _, contents, _, _) returned _ { contents == map.bytes }
  }

  folder.save("map.txt", map)
}
