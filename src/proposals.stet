// The search method. It fits a linear model to the trials around the best plate, and proposes the
// plate nearby that the model likes best. How far it looks is drawn afresh each time, so trials
// that run side by side differ, and now and then it tries a plate at random.
import random { Rng }
import ./model { Sample }
import ./pitch { Pitch }
import ./plan { Plan, Plate, Thickness, Zone }
import ./space { Space }
import ./trials { Trial }

const chance_of_exploring = 0.1
const random_draws = 50
const annealing_moves_per_zone = 1500

// The bounds on how far from the best plate to look, as a share of each zone's range.
const least_reach = 0.1
const most_reach = 0.6

// The last estimate of a trial that was cut short is rough, but it keeps the model from making the
// same mistake again.
const weight_of_a_forecast = 0.1

// A trial that says something about its part of the plan. It has no tones if it crashed or broke a
// limit that still holds.
data Landmark { plate: read Plate, tones: read List<Pitch>?, weight: F64 }

// Returns none if it didn't come across an open plate. A bold proposal doesn't keep away from
// trouble, apart from the plates that are forbidden.
pub fn propose(plan: Plan, history: [Trial], room: Space, is_bold: Bool, edit rng: Rng) -> Plate? {
  claim if result is some(plate) { room.is_open(plan, plate) }

  var known = landmarks(plan, history, room)
  if is_bold { known.retain(each => each.tones is not none) }
  has_enough = known.count(each => each.tones is not none) > plan.zones.size
  if has_enough
      and not rng.chance(chance_of_exploring)
      and trials.best(plan, history) is some(best) {
    if improve(plan, history[best.index], known, room, edit rng) is some(plate) { return plate }
  }

  explore(plan, known, room, edit rng)
}

fn landmarks(plan: Plan, history: [Trial], room: Space) -> List<Landmark> {
  var known = List<Landmark>()
  for plate in room.crashes { known.push(Landmark { plate, tones: none, weight: 0.0 }) }
  for trial in history {
    plate = trial.plate
    match trial.outcome {
      :finished(finish) => known.push(Landmark { plate, tones: finish.tones, weight: 1.0 })
      :stopped(:hopeless(forecast)) => {
        known.push(Landmark { plate, tones: forecast.tones, weight: weight_of_a_forecast })
      }
      :stopped(:over_limit(limit)) => if limit.still_holds(plan) {
        known.push(Landmark { plate, tones: none, weight: 0.0 })
      }
      :failed(_) | :set_aside(_) => {}
    }
  }

  known
}

// A difference in thickness as a share of the zone's range, so that all zones count alike.
fn share(zone: Zone, difference: Int) -> F64 {
  F64(difference) / F64(max(zone.thickest - zone.thinnest, 1))
}

fn squared_distance(plan: Plan, plate: [Thickness], other: [Thickness]) -> F64 {
  var total = 0.0
  for i, zone in plan.zones { total += share(zone, plate[i] - other[i]).powi(2) }
  total
}

// The forbidden regions are small beside the trouble that they're a sign of. So the search also
// prefers a plate whose nearest landmark went well.
fn looks_safe(plan: Plan, known: [Landmark], plate: [Thickness]) -> Bool {
  nearest = known.min_by(each => squared_distance(plan, plate, each.plate)) else return true
  nearest.tones is not none
}

// The zone's allowed step that's nearest to this thickness.
fn snap(zone: Zone, step: Thickness, thickness: F64) -> Thickness {
  last = (zone.thickest - zone.thinnest) / step
  steps = ((thickness - F64(zone.thinnest)) / F64(step)).round().to_int_clamped(0, last)
  zone.thinnest + steps * step
}

fn explore(plan: Plan, known: [Landmark], room: Space, edit rng: Rng) -> Plate? {
  claim if result is some(plate) { room.is_open(plan, plate) }

  var risky: Plate? = none
  for _ in 0..random_draws {
    var plate = List<Thickness>()
    for zone in plan.zones {
      plate.push(
        zone.thinnest + plan.step * rng.between(0, (zone.thickest - zone.thinnest) / plan.step)
      )
    }

    if not room.is_open(plan, plate) { continue }
    if looks_safe(plan, known, plate) { return plate }
    risky = plate
  }

  risky
}

// The model around the best plate.
type Surface { center: read Plate, tones: read List<Pitch>, slopes: List<List<F64>> }

fn Surface.fit(plan: Plan, best: Trial, known: [Landmark], reach: F64) -> Surface {
  :finished(finish) = best.outcome else panic("the best trial has finished")
  var samples = List<Sample>()
  for each in known {
    tones = each.tones else continue

    // A linear model's error grows with the square of the distance.
    error = squared_distance(plan, each.plate, best.plate) + reach * reach
    samples.push(Sample {
      offsets: List.filled_by(
        plan.zones.size,
        i => share(plan.zones[i], each.plate[i] - best.plate[i]),
      ),
      changes: List.filled_by(tones.size, i => F64(tones[i] - finish.tones[i])),
      weight: each.weight / (error * error),
    })
  }

  slopes = model.fit(samples, plan.zones.size, plan.targets.size)
  Surface { center: best.plate, tones: finish.tones, slopes }
}

// The predicted miss. A little of every tone's error is added, to guide the search where the worst
// tone can't be helped.
fn Surface.cost(self, plan: Plan, plate: [Thickness]) -> F64 {
  var worst = 0.0, total = 0.0
  for tone, slopes in @slopes {
    var error = F64(@tones[tone] - plan.targets[tone])
    for i, zone in plan.zones { error += slopes[i] * share(zone, plate[i] - @center[i]) }
    worst = max(worst, error.abs())
    total += error.abs()
  }

  worst + 0.05 * total / F64(@slopes.size)
}

// Wanders down the model by simulated annealing, and returns the best plate on the way that's open
// and looks safe. Good plates lie along narrow valleys, where going only downhill soon gets stuck.
fn improve(plan: Plan, best: Trial, known: [Landmark], room: Space, edit rng: Rng) -> Plate? {
  claim if result is some(plate) { room.is_open(plan, plate) }

  reach = least_reach * (most_reach / least_reach).pow(rng.float())
  surface = Surface.fit(plan, best, known, reach)
  moves = annealing_moves_per_zone * plan.zones.size
  first_temperature = surface.cost(plan, best.plate)
  var here = best.plate, cost_here = first_temperature
  var found: Plate? = none, lowest_cost = F64.infinity()
  for move in 0..moves {
    plate = nudged(plan, here, best.plate, reach, edit rng)
    cost = surface.cost(plan, plate)
    if cost < lowest_cost and room.is_open(plan, plate) and looks_safe(plan, known, plate) {
      found = plate
      lowest_cost = cost
    }

    temperature = first_temperature * (1.0 - F64(move) / F64(moves))
    if cost < cost_here - temperature * (1.0 - rng.float()).ln() {
      here = plate
      cost_here = cost
    }
  }

  found
}

// Moves a few of the zones, and keeps each within `reach` of the center, or a step if that's more.
fn nudged(plan: Plan, from: [Thickness], center: [Thickness], reach: F64, edit rng: Rng) -> Plate {
  var plate = List<Thickness>()
  size = rng.float()
  for i, zone in plan.zones {
    limit = max(reach * F64(zone.thickest - zone.thinnest), F64(plan.step))
    var offset = F64(from[i] - center[i])
    if rng.below(plan.zones.size) < 3 { offset += rng.normal() * max(size * limit, F64(plan.step)) }
    plate.push(snap(zone, plan.step, F64(center[i]) + offset.clamp(-limit, limit)))
  }

  plate
}
