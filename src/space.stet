// Which plates are still open to a trial.
import ./cutoff { Cutoff }
import ./plan { Length, Plan, Plate, Thickness, Zone }
import ./trials { Trial }

// `taken` has the plates that are running, and those that another trial would say nothing new
// about.
pub type Space { pub readonly crashes: List<Plate>, taken: Set<Plate> }

// A stopped plate opens again once the reason no longer holds, because she has raised a limit or
// moved a target, or because estimates have since been seen to wander farther.
fn is_settled(trial: Trial, plan: Plan, rule: Cutoff?) -> Bool {
  match trial.outcome {
    :finished(_) => true
    :failed(_) | :set_aside(_) => false
    :stopped(:hopeless(forecast)) => rule is some(known) and known.is_hopeless(plan, forecast)
    :stopped(:over_limit(limit)) => limit.still_holds(plan)
  }
}

pub fn Space.new(plan: Plan, history: [Trial], running: [Plate]) -> Space {
  claim result.crashes == trials.crashes(history)
  claim every plate in running { result.taken.has(plate) }
  claim every trial in history {
    if trial.outcome is :finished(_) { result.taken.has(trial.plate) }
  }

  claim every plate in result.taken {
    running.has(plate) or any trial in history {
      trial.plate == plate and trial.outcome is :finished(_) | :stopped(_)
    }
  }

  rule = cutoff.learn(plan, history)
  var taken = Set.of(running)
  for trial in history {
    if is_settled(trial, plan, rule) { taken.add(trial.plate) }
  }

  Space { crashes: trials.crashes(history), taken }
}

pub fn Space.is_open(self, plan: Plan, plate: Plate) -> Bool {
  plan.allows(plate)
    and plan.is_on_steps(plate)
    and not @taken.has(plate)
    and not trials.is_near_a_crash(plan, @crashes, plate)
}

// The plates within `radius` of `center` in every zone.
data Region { center: read Plate, radius: Length }

// Whether the region holds the plate's thicknesses in this zone and all the later ones.
spec fn covers(region: Region, plate: [Thickness], from: Int) -> Bool {
  every i in 0..plate.size { i < from or region.reaches(i, plate[i]) }
}

spec fn Region.reaches(self, zone: Int, thickness: Int) -> Bool {
  0 <= zone < @center.size and (@center[zone] - thickness).abs() <= @radius
}

spec fn is_stepped(plan: Plan, plate: [Thickness], from: Int) -> Bool {
  plate.size == plan.zones.size
    and every i in 0..plate.size { i < from or is_a_step(plan.zones[i], plan.step, plate[i]) }
}

spec fn is_a_step(zone: Zone, step: Thickness, thickness: Int) -> Bool {
  zone.thinnest <= thickness <= zone.thickest and (thickness - zone.thinnest) % step == 0
}

pub fn Space.find_open(self, plan: Plan) -> Plate? {
  claim if result is some(plate) { @is_open(plan, plate) }
  claim if result is none
      and (every center in @crashes { center.size == plan.zones.size })
      and (every center in @taken { center.size == plan.zones.size }) {
    every plate: Plate { not @is_open(plan, plate) }
  }

  var closed = List<Region>(), plate = List<Thickness>()
  for center in @crashes { closed.push(Region { center, radius: plan.crash_radius }) }
  for center in @taken { closed.push(Region { center, radius: 0 }) }
  prove every i in 0..@crashes.size {
    closed[i].center == @crashes[i] and closed[i].radius == plan.crash_radius
  }

  if not complete(edit plate, plan, closed) { return none }
  prove every i in 0..@crashes.size { not covers(closed[i], plate, 0) }
  prove every i in 0..@crashes.size { not trials.is_near(plate, @crashes[i], plan.crash_radius) }
  plate
}

// Adds the remaining zones to `plate`, so that it's outside all of the regions. Each of those holds
// the thicknesses that it has so far.
fn complete(edit plate: Plate, plan: Plan, closed: [Region]) -> Bool {
  require plate.size <= plan.zones.size
  claim if not result { plate == old plate }
  claim if result {
    is_stepped(plan, plate, (old plate).size)
      and (every i in 0..(old plate).size { plate[i] == (old plate)[i] })
      and every region in closed { not covers(region, plate, (old plate).size) }
  }

  claim if not result {
    every other: Plate {
      if is_stepped(plan, other, plate.size) {
        any region in closed { covers(region, other, plate.size) }
      }
    }
  }

  at = plate.size
  if at == plan.zones.size { return closed.is_empty() }
  candidates = thicknesses_to_try(plan.zones[at], plan.step, closed, at)
  for thickness in candidates {
    invariant every tried in candidates {
      every other: Plate {
        if not _rest.has(tried) and is_stepped(plan, other, at + 1) {
          any region in closed { region.reaches(at, tried) and covers(region, other, at + 1) }
        }
      }
    }

    plate.push(thickness)
    still_closed = closed.filter(region => (region.center[at] - thickness).abs() <= region.radius)
    if complete(edit plate, plan, still_closed) { return true }
    _ = plate.pop()
  }

  false
}

// An open plate can be thinned until it meets the end of its range or a closed region. So it's
// enough to try the thinnest, and the first step above each region.
fn thicknesses_to_try(zone: Zone, step: Thickness, closed: [Region], at: Size) -> Set<Thickness> {
  claim every thickness in result { is_a_step(zone, step, thickness) }
  claim every wanted: Int {
    if is_a_step(zone, step, wanted) {
      any thickness in result {
        every region in closed {
          not region.reaches(at, thickness) or region.reaches(at, wanted)
        }
      }
    }
  }

  var found = Set.of([zone.thinnest])
  for done, region in closed {
    invariant every wanted: Int {
      if is_a_step(zone, step, wanted) {
        any thinner in found {
          thinner <= wanted and every passed in closed[..done] {
            at < passed.center.size and not (thinner <= passed.center[at] + passed.radius < wanted)
          }
        }
      }
    }

    steps = (region.center[at] + region.radius - zone.thinnest).floor_div(step) + 1
    thickness = zone.thinnest + steps * step
    prove every wanted: Int {
      if is_a_step(zone, step, wanted) {
        (wanted < thickness) == (wanted <= region.center[at] + region.radius)
      }
    }

    if zone.thinnest < thickness <= zone.thickest { found.add(thickness) }
  }

  found
}
