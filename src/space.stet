// Which plates are still open to a trial.
import ./cutoff { Cutoff }
import ./plan { Length, Plan, Plate, Thickness, Zone }
import ./trials { Trial }

// `taken` has the plates that are running, and those that another trial would say nothing new
// about.
pub type Space { pub readonly crashes: List<Plate>, taken: Set<Plate> }

// A stopped plate opens again once the reason no longer holds, because she has raised a limit or
// moved a target, or because estimates have since been seen to wander farther.
fn is_settled(trial: Trial, plan: Plan, rule: Cutoff?) -> Bool {
  match trial.outcome {
    :finished(_) => true
    :failed(_) => false
    :stopped(:hopeless(forecast)) => rule is some(known) and known.is_hopeless(plan, forecast)
    :stopped(:too_slow(limit)) => limit >= plan.time_limit
    :stopped(:too_large(limit)) => limit >= plan.memory_limit
  }
}

pub fn Space.new(plan: Plan, history: [Trial], running: [Plate]) -> Space {
  claim result.crashes == trials.crashes(history)

  rule = cutoff.learn(plan, history)
  var taken = Set.of(running)
  for trial in history {
    if is_settled(trial, plan, rule) { taken.add(trial.plate) }
  }

  Space { crashes: trials.crashes(history), taken }
}

pub fn Space.is_open(self, plan: Plan, plate: Plate) -> Bool {
  plan.allows(plate)
    and plan.is_on_steps(plate)
    and not @taken.has(plate)
    and not @crashes.any(crash => trials.is_near(plate, crash, plan.crash_radius))
}

// The plates within `radius` of `center` in every zone.
data Region { center: read Plate, radius: Length }

// Returns none only if no plate on the plan's steps is open.
pub fn Space.find_open(self, plan: Plan) -> Plate? {
  var closed = List<Region>(), plate = List<Thickness>()
  for center in @crashes { closed.push(Region { center, radius: plan.crash_radius }) }
  for center in @taken { closed.push(Region { center, radius: 0 }) }
  if complete(edit plate, plan, closed) { plate } else { none }
}

// Adds the remaining zones to `plate`, so that it's outside all of the regions. Each of those holds
// the thicknesses that it has so far.
fn complete(edit plate: Plate, plan: Plan, closed: [Region]) -> Bool {
  at = plate.size
  if at == plan.zones.size { return closed.is_empty() }
  for thickness in thicknesses_to_try(plan.zones[at], plan.step, closed, at) {
    plate.push(thickness)
    still_closed = closed.filter(region => (region.center[at] - thickness).abs() <= region.radius)
    if complete(edit plate, plan, still_closed) { return true }
    _ = plate.pop()
  }

  false
}

// An open plate can be thinned until it meets the end of its range or a closed region. So it's
// enough to try the thinnest, and the first step above each region.
fn thicknesses_to_try(zone: Zone, step: Thickness, closed: [Region], at: Size) -> Set<Thickness> {
  var found = Set.of([zone.thinnest])
  for region in closed {
    steps = (region.center[at] + region.radius - zone.thinnest).floor_div(step) + 1
    thickness = zone.thinnest + steps * step
    if zone.thinnest < thickness <= zone.thickest { found.add(thickness) }
  }

  found
}
