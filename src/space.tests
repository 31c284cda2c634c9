import ./samples { failed, finished, small_plan, stopped, tones_off_by }
import ./trials { Finish, Forecast }

const a: Plate = [250, 300]

fn is_open(plan: Plan, history: [Trial], plate: Plate) -> Bool {
  Space.new(plan, history, []).is_open(plan, plate)
}

test "a repeatable crash closes the plates around it" {
  plan = small_plan()
  expect is_open(plan, [failed(a)], a)
  expect not is_open(plan, [failed(a), failed(a)], each(a, [260, 290]))
  expect is_open(plan, [failed(a), failed(a)], [250, 315])
}

test "a trial that was killed, or that succeeded on retry, closes only its own plate" {
  last = each(
    finished(a, 0),
    stopped(a, :over_limit(:time(1h))),
    stopped(a, :over_limit(:memory(2 << 30))),
  )
  expect not is_open(small_plan(), [failed(a), last], a)
  expect is_open(small_plan(), [failed(a), last], [255, 300])
}

test "a plate opens again when the limit that stopped it is raised" {
  expect is_open(
    small_plan(),
    [stopped(a, each(trials.Stop.over_limit(:time(59m)), :over_limit(:memory(1 << 30))))],
    a,
  )
}

test "a plate that was cut short opens again if it's no longer hopeless" {
  plan = small_plan()
  steady = Finish { tones: tones_off_by(20), wander: [100] }
  var history = List.filled(5, Trial { plate: [200, 250], outcome: :finished(steady) })
  history.push(stopped(a, :hopeless(Forecast { tones: tones_off_by(90), stage: 2, movement: 0 })))
  expect not is_open(plan, history, a)
  expect is_open(Plan { ..plan, targets: tones_off_by(80) }, history, a)

  history.push(Trial { plate: [300, 250], outcome: :finished(Finish { ..steady, wander: [5000] }) })
  expect is_open(plan, history, a)
}

test "an open plate is found whenever one exists" (
  crashed: List<(u8, u8)>,
  done: List<(u8, u8)>,
  radius: u8,
) {
  plan = Plan { ..small_plan(), step: 50, crash_radius: Int(radius) % 128 }
  var history = List<Trial>()
  for (x, y) in crashed {
    history.extend(List.filled(2, failed([150 + Int(x), 200 + Int(y)])))
  }

  for (x, y) in done {
    history.push(finished([200 + Int(x) % 3 * 50, 250 + Int(y) % 4 * 50], 0))
  }

  space = Space.new(plan, history, [])
  var open = List<Plate>()
  for edge in 200..=300 by 50 {
    for center in 250..=400 by 50 {
      if space.is_open(plan, [edge, center]) { open.push([edge, center]) }
    }
  }

  match space.find_open(plan) {
    some(plate) => expect open.has(plate)
    none => expect open.is_empty()
  }
}
