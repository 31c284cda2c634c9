import ./cutoff
import ./estimates { Estimates }
import ./pitch { Pitch }
import ./plan { Zone }
import ./samples { failed, finished, small_plan, stopped }
import ./toy
import ./trials { Finish }

const a: Plate = [250, 300]

test "a failure is retried next, in full, and by one trial only" {
  plan = small_plan()
  expect choose(plan, [failed(a)], []) == Choice { plate: a, kind: :full_trial, earlier_trials: 1 }
  expect choose(plan, [failed(a)], [a])?.plate != a
  expect choose(plan, [failed(a), failed(a)], [])?.plate != a
  expect choose(plan, [failed(a), stopped(a, :over_limit(:time(1h)))], [])?.plate != a
}

test "a failure isn't retried once a change to the plan has put it off the steps" {
  plan = small_plan()
  shifted = plan.zones.map(zone => Zone { ..zone, thinnest: zone.thinnest + 1 })
  changed = each(Plan { ..plan, step: 20 }, Plan { ..plan, zones: shifted })
  expect choose(changed, [failed(a)], []) is some(choice) and choice.plate != a
}

test "a plate whose trials were set aside is as new" {
  plan = Plan { ..small_plan(), zones: [Zone { name: "top", thinnest: 200, thickest: 200 }] }
  expect choose(plan, [samples.set_aside([200]), failed([1]), samples.set_aside([200])], [])
    == Choice { plate: [200], kind: :cuttable_trial, earlier_trials: 3 }
}

const b: Plate = [200, 400]

fn listing(first_plates: List<Plate>) -> Plan { Plan { ..small_plan(), first_plates } }

test "listed plates come in their order, after any retry, and run in full" {
  plan = listing([a, a, b])
  other: Plate = [300, 250]
  expect choose(plan, [finished(other, 9)], [])
    == Choice { plate: a, kind: :full_trial, earlier_trials: 1 }
  expect choose(plan, [], [a]) == Choice { plate: b, kind: :full_trial, earlier_trials: 0 }
  expect choose(plan, [failed(other)], [])?.plate == other
  expect choose(plan, [samples.set_aside(a)], [])?.plate == a
}

test "two trials set aside cost an entry its place, until a later trial than both has finished" {
  aside = samples.set_aside(a)
  finish = finished([300, 250], 9)
  (history, next): (List<Trial>, Plate) = each(
    ([aside, aside], b),
    ([finish, aside, aside], b),
    ([aside, finish, aside], b),
    ([aside, aside, stopped([300, 250], :over_limit(:time(1h)))], b),
    ([aside, aside, finish], a),
    ([aside, aside, finish, samples.set_aside(b)], a),
    ([aside, aside, finish, aside], b),
  )

  expect choose(listing([a, b]), history, [])?.plate == next
}

test "the search's own choices may include a plate that has lost its place, and run it in full" {
  zones: List<Zone> = [Zone { name: "top", thinnest: 200, thickest: 210 }]
  history = [finished([210], 9), samples.set_aside([200]), samples.set_aside([200])]
  var chosen = Set<Plate>()
  for seed in 0..20 {
    plan = Plan { ..small_plan(), zones, seed }
    own = choose(plan, history, []) else panic("two plates are open")
    expect choose(Plan { ..plan, first_plates: [[200]] }, history, [])
      == Choice { ..own, kind: if own.plate == [200] { :full_trial } else { :cuttable_trial } }
    chosen.add(own.plate)
  }

  expect chosen.size == 2
}

test "an entry is passed over if it has any trial that stands, even one whose reason has lapsed" {
  forecast = trials.Forecast { tones: samples.tones_off_by(90), stage: 2, movement: 0 }
  trial = each(finished(a, 9), stopped(a, :over_limit(:time(1s))), stopped(a, :hopeless(forecast)))
  expect choose(listing([a, b]), [samples.set_aside(a), trial], [])?.plate == b
}

test "an entry is passed over if it's outside her thicknesses, off her steps or forbidden" {
  plan = listing([[195, 300], [305, 300], [252, 300], a, b])
  expect choose(plan, List.filled(2, failed([260, 310])), [])?.plate == b
  expect choose(plan, List.filled(2, samples.set_aside([260, 310])), [])?.plate == a
}

test "a check is of the best finished plate that's allowed, on her steps and not forbidden" {
  crash = List.filled(2, failed([260, 300]))
  unusable = crash + [finished(a, 1), finished([150, 300], 2), finished([201, 250], 3)]
  expect choose_check(small_plan(), unusable) is none
  expect choose_check(small_plan(), unusable + [finished([200, 250], 9), finished([300, 400], -8)])
    == Choice { plate: [300, 400], kind: :check, earlier_trials: 7 }
}

test "every plate is tried once, and then there are no more" (seed: Int) {
  plan = Plan { ..small_plan(), step: 45, seed }
  var history = List<Trial>(), full_runs = 0
  while choose(plan, history, []) is some(choice) {
    history.push(finished(choice.plate, choice.plate[0] - choice.plate[1]))
    if choice.kind is :full_trial { full_runs += 1 }
  }

  expect history.size == 12 and Set.of(history.map(trial => trial.plate)).size == 12
  expect full_runs == 2
}

// One zone of 201 plates, from 2.00 to 4.00 mm.
fn one_zone_plan(seed: Int) -> Plan {
  zones: List<Zone> = [Zone { name: "top", thinnest: 200, thickest: 400 }]
  Plan { ..small_plan(), zones, layout: [], step: 1, tolerance: 0, seed }
}

// Whether so many more trials come across the wanted thickness, if they all finish.
fn finds(plan: Plan, earlier: [Trial], wanted: Int, tries: Int) -> Bool {
  var history = copy earlier
  for _ in 0..tries {
    choice = choose(plan, history, []) else return false
    if choice.plate[0] == wanted { return true }
    history.push(finished(choice.plate, choice.plate[0] - wanted))
  }

  false
}

test "once the time limit is raised, the search goes where trials were too slow" {
  earlier = [finished([250], -100), finished([290], -60), stopped([310], :over_limit(:time(1m)))]
  expect finds(one_zone_plan(seed: 1), earlier, wanted: 350, tries: 10)
}

test "one trial that stalled doesn't keep the search from all the plates beyond it" {
  plan = one_zone_plan(seed: 1)
  earlier = [
    finished([250], -100),
    finished([290], -60),
    stopped([310], :over_limit(:time(plan.time_limit))),
  ]
  expect finds(plan, earlier, wanted: 350, tries: 30)
}

type Past = finished | crashed | too_slow | too_large
type Pasts = List<(Past, u8)> where it.size <= 12

test "a kill at a limit that has since been raised has no say in the choice" (
  pasts: Pasts,
  seed: Int,
) {
  plan = one_zone_plan(seed)

  // A lone failure outside her thicknesses counts as a trial, and says nothing.
  var history = List<Trial>(), without_kills = List<Trial>()
  for index, (past, offset) in pasts {
    plate: Plate = [200 + Int(offset) % 201]
    ended: List<Trial> = match past {
      :finished => [finished(plate, plate[0] - 350)]
      :crashed => [failed(plate), failed(plate)]
      :too_slow => [stopped(plate, :over_limit(:time(plan.time_limit - 1ms)))]
      :too_large => [stopped(plate, :over_limit(:memory(plan.memory_limit - 1)))]
    }

    history.extend(ended)
    without_kills.extend(if past is :finished | :crashed { ended } else { [failed([1 + index])] })
  }

  expect choose(plan, history, [])?.plate == choose(plan, without_kills, [])?.plate
}

test "which plates were set aside has no say in the choice" (pasts: Pasts, seed: Int) {
  var history = List<Trial>(), elsewhere = List<Trial>()
  for (past, offset) in pasts {
    plate: Plate = [200 + Int(offset) % 201]
    trial = finished(plate, plate[0] - 350)
    history.push(if past is :finished { trial } else { samples.set_aside(plate) })
    elsewhere.push(if past is :finished { trial } else { samples.set_aside([1]) })
  }

  expect choose(one_zone_plan(seed), history, []) == choose(one_zone_plan(seed), elsewhere, [])
}

test "the search learns from listed plates as it would from its own" (pasts: Pasts, seed: Int) {
  history = pasts.map(((_, offset)) => finished([200 + Int(offset) % 201], Int(offset) - 150))
  plan = one_zone_plan(seed)
  listed = Plan { ..plan, first_plates: history.map(trial => trial.plate) }
  expect choose(listed, history, []) == choose(plan, history, [])
}

type Top = Int where 200 <= it <= 400

test "whatever became of one plate, any other that isn't forbidden is soon found" (
  past: Past,
  tried: Top,
  wanted: Top,
  seed: Int,
) {
  set_time_limit(120s)
  plan = one_zone_plan(seed)
  if (wanted - tried).abs() <= if past is :crashed { plan.crash_radius } else { 0 } { return }

  plate: Plate = [tried]
  earlier: List<Trial> = match past {
    :finished => [finished(plate, tried - wanted)]
    :crashed => [failed(plate), failed(plate)]
    :too_slow => [stopped(plate, :over_limit(:time(plan.time_limit)))]
    :too_large => [stopped(plate, :over_limit(:memory(plan.memory_limit)))]
  }

  expect finds(plan, earlier, wanted, tries: 100)
}

fn pitches(frequencies: [F64]) -> List<Pitch> {
  frequencies.map(hertz => pitch.of_hertz(hertz) else panic("the toy's tones are positive"))
}

// What would come of running the toy, without the processes.
fn toy_trial(plan: Plan, history: [Trial], choice: Choice) -> Trial {
  plate = choice.plate
  match toy.vice_of(plate) {
    some(:crashes) => return failed(plate)
    some(:stalls) => return stopped(plate, :over_limit(:time(plan.time_limit)))
    some(:hoards_memory) => return stopped(plate, :over_limit(:memory(plan.memory_limit)))
    none => {}
  }

  rule = if choice.kind is :cuttable_trial { cutoff.learn(plan, history) } else { none }
  var seen = Estimates.new()
  for estimate in toy.estimates(plate) {
    seen.add(pitches(estimate))
    if rule is some(known)
        and seen.forecast() is some(forecast)
        and known.is_hopeless(plan, forecast) {
      return stopped(plate, :hopeless(forecast))
    }
  }

  tones = pitches(toy.frequencies(plate))
  Trial { plate, outcome: :finished(Finish { tones, wander: seen.wander(tones) }) }
}

// Searches with as many trials under way as the plan has jobs.
fn search_toy(plan: Plan) -> List<Trial> {
  var history = List<Trial>(), running = List<Choice>()
  while history.size < plan.max_trials {
    if trials.best(plan, history) is some(best) and best.miss <= plan.tolerance { break }
    while running.size < plan.jobs {
      running.push(
        choose(plan, history, running.map(each => each.plate)) else panic("there's room")
      )
    }

    history.push(toy_trial(plan, history, running.remove(0)))
  }

  history
}

test "the example's targets are reached, next to the crashes, and no winner is cut short" {
  set_time_limit(120s)
  plan = Plan { ..plan.parse(toy.example_plan("toy")), seed: each(1..=30) }
  history = search_toy(plan)
  expect trials.best(plan, history) is some(best) and best.miss <= plan.tolerance
  for index, trial in history {
    if trial.outcome is not :stopped(:hopeless(_)) { continue }
    miss = plan.miss(pitches(toy.frequencies(trial.plate)))
    expect trials.best(plan, history[..index]) is some(best) and best.miss < miss
  }
}

// These were recorded before the search knew of first_plates. A plate is known by its sum.
test "with no list, the search is as it always was" {
  history = search_toy(Plan { ..plan.parse(toy.example_plan("toy")), max_trials: 30 })
  expect history.map(trial => trial.plate.sum()) == [
    1550, 1510, 1480, 1465, 1440, 1510, 1565, 1500, 1440, 1570, 1565, 1500, 1380, 1520, 1540, 1480,
    1495, 1590, 1555, 1445, 1490, 1505, 1545, 1635, 1565, 1505, 1465, 1635, 1565, 1610,
  ]
  expect history.count(trial => trial.outcome is :stopped(:hopeless(_))) == 4
}
