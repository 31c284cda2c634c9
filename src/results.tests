import file_details
import system { Disks, FakeDisk }
import ./samples { failed, finished, small_plan, stopped, tones_off_by }
import ./trials { Finish, Forecast }

with Fs, Disk, Disks, FileInfo, FileControl = FakeDisk.new()

fn one_of_each() -> List<Trial> {
  plate: plan.Plate = [250, 300]
  [
    finished(plate, 7),
    failed(plate),
    Trial { ..failed(plate), is_in_doubt: true },
    stopped(plate, :hopeless(Forecast { tones: tones_off_by(90), stage: 4, movement: 9 })),
    stopped(plate, :over_limit(:time(1500ms))),
    stopped(plate, :over_limit(:memory(1 << 30))),
    samples.set_aside(plate),
  ]
}

test "trials are read back as they were saved, even once the targets have changed" {
  out = Folder.open_or_create("out")
  expect load(out, small_plan()).is_empty()
  save(out, small_plan(), one_of_each())
  expect load(out, Plan { ..small_plan(), targets: [1, 2], max_trials: 9 }) == one_of_each()
}

test "a file that she has linked to another in the folder is saved and read there" {
  out = Folder.open_or_create("out")
  file_details.make_symlink("kept.json", "out/trials.json")
  for history in [[], one_of_each()] {
    save(out, small_plan(), history)
    expect load(out, small_plan()) == history
    expect decode(io.read("out/kept.json"), small_plan()) == history
  }
}

test "a folder that's being deleted is lost, even while it still has its name" {
  out = Folder.open_or_create("out")
  Disk.publish.answer_next(:failed(:missing))
  expect save_map(out, "map") fails folders.Lost {}
}

test "another simulator's trials, or other zones' or tones', are refused" {
  plan = small_plan()
  source = json.encode(saved_for(plan, one_of_each()))
  expect decode(source, Plan { ..plan, simulator: ["sim"] }) fails Unusable {
    reason: "it's for the simulator `sim --fine`, so use another folder",
  }

  expect decode(source, Plan { ..plan, zones: plan.zones.reversed() }) fails Unusable { .. }
  expect decode(source, Plan { ..plan, tone_names: ["high", "low"] }) fails Unusable { .. }
}

test "a damaged file is refused, and isn't taken for an empty one" {
  source = json.encode(saved_for(small_plan(), one_of_each()))
  damaged = each("", source[..source.size - 1], source.replace("250,300", "250"))
  expect decode(damaged, small_plan()) fails Unusable { .. }
}

test "any trials that fit the plan are read back as they were saved" (drawn: List<Trial>) {
  history = drawn
    .map(trial => Trial { ..trial, plate: [250, 300] })
    .filter(trial => fits(trial, small_plan()))

  out = Folder.open_or_create("out")
  save(out, small_plan(), history)
  expect load(out, small_plan()) == history
}

test "a trial with the wrong number of tones is refused" {
  outcome = each(
    trials.Outcome.finished(Finish { tones: [1], wander: [] }),
    :stopped(:hopeless(Forecast { tones: [1, 2, 3], stage: 4, movement: 9 })),
  )

  source = json.encode(saved_for(small_plan(), [Trial { plate: [250, 300], outcome }]))
  expect decode(source, small_plan()) fails Unusable { .. }
}

test "in a file from before doubt was recorded, the trouble since the last finish is in doubt" {
  head = `{"simulator":["sim","--fine"],"zones":["edge","center"],"tones":["low","high"],"trials":`
  failure = `{"failed":{"fault":{"exit_code":1},"last_line":""}}`
  finish = `{"finished":{"tones":[1,2],"wander":[]}}`
  cut = `{"stopped":{"hopeless":{"tones":[1,2],"stage":9,"movement":4}}}`
  slow = `{"stopped":{"too_slow":10}}`
  large = `{"stopped":{"too_large":10}}`
  (outcomes, doubts): (List<Text>, List<Bool>) = each(
    ([], []),
    ([failure, slow], [true, true]),
    ([finish, failure, finish], [false, false, false]),
    ([slow, finish, failure, cut, large], [false, false, true, false, true]),
  )

  listed = outcomes.map(outcome => `{"plate":[250,300],"outcome":` + outcome + "}").join(",")
  expect decode("{head}[{listed}]}", small_plan()).map(trial => trial.is_in_doubt) == doubts
}

// It has each kind of outcome, fault and trouble. The real file has no line breaks.
const current_file = """
  \{"stet_version":2,"simulator":["sim","--fine"],"zones":["edge","center"],"tones":["low","high"],
  "trials":[
  \{"plate":[250,300],"outcome":\{"finished":\{"tones":[1,2],"wander":[3,0]}},"is_in_doubt":false},
  \{"plate":[250,300],"outcome":\{"failed":\{"fault":\{"exit_code":1},"last_line":"no license"}},
  "is_in_doubt":false},
  \{"plate":[250,300],"outcome":\{"failed":\{"fault":"no_final_tones","last_line":""}},
  "is_in_doubt":true},
  \{"plate":[250,300],"outcome":\{"stopped":\{"hopeless":\{"tones":[1,2],"stage":9,"movement":4}}},
  "is_in_doubt":false},
  \{"plate":[250,300],"outcome":\{"stopped":\{"too_slow":1.5}},"is_in_doubt":true},
  \{"plate":[250,300],"outcome":\{"stopped":\{"too_large":1024}},"is_in_doubt":true},
  \{"plate":[250,300],"outcome":\{"set_aside":\{"failed":\{"fault":\{"signal":6},"last_line":""}}},
  "is_in_doubt":false},
  \{"plate":[250,300],"outcome":\{"set_aside":\{"too_slow":10}},"is_in_doubt":false},
  \{"plate":[250,300],"outcome":\{"set_aside":\{"too_large":1024}},"is_in_doubt":false}]}
  """

test "each kind of outcome is saved in the very words that it was read from" {
  source = current_file.replace("\n", "")
  out = Folder.open_or_create("out")
  save(out, small_plan(), decode(source, small_plan()))
  expect io.read_text("out/trials.json") == source
}

test "a file is refused if it has a trial stopped for failing, or set aside as hopeless" {
  (sound, damaged) = each(
    (`"set_aside":{"failed"`, `"stopped":{"failed"`),
    (`"stopped":{"hopeless"`, `"set_aside":{"hopeless"`),
  )

  expect decode(current_file.replace(sound, damaged), small_plan()) fails Unusable { .. }
}
