import ./samples { plan_text, small_plan }

// Why the sample plan is refused once it has this change.
fn refusal(from: Str, to: Str) -> Text {
  _ = parse(plan_text.replace(from, to)) catch e { return e.reason }
  "accepted"
}

fn refusal_of_setting(setting: Str) -> Text { refusal(`"layout"`, setting + `, "layout"`) }

test "a plan is read in hundredths of a millimeter, with defaults for what it leaves out" {
  plan = parse(plan_text)
  expect plan.zones[1] == Zone { name: "center", thinnest: 250, thickest: 400, mark: 'c' }
  expect (plan.step, plan.crash_radius, plan.tolerance) == (5, 10, 500)
  expect (plan.time_limit, plan.memory_limit) == (1h, 2 << 30)
  expect (plan.check_after, plan.recheck_time, plan.max_rechecks) == (10, 1m, 60)
  expect plan.targets[1] - plan.targets[0] == 240_000
}

test "a mistake in the plan is named" {
  expect refusal(`"min_mm": 2,`, `"min_mm": 3.01,`) == "zone edge: min_mm is above max_mm"
  expect refusal(`"min_mm": 2,`, `"min_mm": 0,`).contains("zones[0].min_mm")
  expect refusal(`"min_mm": 2,`, `"min_mm": 2.001,`).contains("zones[0].min_mm")
  expect refusal("100", "0") == "tone low: hz must be above 0"
  expect refusal("high", "low") == "two tones have the same name"
  expect refusal("center", "edge") == "two zones have the same name"
  expect refusal("center", "--center").contains("must be a letter")
  expect refusal(`"sim", "--fine"`, "") == "simulator: give a program, and then any arguments"
  expect refusal("ece", "exe") == "layout: no zone has the mark x"
  expect refusal(`"c"`, `"e"`) == "two zones have the same mark"
  expect refusal(`"c"`, `"cc"`) == "zone center: mark must be one character"
  expect refusal_of_setting(`"jobs": 0`).contains("jobs")
  expect refusal_of_setting(`"job": 4`).contains("job")
  expect refusal_of_setting(`"time_limit_seconds": 0`) == "time_limit_seconds: must be above 0"
  expect refusal_of_setting(`"memory_limit": "lots"`).starts_with("memory_limit: must be a size")
  expect refusal_of_setting(`"check_after": -1`).contains("check_after")
  expect refusal_of_setting(`"recheck_seconds": 0`) == "recheck_seconds: must be above 0"
  expect refusal_of_setting(`"recheck_seconds": -1`).contains("recheck_seconds")
  expect refusal_of_setting(`"max_rechecks": -1`).contains("max_rechecks")
  expect refusal_of_setting(`"check_after": 0, "max_rechecks": 0`) == "accepted"
}

fn with_list(entries: Str) -> Text {
  plan_text.replace(`"layout"`, `"first_plates": [` + entries + `], "layout"`)
}

fn refusal_of_list(entries: Str) -> Text { refusal(plan_text, with_list(entries)) }

test "first_plates is read by the zones' names, in any order" {
  listed = parse(with_list(`{"center": 3.1, "edge": 2.8}, {"edge": 9, "center": 2.57}`))
  expect listed.first_plates == [[280, 310], [900, 257]]
  expect parse(with_list("")) == small_plan() and small_plan().first_plates.is_empty()
}

test "a mistake in first_plates is named" {
  expect refusal_of_list(`{"edge": 2, "center": 3}, {"edge": 2}`)
    == "first_plates[1]: zone center has no thickness"
  expect refusal_of_list(`{"edge": 2, "waist": 3, "center": 3}`)
    == "first_plates[0]: there's no zone named waist"
  expect refusal_of_list(`{"edge": 2, "centre": 3}`)
    == "first_plates[0]: there's no zone named centre, and zone center has no thickness"
  expect refusal_of_list(`{"edge": 2, "center": 3, "edge": 2.5}`).contains("edge")

  bad = each("0", "-1", "2.805", "1000.01", "null", `"thin"`)
  expect refusal_of_list(`{"edge": 2, "center": ` + bad + "}").contains("first_plates[0].center")
}

test "a plate is allowed up to both ends of each zone's range" {
  plan = small_plan()
  expect plan.allows([200, 400]) and plan.allows([300, 250])
  expect not plan.allows([199, 300]) and not plan.allows([250, 401]) and not plan.allows([250])
}

expect small_plan().arguments([205, 300]) == ["edge=2.05", "center=3.00"]
