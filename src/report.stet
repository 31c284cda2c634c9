// What the violin maker reads: a line for each trial, and the thickness map.
import printf
import unicode
import unix
import ./pitch { Pitch, cents_text }
import ./plan { Cents, Plan, Plate, Thickness, millimeters_text }
import ./trials { Failure, Trial, Trouble }

fn failure_text(failure: Failure) -> Text {
  how = match failure.fault {
    :exit_code(code) => "exit code {code}"
    :signal(number) => {
      if unix.SignalKind.of_number(number) is some(signal) {
        "SIG{signal.name.upper_ascii()}"
      } else {
        "signal {number}"
      }
    }
    :no_final_tones => "no final tones"
  }

  if failure.last_line.is_empty() { return how }
  "{how}: {printf.replace_control_chars(failure.last_line)}"
}

pub fn trouble_text(trouble: Trouble) -> Text {
  match trouble {
    :failed(failure) => "failed ({failure_text(failure)})"
    :over_limit(:time(_)) => "killed at the time limit"
    :over_limit(:memory(_)) => "killed at the memory limit"
  }
}

// Describes the last trial in the history.
pub fn latest_trial(plan: Plan, history: [Trial]) -> Text {
  trial = history.last() else panic("a trial has ended")
  ending = match trial.outcome {
    :finished(finish) => {
      is_best = trials.best(plan, history)?.index == history.size - 1
      "{cents_text(plan.miss(finish.tones))} cents off{if is_best { ", the best so far" } else { "" }}"
    }
    :failed(failure) if trials.is_crash(history, trial.plate) => {
      "crashed again, so nearby plates are forbidden ({failure_text(failure)})"
    }
    :failed(failure) => trouble_text(:failed(failure))
    :stopped(:hopeless(forecast)) => {
      "cut short, heading for {cents_text(plan.miss(forecast.tones))} cents off"
    }
    :stopped(:over_limit(limit)) => trouble_text(:over_limit(limit))
    :set_aside(trouble) => trouble_text(trouble)
  }

  "trial {history.size}  {plan.arguments(trial.plate).join(" ")}  {ending}"
}

// There's no trouble if it passed.
pub fn check(plan: Plan, plate: [Thickness], trouble: Trouble?) -> Text {
  "check  {plan.arguments(plate).join(" ")}  {trouble.map(trouble_text) else "passed"}"
}

pub fn outage(count: Size) -> Text { "outage: {count.with_noun("trial", "trials")} set aside" }

// A line for each listed plate that has no trial, and that has a reason not to get one.
fn passed_over(plan: Plan, history: [Trial], reason: fn(Plate) -> Text?) -> List<Text> {
  Set.of(plan.first_plates).difference(trials.tried(history)).filter_map(plate => {
    why = try reason(plate)
    "listed  {plan.arguments(plate).join(" ")}  not run, since it's {why}"
  })
}

// These are known before the search starts, in time for her to mend the plan.
pub fn unfit_entries(plan: Plan, history: [Trial]) -> List<Text> {
  passed_over(plan, history, plate => {
    if not plan.allows(plate) { return "outside your thicknesses" }
    if not plan.is_on_steps(plate) { return "between your steps" }
    none
  })
}

// These are known only once it has ended, since crashes come and may be set aside.
pub fn forbidden_entries(plan: Plan, history: [Trial]) -> List<Text> {
  crashes = trials.crashes(history)
  passed_over(plan, history, plate => {
    if trials.is_near_a_crash(plan, crashes, plate) { "near a crash" } else { none }
  })
}

// The thickness of the zone that has this mark, or nothing outside the plate.
fn label(plan: Plan, plate: [Thickness], mark: Char) -> Text {
  require plate.size == plan.zones.size
  claim if plan.zones.any(zone => zone.mark == mark) {
    any i in 0..plate.size {
      plan.zones[i].mark == mark and result == millimeters_text(plate[i])
    }
  } else {
    result == ""
  }

  at = plan.zones.find_where(zone => zone.mark == mark) else return ""
  millimeters_text(plate[at])
}

// Her layout, with each mark replaced by its zone's thickness.
fn drawing_cells(plan: Plan, plate: [Thickness]) -> List<List<Text>> {
  require plate.size == plan.zones.size
  claim result.size == plan.layout.size
  claim every y, row in plan.layout {
    result[y].size == row.char_list().size
      and every x, mark in row.char_list() { result[y][x] == label(plan, plate, mark) }
  }

  plan.layout.map(row => row.char_list().map(mark => label(plan, plate, mark)))
}

// Gives every cell the same width, so that the plate keeps its shape. A blank line follows it.
fn format_drawing(rows: [List<Text>]) -> Text {
  if rows.is_empty() { return "" }
  width = rows.flat_map(cells => cells.map(cell => cell.size)).max() else 0
  lines = rows.map(cells => cells.map(cell => cell.pad_start(width + 1)).join(""))
  "{lines.map(line => "{line.trim_end()}\n").join("")}\n"
}

fn zone_rows(plan: Plan, plate: [Thickness]) -> List<List<Text>> {
  require plate.size == plan.zones.size
  claim result.size == plate.size + 1 and result[0] == ["Zone", "Carve to", "Allowed"]
  claim every i, zone in plan.zones {
    result[i + 1] is [name, carve_to, _]
      and name == zone.name
      and carve_to == "{millimeters_text(plate[i])} mm"
  }

  var rows: List<List<Text>> = [["Zone", "Carve to", "Allowed"]]
  for i, zone in plan.zones {
    allowed = "{millimeters_text(zone.thinnest)} to {millimeters_text(zone.thickest)}"
    rows.push([zone.name, "{millimeters_text(plate[i])} mm", allowed])
  }

  rows
}

fn carving_guide(plan: Plan, plate: [Thickness]) -> Text {
  // However it was picked, she's never told to carve a plate that she can't.
  proved require plan.allows(plate) and plan.is_on_steps(plate)
  claim result
    == format_drawing(drawing_cells(plan, plate))
      + unicode.format_table(zone_rows(plan, plate), [:left, :right, :right])

  drawing = format_drawing(drawing_cells(plan, plate))
  drawing + unicode.format_table(zone_rows(plan, plate), [:left, :right, :right])
}

fn hertz_text(tone: Pitch) -> Text { "{pitch.hertz(tone).to_fixed(1)} Hz" }

fn tone_table(plan: Plan, tones: [Pitch]) -> Text {
  var rows: List<List<Text>> = [["Tone", "Simulated", "Target", "Cents"]]
  for i, target in plan.targets {
    error = "{if tones[i] < target { "-" } else { "+" }}{cents_text((tones[i] - target).abs())}"
    rows.push([plan.tone_names[i], hertz_text(tones[i]), hertz_text(target), error])
  }

  unicode.format_table(rows, [:left, :right, :right, :right])
}

fn tally(history: [Trial]) -> Text {
  finished = history.count(trial => trial.outcome is :finished(_))
  cut = history.count(trial => trial.outcome is :stopped(:hopeless(_)))
  killed = history.count(trial => trial.outcome is :stopped(:over_limit(_)))
  failed = history.count(trial => trial.outcome is :failed(_))
  set_aside = trials.count_set_aside(history)
  "Trials: {finished} finished, {cut} cut short, {killed} killed at a limit, {failed} failed.\n"
    + "Repeatable crashes: {trials.crashes(history).size}.\n"
    + if set_aside > 0 { "Set aside in outages: {set_aside}.\n" } else { "" }
}

// Like the other cents it has one decimal, unless she gave it two.
fn tolerance_text(plan: Plan) -> Text { Cents.units(plan.tolerance).text().trim_suffix("0") }

fn heading(plan: Plan, number: Int, tones: [Pitch]) -> Text {
  claim result.starts_with(
    if plan.is_in_tune(tones) {
      "Thickness map, from trial {number}. Every tone is within"
    } else {
      "Thickness map, from trial {number}. It MISSES"
    }
  )

  verdict = if plan.miss(tones) <= plan.tolerance { "Every tone is within" } else { "It MISSES" }
  "Thickness map, from trial {number}. {verdict} the tolerance of {tolerance_text(plan)} cents.\n"
}

const no_plate =
  "No plate to recommend: no trial within the plan's thicknesses and on its steps has finished.\n"

pub fn thickness_map(plan: Plan, history: [Trial]) -> Text {
  // The number, the verdict, the thicknesses and the tones are all those of the best trial.
  claim match trials.best(plan, history) {
    none => result == "{no_plate}\n{tally(history)}"
    some(best) => history[best.index] is Trial { plate, outcome: :finished(finish), .. }
      and result
        == "{heading(plan, best.index + 1, finish.tones)}\n{carving_guide(plan, plate)}\n"
          + "{tone_table(plan, finish.tones)}\n{tally(history)}"
  }

  best = trials.best(plan, history) else return "{no_plate}\n{tally(history)}"
  trial = history[best.index]
  :finished(finish) = trial.outcome else panic("the best trial has finished")
  title = heading(plan, best.index + 1, finish.tones)
  guide = carving_guide(plan, trial.plate)
  "{title}\n{guide}\n{tone_table(plan, finish.tones)}\n{tally(history)}"
}
