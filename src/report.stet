// What the violin maker reads: a line for each trial, and the thickness map.
import printf
import unicode
import unix
import ./pitch { Pitch, cents_text }
import ./plan { Plan, Thickness, millimeters_text }
import ./trials { Failure, Trial }

fn failure_text(failure: Failure) -> Text {
  how = match failure.fault {
    :exit_code(code) => "exit code {code}"
    :signal(number) => {
      if unix.SignalKind.of_number(number) is some(signal) {
        "SIG{signal.name.upper_ascii()}"
      } else {
        "signal {number}"
      }
    }
    :no_final_tones => "no final tones"
  }

  if failure.last_line.is_empty() { return how }
  "{how}: {printf.replace_control_chars(failure.last_line)}"
}

// Describes the last trial in the history.
pub fn latest_trial(plan: Plan, history: [Trial]) -> Text {
  trial = history.last() else panic("a trial has ended")
  ending = match trial.outcome {
    :finished(finish) => {
      is_best = trials.best(plan, history)?.index == history.size - 1
      "{cents_text(plan.miss(finish.tones))} cents off{if is_best { ", the best so far" } else { "" }}"
    }
    :failed(failure) if trials.is_crash(history, trial.plate) => {
      "crashed again, so nearby plates are forbidden ({failure_text(failure)})"
    }
    :failed(failure) => "failed ({failure_text(failure)})"
    :stopped(:hopeless(forecast)) => {
      "cut short, heading for {cents_text(plan.miss(forecast.tones))} cents off"
    }
    :stopped(:too_slow(_)) => "killed at the time limit"
    :stopped(:too_large(_)) => "killed at the memory limit"
  }

  "trial {history.size}  {plan.arguments(trial.plate).join(" ")}  {ending}"
}

// Her layout, with each mark replaced by its zone's thickness.
fn drawing(plan: Plan, plate: [Thickness]) -> Text {
  var labels = Map<Char, Text>(), width = 0
  for i, zone in plan.zones {
    label = millimeters_text(plate[i])
    width = max(width, label.size)
    if zone.mark is some(mark) { labels[mark] = label }
  }

  var text = ""
  for row in plan.layout {
    cells = row.char_list().map(mark => (labels.get(mark) else "").pad_start(width + 1))
    text.add("{cells.join("").trim_end()}\n")
  }

  text
}

fn zone_table(plan: Plan, plate: [Thickness]) -> Text {
  var rows: List<List<Text>> = [["Zone", "Carve to", "Allowed"]]
  for i, zone in plan.zones {
    allowed = "{millimeters_text(zone.thinnest)} to {millimeters_text(zone.thickest)}"
    rows.push([zone.name, "{millimeters_text(plate[i])} mm", allowed])
  }

  unicode.format_table(rows, [:left, :right, :right])
}

fn hertz_text(tone: Pitch) -> Text { "{pitch.hertz(tone).to_fixed(1)} Hz" }

fn tone_table(plan: Plan, tones: [Pitch]) -> Text {
  var rows: List<List<Text>> = [["Tone", "Simulated", "Target", "Cents"]]
  for i, target in plan.targets {
    error = "{if tones[i] < target { "-" } else { "+" }}{cents_text((tones[i] - target).abs())}"
    rows.push([plan.tone_names[i], hertz_text(tones[i]), hertz_text(target), error])
  }

  unicode.format_table(rows, [:left, :right, :right, :right])
}

fn tally(history: [Trial]) -> Text {
  finished = history.count(trial => trial.outcome is :finished(_))
  cut = history.count(trial => trial.outcome is :stopped(:hopeless(_)))
  killed = history.count(trial => trial.outcome is :stopped(:too_slow(_) | :too_large(_)))
  failed = history.count(trial => trial.outcome is :failed(_))
  "Trials: {finished} finished, {cut} cut short, {killed} killed at a limit, {failed} failed.\n"
    + "Repeatable crashes: {trials.crashes(history).size}.\n"
}

pub fn thickness_map(plan: Plan, history: [Trial]) -> Text {
  best = trials.best(plan, history)
    else return "No plate to recommend: no trial within the plan's thicknesses has finished.\n\n{tally(history)}"

  trial = history[best.index]
  :finished(finish) = trial.outcome else panic("the best trial has finished")
  verdict = if trials.meets_targets(plan, history) { "Every tone is within" } else { "It MISSES" }
  var sections: List<Text> = [
    "Thickness map, from trial {best.index + 1}. {verdict} the tolerance of {cents_text(plan.tolerance)} cents.\n",
  ]
  if not plan.layout.is_empty() { sections.push(drawing(plan, trial.plate)) }
  sections.extend([zone_table(plan, trial.plate), tone_table(plan, finish.tones), tally(history)])
  sections.join("\n")
}
