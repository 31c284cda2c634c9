// The trials in the scene's folder, which are read and written as the tuner does it.
import server/scenarios { read_file }
import ../folders { Folder }
import ../pitch { Interval }
import ../plan { Plan, Thickness }
import ../results
import ../trials { Failure, Finish, Outcome, Trial }

pub fn todays_plan() -> Plan {
  plan.parse(read_file("plan.json") else "") catch e { panic("{e.reason}") }
}

pub fn saved_trials() -> List<Trial> {
  if read_file("out/trials.json") is none { return [] }
  wanted = todays_plan()
  scenarios.main_host().run_function(() => {
    results.load(Folder.open_to_read("out"), wanted) catch _ { panic("the trials can't be read") }
  })
}

pub fn saved_doubts() -> Int { saved_trials().count(trial => trial.is_in_doubt) }

// How the saved trials of this plate of one zone ended.
pub fn saved_outcomes(thickness: Thickness) -> List<Outcome> {
  saved_trials().filter(trial => trial.plate == [thickness]).map(trial => trial.outcome)
}

// What's said of the saved trials under today's plan, as of each of them.
pub fn as_of_each_trial(describe: fn(Plan, [Trial]) -> Text) -> List<Text> {
  wanted = todays_plan()
  history = saved_trials()
  List.filled_by(history.size, i => describe(wanted, history[..i + 1]))
}

// Leaves these as an earlier run with today's plan would have.
pub fn write_trials(history: [Trial]) {
  wanted = todays_plan()
  scenarios.main_host().run_function(() => {
    results.save(Folder.open_or_create("out"), wanted, history) catch _ {
      panic("the trials can't be saved")
    }
  })
}

// A trial that finished at 98 Hz, which is 35 cents flat.
pub fn finished_flat(thickness: Thickness, wander: List<Interval> = []) -> Trial {
  Trial { plate: [thickness], outcome: :finished(Finish { tones: [793765], wander }) }
}

// A trial that failed for want of a license.
pub fn in_doubt(thickness: Thickness) -> Trial {
  failure = Failure { fault: :exit_code(1), last_line: "no license" }
  Trial { plate: [thickness], outcome: :failed(failure), is_in_doubt: true }
}
