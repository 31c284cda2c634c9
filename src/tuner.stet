// The loop that runs a search.
import exec
import io
import sockets { SignalQueue }
import tasks
import ./cutoff { Cutoff }
import ./doubt
import ./folders { Folder }
import ./health { Health }
import ./plan { Plan, Plate }
import ./report
import ./results
import ./runs { Ended, Runs }
import ./search { Choice }
import ./trials { Trial, Trouble }

pub table Ending | message: Str {
  on_target      | "the targets are met"
  out_of_trials  | "max_trials is used up, so raise it to go on"
  out_of_plates  | "every plate has been tried or is forbidden"
  interrupted    | "interrupted, so run the same command to go on"
}

pub data Down { last_trouble: Trouble }

// A signal that's sent to the tuner and its simulators can be noticed this long after they've died.
const signal_lag = 50ms

type Tuner {
  plan: read Plan,
  folder: read Folder,
  signals: read SignalQueue,
  history: List<Trial>,
  runs: Runs,
  health: Health,
  rule: Cutoff?,
  is_on_target: Bool,
}
  // Neither is ever out of date, so a slow starter protects other trials as soon as it's recorded.
  claim @rule == cutoff.learn(@plan, @history)
  claim @is_on_target == trials.meets_targets(@plan, @history)

// Goes on from `history`, and returns it with the new trials. No simulator outlives this call.
pub fn run(
  plan: Plan,
  folder: Folder,
  take history: List<Trial>,
  signals: SignalQueue,
) -> (Ending, List<Trial>) {
  // There's no way around the claims on these methods.
  claim never uses Runs.start except [Tuner.start_trials, Tuner.start_check]
  claim never uses Runs.cut_hopeless_short except [Tuner.cut_hopeless_short]
  claim never uses exec.start except [Runs.start]
  claim never uses Tuner.record except [Tuner.watch]
  claim never uses Tuner.record_check except [Tuner.watch]
  claim never uses results.save except [Tuner.save]

  // The earlier trials are kept, and what's returned has been saved.
  claim if succeeds { doubt.keeps(old history, result.1) }
  claim if succeeds {
    result.1 == old history or any results.save(_, _, saved) returned _ { saved == result.1 }
  }

  claim if succeeds and result.0 is :on_target { trials.meets_targets(plan, result.1) }

  // A trial that's set aside never uses up one of max_trials.
  claim if succeeds and result.0 is :out_of_trials {
    result.1.count(trial => trial.outcome is not :set_aside(_)) >= plan.max_trials
  }

  // Each map is for this plan and for saved trials, and there's one before any simulator starts.
  claim before results.save_map(_, map) {
    map == report.thickness_map(plan, old history)
      or any results.save(_, _, saved) returned _ { map == report.thickness_map(plan, saved) }
  }

  claim before Runs.start(_, _, _) {
    any results.save_map(into, map) returned _ {
      into == folder and map == report.thickness_map(plan, old history)
    }
  }

  // However it ends, whatever it has started is then killed.
  claim after Runs.start(_, _, _) returned _ { Runs.abandon(_) called }

  rule = cutoff.learn(plan, history)
  is_on_target = trials.meets_targets(plan, history)
  var tuner = Tuner {
    plan,
    folder,
    signals,
    history,
    runs: Runs.new(),
    health: Health.new(),
    rule,
    is_on_target,
  }

  ending = tuner.search() catch e {
    // A signal also makes the file calls fail, which isn't worth reporting.
    if not is_interrupted() {
      tuner.runs.abandon()
      fail e
    }

    Ending.interrupted
  }

  tuner.runs.abandon()
  (ending, tuner.history)
}

fn Tuner.search(edit self) -> Ending {
  claim doubt.keeps(old @history, @history)
  claim @history == old @history or any results.save(_, _, saved) returned _ { saved == @history }

  @save_map()

  // A check today would say nothing about the simulator when those trials ran.
  if doubt.is_too_much(@plan, @history) { @set_doubts_aside() }
  while not @is_on_target {
    if @health.phase is :searching {
      @start_trials()
      if @runs.count() == 0 {
        if not @needs_last_check() { return @what_ran_out() }
        @health.call_for_check()
      }
    }

    if @health.phase is :check_due or @is_recheck_due() {
      match search.choose_check(@plan, @history) {
        some(check) => @start_check(check)
        none if @health.is_outage() => panic("an outage forbids no plate, so one still qualifies")
        none if @runs.count() > 0 => {}  // A running trial may yet supply a plate to check with.
        none => {
          // With nothing to check with, it can't tell an outage from real crashes.
          if doubt.count(@history) > 0 { @set_doubts_aside() }
          fail @down()
        }
      }
    }

    if @health.phase is :out_of_rechecks and @runs.count() == 0 { fail @down() }
    if not @watch() { return :interrupted }
  }

  :on_target
}

fn Tuner.needs_last_check(self) -> Bool {
  @plan.check_after > 0
    and doubt.count(@history) > 0
    and search.choose_check(@plan, @history) is not none
}

fn Tuner.is_recheck_due(self) -> Bool { @health.is_recheck_due(Clock.monotonic()) }

fn Tuner.what_ran_out(self) -> Ending {
  if trials.used(@history) >= @plan.max_trials { :out_of_trials } else { :out_of_plates }
}

fn Tuner.down(self) -> Down {
  Down { last_trouble: @health.last_trouble else panic("only trouble stops a search") }
}

fn Tuner.start_trials(edit self) {
  claim before Runs.start(_, plan, choice) {
    plan == old @plan
      and plan.allows(choice.plate)
      and plan.is_on_steps(choice.plate)
      and not trials.is_forbidden(plan, old @history, choice.plate)
  }

  // No listed plate can be cut short, and no plate that has finished is run as a trial again.
  claim before Runs.start(_, plan, choice) {
    not (plan.first_plates.has(choice.plate) and choice.kind is :cuttable_trial)
      and not search.has_finished(old @history, choice.plate)
  }

  while @runs.count() < @plan.jobs and trials.used(@history) + @runs.count() < @plan.max_trials {
    choice = search.choose(@plan, @history, @runs.plates()) else return
    @runs.start(@plan, choice)
  }
}

// A job is always free for it, since nothing has started in place of the run that made it due.
fn Tuner.start_check(edit self, check: Choice) {
  proved require search.choose_check(@plan, @history) == check
  claim before Runs.start(_, plan, choice) {
    plan == old @plan
      and plan.allows(choice.plate)
      and plan.is_on_steps(choice.plate)
      and not trials.is_forbidden(plan, old @history, choice.plate)
      and choice.kind is :check
  }

  @runs.start(@plan, check)
  @health.begin_check()
}

// A claim can name this, but not the call inside it.
fn is_interrupted() -> Bool { tasks.is_canceled() }

// Watches until a run has ended or a recheck is due. Returns false if it was interrupted first.
fn Tuner.watch(edit self) -> Bool {
  claim doubt.keeps(old @history, @history)
  claim @history == old @history or any results.save(_, _, saved) returned _ { saved == @history }

  // Nothing is recorded without a look for a signal since the simulators were last heard from.
  claim before Tuner.record(_, _) {
    after Runs.wait(_, _, _) returned _ { last is_interrupted() returned false }
  }

  claim before Tuner.record_check(_, _) {
    after Runs.wait(_, _, _) returned _ { last is_interrupted() returned false }
  }

  // What's recorded is the run that has just ended, and a check is never taken for a trial.
  claim before Tuner.record(_, trial) {
    trial.choice.kind is not :check and any Runs.next_ended(_, _) returned ended { ended == trial }
  }

  claim before Tuner.record_check(_, check) {
    check.choice.kind is :check and any Runs.next_ended(_, _) returned ended { ended == check }
  }

  // No trial is judged while one that has ended is waiting to be recorded.
  claim before Tuner.cut_hopeless_short(_) {
    after Runs.wait(_, _, _) returned _ { last Runs.next_ended(_, _) returned none }
  }

  var has_one_ended = false
  while not has_one_ended and not @is_recheck_due() {
    @runs.wait(@signals, @health.recheck_time())
    heard_at = Clock.monotonic()
    while @runs.next_ended(@plan) is some(ended) {
      // A signal may have reached the simulators too, as at a shutdown, and then their deaths don't
      // count.
      if ended.outcome is :failed(_) { _ = tasks.sleep(heard_at + signal_lag - Clock.monotonic()) }
      if is_interrupted() { return false }
      if ended.choice.kind is :check { @record_check(ended) } else { @record(ended) }
      has_one_ended = true
    }

    if is_interrupted() { return false }
    @cut_hopeless_short()
    @runs.enforce_limits(@plan)
  }

  true
}

fn Tuner.cut_hopeless_short(edit self) {
  claim before Runs.cut_hopeless_short(_, plan, rule) {
    plan == old @plan and rule == cutoff.learn(plan, old @history)
  }

  if @rule is some(rule) { @runs.cut_hopeless_short(@plan, rule) }
}

fn Tuner.record(edit self, ended: Ended) {
  // A trial is reported only once it's safely on disk, with all those before it, and in map.txt.
  claim before io.print_error(_) { io.Folder.save returned _ and Tuner.save returned _ }
  claim before Tuner.save(_, saved) {
    saved == doubt.with_trial(old @history, ended.choice, (old @health).judge(ended.outcome))
  }

  claim before io.print_error(line) {
    any results.save(_, _, saved) returned _ {
      line == report.latest_trial(old @plan, saved)
        or (line == report.outage(1) and saved.last()?.outcome is some(:set_aside(_)))
    }
  }

  claim succeeds == (Tuner.save returned _)
  claim doubt.keeps(old @history, @history)

  set_aside = @save(doubt.with_trial(@history, ended.choice, @health.judge(ended.outcome)))
  @health.note_trial(@plan, @history, ended.outcome.trouble())
  io.print_error(report.latest_trial(@plan, @history))
  report_outage(set_aside)
}

fn Tuner.record_check(edit self, ended: Ended) {
  // It's reported only once what follows from it is on disk and in map.txt.
  claim before io.print_error(_) { Tuner.save returned _ }

  claim before Tuner.save(_, saved) {
    saved == doubt.with_check(old @history, ended.choice, ended.outcome.trouble() is none)
  }

  // A check is no trial. It never changes the plate to carve, and never makes a crash.
  claim @history.size == (old @history).size and doubt.keeps(old @history, @history)
  claim trials.best(@plan, @history) == trials.best(@plan, old @history)
  claim every plate: Plate {
    if trials.is_crash(@history, plate) { trials.is_crash(old @history, plate) }
  }

  trouble = ended.outcome.trouble()
  set_aside = @save(doubt.with_check(@history, ended.choice, has_passed: trouble is none))
  @health.note_check(@plan, @history, trouble, Clock.monotonic())
  io.print_error(report.check(@plan, ended.choice.plate, trouble))
  report_outage(set_aside)
}

fn Tuner.set_doubts_aside(edit self) {
  // It's reported only once it's on disk and in map.txt.
  claim before io.print_error(_) { Tuner.save returned _ }
  claim before Tuner.save(_, saved) { saved == doubt.set_aside(old @history) }

  report_outage(@save(doubt.set_aside(@history)))
}

fn report_outage(set_aside: Int) {
  if set_aside > 0 { io.print_error(report.outage(set_aside)) }
}

// Makes this the history, first on disk and then in map.txt. Returns how many trials that has newly
// set aside.
fn Tuner.save(edit self, take history: List<Trial>) -> Int {
  // No save loses a trial, sets aside one that isn't in doubt, or brings one back.
  proved require doubt.keeps(@history, history)
  claim before results.save(folder, _, saved) { folder == old @folder and saved == old history }

  // Nothing is in map.txt before it has been saved.
  claim before results.save_map(folder, map) {
    folder == old @folder
      and any results.save(_, _, saved) returned _ { map == report.thickness_map(old @plan, saved) }
  }

  // The map is drawn from the history even after a failure, so that holds only what's been saved.
  claim @history == if results.save returned _ { old history } else { old @history }
  claim succeeds == (results.save returned _ and results.save_map returned _)

  set_aside = trials.count_set_aside(history) - trials.count_set_aside(@history)
  as_cleanup(() => results.save(@folder, @plan, history))
  @rule = cutoff.learn(@plan, history)
  @is_on_target = trials.meets_targets(@plan, history)
  @history = history
  as_cleanup(() => @save_map())
  set_aside
}

fn Tuner.save_map(self) {
  results.save_map(@folder, report.thickness_map(@plan, @history))
}
