// What one run of `tune` has seen of the simulator's health, and what it may start next.
import ./doubt
import ./plan { Plan }
import ./trials { Outcome, Trial, Trouble }

// Trials are started only while searching.
pub type Phase =
  | searching
  | check_due  // The check starts as soon as there's a plate for it.
  | checking
  | awaiting_recheck(MonotonicTime)
  | rechecking
  | out_of_rechecks  // The search ends once the running trials have.

pub type Health {
  pub readonly phase: Phase,
  pub readonly rechecks: Size,
  pub readonly last_trouble: Trouble?,
}

pub fn Health.new() -> Health {
  Health { phase: :searching, rechecks: 0, last_trouble: none }
}

pub fn Health.is_outage(self) -> Bool {
  @phase is :awaiting_recheck(_) | :rechecking | :out_of_rechecks
}

// What goes down for a trial that has just ended in this way.
pub fn Health.judge(self, outcome: Outcome) -> Outcome {
  if @is_outage() and outcome.trouble() is some(trouble) { :set_aside(trouble) } else { outcome }
}

// `history` has the trial in it.
pub fn Health.note_trial(edit self, plan: Plan, history: [Trial], trouble: Trouble?) {
  @last_trouble = trouble else @last_trouble
  if @phase is :searching and doubt.is_too_much(plan, history) { @phase = :check_due }
}

pub fn Health.call_for_check(edit self) { @phase = :check_due }

pub fn Health.recheck_time(self) -> MonotonicTime? {
  if @phase is :awaiting_recheck(at) { at } else { none }
}

pub fn Health.is_recheck_due(self, now: MonotonicTime) -> Bool {
  @recheck_time() is some(at) and now >= at
}

pub fn Health.begin_check(edit self) {
  if @is_outage() {
    @phase = :rechecking
    @rechecks += 1
  } else {
    @phase = :checking
  }
}

// `history` is as the check has left it. There's no trouble if it passed.
pub fn Health.note_check(
  edit self,
  plan: Plan,
  history: [Trial],
  trouble: Trouble?,
  now: MonotonicTime,
) {
  @last_trouble = trouble else @last_trouble
  @phase = if trouble is none {
    // A check says nothing for the trials that ended while it ran.
    if doubt.is_too_much(plan, history) { :check_due } else { :searching }
  } else if @rechecks < plan.max_rechecks {
    :awaiting_recheck(now + plan.recheck_time)
  } else {
    :out_of_rechecks
  }
}
