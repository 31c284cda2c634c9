// Ctrl-Z. The terminal sends it only to the tuner, which has to stop its trials and then itself.
import sockets { SignalQueue }
import tasks
import unix
import ./proc { ProcessTable }

// A process that's in a vfork or a disk call can't stop until that's over.
const max_time_to_stop = 500ms

// Returns none of them if Ctrl-Z wouldn't have stopped the tuner, since nothing might resume it.
// That's so in a shell's $(…), and for the first process in a container.
pub fn signals_to_catch() -> List<unix.SignalKind> {
  if Process.pid() == 1 or proc.ignores(Process.pid(), :tstp) { [] } else { [:tstp, :cont] }
}

// It has none if it's a terminal's own command, or its shell has since exited. Linux then drops a
// Ctrl-Z that would stop it, but not one that it catches.
pub fn has_a_shell() -> Bool { not ProcessTable.read().is_orphaned(Process.pid()) }

// Pauses these simulators' trials and the tuner, and returns once they have all been woken. Their
// watchers stay awake, to kill them if the tuner is killed.
pub fn until_resumed(simulators: [Int], signals: SignalQueue) {
  stop_trials(simulators)
  stop_tuner(signals)
  wake_trials(simulators)
}

// It may have ended, or be another user's, and then there's nothing to do.
fn send(pid: Int, signal: unix.SignalKind) -> Bool { ProcessControl.signal(pid, signal) is :done }

fn processes_of(table: ProcessTable, simulators: [Int]) -> List<Int> {
  simulators.flat_map(simulator => table.trial_of(simulator, Process.pid()).keys())
}

// Parents are stopped first and woken last. A shell with job control would take a child that it saw
// stop for one that had failed.
fn stop_trials(simulators: [Int]) {
  var stopped = Set<Int>(), quiet_looks = 0

  // A process can start another until it has stopped, so this goes on until no more are found. One
  // look isn't enough, since it misses the child of a process that forks and exits meanwhile.
  while quiet_looks < 2 {
    table = ProcessTable.read()
    running = Set.of(processes_of(table, simulators)).difference(stopped)
    eldest = running.keys().filter(pid => not running.has(table.parents[pid]))
    quiet_looks = if eldest.is_empty() { quiet_looks + 1 } else { 0 }
    stopped.extend(eldest)
    stop_together(eldest)
  }
}

fn stop_together(pids: [Int]) {
  var stopping = pids.filter(pid => send(pid, :stop))
  deadline = Clock.monotonic() + max_time_to_stop
  loop {
    stopping = stopping.filter(pid => not proc.is_still(pid))
    if stopping.is_empty() or Clock.monotonic() >= deadline { return }
    if tasks.sleep(1ms) is not :woke { return }
  }
}

// Returns once the latest signal is a SIGCONT, which it may be already, or the task is canceled.
// The shell may also have gone while the trials were being stopped.
fn stop_tuner(signals: SignalQueue) {
  var latest: unix.SignalKind? = :tstp
  loop {
    while signals.next(wait: 0s) is some(signal) { latest = signal }
    if latest is not some(:tstp) or tasks.is_canceled() or not has_a_shell() { return }
    _ = send(Process.pid(), :stop)
    latest = signals.next()
  }
}

fn wake_trials(simulators: [Int]) {
  for pid in processes_of(ProcessTable.read(), simulators).reversed() { _ = send(pid, :cont) }
}
