import io
import system { Disks, FakeDisk }
import unix { FakeProcess }

const tuner = 4242
const simulators: List<Int> = [12, 22]

with Fs, Disk, Disks, FileInfo, FileControl = FakeDisk.new()
with Process, ProcessControl = FakeProcess.new()

fn add_process(pid: Int, parent: Int) {
  Process.live_pids.push(pid)
  io.make_folders("/proc/{pid}")
  io.save("/proc/{pid}/stat", "{pid} (a) S {parent} 5 5 0\n")
}

fn sent(signal: unix.SignalKind) -> List<Int> {
  Process.sent_signals.filter(each => each.what == signal).map(each => each.pid)
}

// For each helper, which process is its parent.
type Parents = List<u8> where it.size <= 12

test "just the trials' processes are paused, with parents first, and are woken in reverse" (
  choices: Parents,
) {
  // There are two watchers, and another child of the tuner's that has a child of its own.
  for (pid, parent) in [(11, tuner), (21, tuner), (31, tuner), (32, 31)] {
    add_process(pid, parent)
  }

  var parents = Map.of_pairs([(12, 11), (22, 21)])
  for index, choice in choices {
    known = parents.keys() + [11, 21]
    parents[999 - index] = known[Int(choice) % known.size]
  }

  for pid, parent in parents { add_process(pid, parent) }
  stop_trials(simulators)
  wake_trials(simulators)
  for order in [sent(:stop), sent(:cont).reversed()] {
    expect order.sorted() == parents.keys().sorted()
    for index, pid in order { expect not order[index..].has(parents[pid]) }
  }
}
