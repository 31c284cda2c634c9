// Measures the memory that a trial's processes use between them, from /proc.
//
// An rlimit would be simpler, but it's for each process alone, and it makes the simulator's
// allocations fail, which looks just like a crash. By measuring, the tuner does the killing itself
// and knows why.
import io
import ./proc { ProcessTable, read_entry, threads_of }

// A process takes only a handful between a vfork and its exec.
const few_page_faults = 100

// Finds a line such as "VmRSS:  1736 kB", and returns its bytes.
fn size_in(report: [u8], label: Str) -> i128? {
  line = try report.split('\n').first_where(each => each.starts_with(label))
  i128(try (try line.words().get(1)).to_int()) * 1024
}

pub fn is_over_limit(table: ProcessTable, simulator: Int, tuner: Int, limit: Int) -> Bool {
  var resident = Map<Int, i128>()
  for pid in table.trial_of(simulator, tuner) {
    (thread, size) = live_thread(pid) else continue
    resident[thread] = size
  }

  if resident.values().sum() <= limit { return false }

  // That counted a page once for each process that shares it, as forked workers do. The fair shares
  // are slow to work out, so they're only read before a kill. They're read twice, because a worker
  // that ends partway through passes its share to the others, and is then counted again.
  threads = resident.keys()
  fair_total(table, threads) > limit and fair_total(table, threads) > limit
}

// Returns a thread by which the process can be measured, and its resident size. A process whose
// main thread has ended looks like a zombie, but /proc shows all its memory under any other's
// number.
fn live_thread(pid: Int) -> (Int, i128)? {
  if resident_size(pid) is some(size) { return (pid, size) }
  for thread in threads_of(pid) {
    if resident_size(thread) is some(size) { return (thread, size) }
  }

  none
}

// Returns none for a process that has ended, even if it's still a zombie.
fn resident_size(pid: Int) -> i128? { size_in(try read_entry(pid, "status"), "VmRSS:") }

fn size_from_files(pid: Int) -> i128? { size_in(try read_entry(pid, "status"), "RssFile:") }

// A child of vfork, as from system or posix_spawn, runs in its parent's memory until it execs, and
// both report all of it. /proc doesn't say which those are. But a forked child starts without its
// parent's pages of files, and takes many page faults to catch up.
fn is_in_parents_memory(table: ProcessTable, pid: Int) -> Bool {
  faults = table.page_faults.get(pid) else return false
  if faults >= few_page_faults { return false }
  size = size_from_files(pid) else return false
  (parent, _) = live_thread(table.parents[pid]) else return false
  size_from_files(parent) == size
}

fn fair_total(table: ProcessTable, pids: [Int]) -> i128 {
  var total: i128 = 0
  for pid in pids {
    if is_in_parents_memory(table, pid) { continue }

    // A process with no fair share may have ended since it was last seen, so its size is read
    // afresh.
    total += fair_share(pid) else resident_size(pid) else 0
  }

  total
}

// Returns none if the kernel won't say, as for a process that has made itself undumpable.
fn fair_share(pid: Int) -> i128? {
  report = io.read("/proc/{pid}/smaps_rollup") catch _ { return none }
  size_in(report, "Pss:")
}
