// Measures the memory that a trial's processes use between them, from /proc.
//
// An rlimit would be simpler, but it's for each process alone, and it makes the simulator's
// allocations fail, which looks just like a crash. By measuring, the tuner does the killing itself
// and knows why.
import io

// A process takes only a handful between a vfork and its exec.
const few_page_faults = 100

// Who was whose parent, at about one moment. `untouched` has those with few page faults so far.
pub type ProcessTable { parents: Map<Int, Int>, children: Map<Int, List<Int>>, untouched: Set<Int> }

// Whether the error only means that the process has ended meanwhile, or is hidden from this user.
fn is_out_of_sight(pid: Int, error: io.Error) -> Bool {
  error.reason is :missing | :denied or not io.exists("/proc/{pid}")
}

fn read_entry(pid: Int, name: Str) -> List<u8>? {
  io.read("/proc/{pid}/{name}") catch e {
    if is_out_of_sight(pid, e) { return none }
    fail e
  }
}

fn threads_of(pid: Int) -> List<Int> {
  names = io.list_names("/proc/{pid}/task") catch e {
    if is_out_of_sight(pid, e) { return [] }
    fail e
  }

  names.filter_map(name => name.to_int())
}

table StatField | words_after_name: Int {
  parent        | 1
  page_faults   | 7
}

// The line is "PID (NAME) STATE PARENT …", and the name may hold spaces and parentheses.
fn field_in(stat: [u8], field: StatField) -> Int? {
  (_, fields) = stat.cut_last(')')
  (try (try fields).words().get(field.words_after_name)).to_int()
}

// Finds a line such as "VmRSS:  1736 kB", and returns its bytes.
fn size_in(report: [u8], label: Str) -> i128? {
  line = try report.split('\n').first_where(each => each.starts_with(label))
  i128(try (try line.words().get(1)).to_int()) * 1024
}

pub fn ProcessTable.read() -> ProcessTable {
  var table = ProcessTable { parents: Map(), children: Map(), untouched: Set() }
  for name in io.list_names("/proc") {
    pid = name.to_int() else continue
    stat = read_entry(pid, "stat") else continue
    parent = field_in(stat, :parent) else continue
    table.parents[pid] = parent
    table.children.get_or_insert(parent, []).push(pid)
    if field_in(stat, :page_faults) is some(faults) and faults < few_page_faults {
      table.untouched.add(pid)
    }
  }

  table
}

// A simulator's parent is the watcher that exec starts for its tree, and which adopts its orphans.
// So the trial is all that's below the watcher, including whatever has detached itself.
fn ProcessTable.trial_of(self, simulator: Int, tuner: Int) -> Set<Int> {
  var found = Set<Int>()
  watcher = @parents.get(simulator) else return found

  // Otherwise the simulator has ended, and its number has gone to a stranger.
  if @parents.get(watcher) != tuner { return found }
  var waiting: List<Int> = [watcher]
  while waiting.pop() is some(parent) {
    for child in @children.get(parent) else [] {
      if not found.has(child) { waiting.push(child) }
      found.add(child)
    }
  }

  found
}

pub fn ProcessTable.is_over_limit(self, simulator: Int, tuner: Int, limit: Int) -> Bool {
  var resident = Map<Int, i128>()
  for pid in @trial_of(simulator, tuner) {
    (thread, size) = live_thread(pid) else continue
    resident[thread] = size
  }

  if resident.values().sum() <= limit { return false }

  // That counted a page once for each process that shares it, as forked workers do. The fair shares
  // are slow to work out, so they're only read before a kill. They're read twice, because a worker
  // that ends partway through passes its share to the others, and is then counted again.
  threads = resident.keys()
  @fair_total(threads) > limit and @fair_total(threads) > limit
}

// Returns a thread by which the process can be measured, and its resident size. A process whose
// main thread has ended looks like a zombie, but /proc shows all its memory under any other's
// number.
fn live_thread(pid: Int) -> (Int, i128)? {
  if resident_size(pid) is some(size) { return (pid, size) }
  for thread in threads_of(pid) {
    if resident_size(thread) is some(size) { return (thread, size) }
  }

  none
}

// Returns none for a process that has ended, even if it's still a zombie.
fn resident_size(pid: Int) -> i128? { size_in(try read_entry(pid, "status"), "VmRSS:") }

fn size_from_files(pid: Int) -> i128? { size_in(try read_entry(pid, "status"), "RssFile:") }

// A child of vfork, as from system or posix_spawn, runs in its parent's memory until it execs, and
// both report all of it. /proc doesn't say which those are. But a forked child starts without its
// parent's pages of files, and takes many page faults to catch up.
fn ProcessTable.is_in_parents_memory(self, pid: Int) -> Bool {
  if not @untouched.has(pid) { return false }
  size = size_from_files(pid) else return false
  (parent, _) = live_thread(@parents[pid]) else return false
  size_from_files(parent) == size
}

fn ProcessTable.fair_total(self, pids: [Int]) -> i128 {
  var total: i128 = 0
  for pid in pids {
    if @is_in_parents_memory(pid) { continue }

    // A process with no fair share may have ended since it was last seen, so its size is read
    // afresh.
    total += fair_share(pid) else resident_size(pid) else 0
  }

  total
}

// Returns none if the kernel won't say, as for a process that has made itself undumpable.
fn fair_share(pid: Int) -> i128? {
  report = io.read("/proc/{pid}/smaps_rollup") catch _ { return none }
  size_in(report, "Pss:")
}
