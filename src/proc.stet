// What /proc says about the processes of a trial.
import io
import unix

// Who was whose parent at about one moment, and how many page faults each had taken.
pub type ProcessTable {
  pub readonly parents: Map<Int, Int>,
  children: Map<Int, List<Int>>,
  pub readonly page_faults: Map<Int, Int>,
}

// Whether the error only means that the process has ended meanwhile, or is hidden from this user.
fn is_out_of_sight(pid: Int, error: io.Error) -> Bool {
  error.reason is :missing | :denied or not io.exists("/proc/{pid}")
}

pub fn read_entry(pid: Int, name: Str) -> List<u8>? {
  io.read("/proc/{pid}/{name}") catch e {
    if is_out_of_sight(pid, e) { return none }
    fail e
  }
}

pub fn threads_of(pid: Int) -> List<Int> {
  names = io.list_names("/proc/{pid}/task") catch e {
    if is_out_of_sight(pid, e) { return [] }
    fail e
  }

  names.filter_map(name => name.to_int())
}

table StatField | words_after_name: Int {
  state         | 0
  parent        | 1
  page_faults   | 7
  thread_count  | 17
  wait_status   | 49
}

// The line is "PID (NAME) STATE PARENT …", and the name may hold spaces and parentheses.
fn word_in(stat: [u8], field: StatField) -> [u8]? {
  (_, fields) = stat.cut_last(')')
  (try fields).words().get(field.words_after_name)
}

fn field_in(stat: [u8], field: StatField) -> Int? { (try word_in(stat, field)).to_int() }

// Returns a zombie's wait status, which is 0 if it exited with 0 or if the kernel won't say. One
// that has other threads has only lost its main thread, and is still running.
pub fn zombie_status(pid: Int) -> Int? {
  stat = try read_entry(pid, "stat")
  if word_in(stat, :state) != "Z" or field_in(stat, :thread_count) != 1 { return none }
  field_in(stat, :wait_status)
}

// Whether each of the process's threads has stopped or ended.
pub fn is_still(pid: Int) -> Bool {
  for thread in threads_of(pid) {
    stat = read_entry(thread, "stat") else continue
    if word_in(stat, :state) is not some("T" | "t" | "Z" | "X") { return false }
  }

  true
}

// The line is "SigIgn:" and a mask in hex, whose lowest bit is for signal 1.
pub fn ignores(pid: Int, signal: unix.SignalKind) -> Bool {
  status = read_entry(pid, "status") else return false
  line = status.split('\n').first_where(each => each.starts_with("SigIgn:")) else return false
  mask = line.words().get(1)?.parse_digits(16) else return false
  (mask >> (signal.number - 1)) & 1 == 1
}

pub fn ProcessTable.read() -> ProcessTable {
  var table = ProcessTable { parents: Map(), children: Map(), page_faults: Map() }
  for name in io.list_names("/proc") {
    pid = name.to_int() else continue
    stat = read_entry(pid, "stat") else continue
    parent = field_in(stat, :parent) else continue
    table.parents[pid] = parent
    table.children.get_or_insert(parent, []).push(pid)
    if field_in(stat, :page_faults) is some(faults) { table.page_faults[pid] = faults }
  }

  table
}

// A simulator's parent is the watcher that exec starts for its tree, and which adopts its orphans.
// So the trial is all that's below the watcher, including whatever has detached itself. Each
// parent comes before its children.
pub fn ProcessTable.trial_of(self, simulator: Int, tuner: Int) -> Set<Int> {
  var found = Set<Int>()
  watcher = @parents.get(simulator) else return found

  // Otherwise the simulator has ended, and its number has gone to a stranger.
  if @parents.get(watcher) != tuner { return found }
  var waiting: List<Int> = [watcher]
  while waiting.pop() is some(parent) {
    for child in @children.get(parent) else [] {
      if not found.has(child) { waiting.push(child) }
      found.add(child)
    }
  }

  found
}
