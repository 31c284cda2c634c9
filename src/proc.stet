// What /proc says about the processes of a trial.
import io
import unix

// Who was whose parent at about one moment, in which group, and with how many page faults.
pub type ProcessTable {
  pub readonly parents: Map<Int, Int>,
  children: Map<Int, List<Int>>,
  groups: Map<Int, Group>,
  pub readonly page_faults: Map<Int, Int>,
}

// Each is 0 if its leader is outside the tuner's container.
data Group { id: Int, session: Int }

// Whether the error only means that the process has ended meanwhile, or is hidden from this user.
fn is_out_of_sight(pid: Int, error: io.Error) -> Bool {
  error.reason is :missing | :denied or not io.exists("/proc/{pid}")
}

pub fn read_entry(pid: Int, name: Str) -> List<u8>? {
  io.read("/proc/{pid}/{name}") catch e {
    if is_out_of_sight(pid, e) { return none }
    fail e
  }
}

pub fn threads_of(pid: Int) -> List<Int> {
  names = io.list_names("/proc/{pid}/task") catch e {
    if is_out_of_sight(pid, e) { return [] }
    fail e
  }

  names.filter_map(name => name.to_int())
}

table StatField | words_after_name: Int {
  state         | 0
  parent        | 1
  group         | 2
  session       | 3
  page_faults   | 7
  thread_count  | 17
  wait_status   | 49
}

// The line is "PID (NAME) STATE PARENT …", and the name may hold spaces and parentheses.
fn word_in(stat: [u8], field: StatField) -> [u8]? {
  (_, fields) = stat.cut_last(')')
  (try fields).words().get(field.words_after_name)
}

fn field_in(stat: [u8], field: StatField) -> Int? { (try word_in(stat, field)).to_int() }

// A zombie that has other threads has only lost its main thread, and is still running.
fn has_ended(stat: [u8]) -> Bool {
  word_in(stat, :state) == "Z" and field_in(stat, :thread_count) == 1
}

// Returns none for a process that has ended.
fn group_in(stat: [u8]) -> Group? {
  if has_ended(stat) { return none }
  Group { id: try field_in(stat, :group), session: try field_in(stat, :session) }
}

// Returns a zombie's wait status, which is 0 if it exited with 0 or if the kernel won't say.
pub fn zombie_status(pid: Int) -> Int? {
  stat = try read_entry(pid, "stat")
  if not has_ended(stat) { return none }
  field_in(stat, :wait_status)
}

// Whether each of the process's threads has stopped or ended.
pub fn is_still(pid: Int) -> Bool {
  for thread in threads_of(pid) {
    stat = read_entry(thread, "stat") else continue
    if word_in(stat, :state) is not some("T" | "t" | "Z" | "X") { return false }
  }

  true
}

// The line is "SigIgn:" and a mask in hex, whose lowest bit is for signal 1.
pub fn ignores(pid: Int, signal: unix.SignalKind) -> Bool {
  status = read_entry(pid, "status") else return false
  line = status.split('\n').first_where(each => each.starts_with("SigIgn:")) else return false
  mask = line.words().get(1)?.parse_digits(16) else return false
  (mask >> (signal.number - 1)) & 1 == 1
}

pub fn ProcessTable.read() -> ProcessTable {
  var table = ProcessTable { parents: Map(), children: Map(), groups: Map(), page_faults: Map() }
  for name in io.list_names("/proc") {
    pid = name.to_int() else continue
    stat = read_entry(pid, "stat") else continue
    parent = field_in(stat, :parent) else continue
    table.parents[pid] = parent
    table.children.get_or_insert(parent, []).push(pid)
    if group_in(stat) is some(group) { table.groups[pid] = group }
    if field_in(stat, :page_faults) is some(faults) { table.page_faults[pid] = faults }
  }

  table
}

// A simulator's parent is the watcher that exec starts for its tree, and which adopts its orphans.
// So the trial is all that's below the watcher, including whatever has detached itself. Each
// parent comes before its children.
pub fn ProcessTable.trial_of(self, simulator: Int, tuner: Int) -> Set<Int> {
  var found = Set<Int>()
  watcher = @parents.get(simulator) else return found

  // Otherwise the simulator has ended, and its number has gone to a stranger.
  if @parents.get(watcher) != tuner { return found }
  var waiting: List<Int> = [watcher]
  while waiting.pop() is some(parent) {
    for child in @children.get(parent) else [] {
      if not found.has(child) { waiting.push(child) }
      found.add(child)
    }
  }

  found
}

// Whether the process's group is orphaned, which is how Linux tells that no shell could resume it.
pub fn ProcessTable.is_orphaned(self, pid: Int) -> Bool {
  own = @groups.get(pid) else return false
  not @groups.any((member, group) => group == own and @could_be_shell_of(own, @parents[member]))
}

// A shell is in another group of the same session.
fn ProcessTable.could_be_shell_of(self, job: Group, parent: Int) -> Bool {
  // A container's process 1 can be one, but not the machine's, which has the kernel's 2 beside it.
  if parent <= 1 and @parents.get(2) == 0 and @groups.get(2)?.session == 0 { return false }

  // One that's out of sight is in another session if this group began its own.
  group = @groups.get(parent) else return job.id != job.session or job.id == 0
  group.session == job.session and group.id != job.id
}
