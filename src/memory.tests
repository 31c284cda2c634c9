import system { Disks, FakeDisk }

const tuner = 10
const simulator = 12

// Each row has a process, its parent, and its resident and fair sizes in kB.
fn machine() -> FakeDisk {
  var disk = FakeDisk.new()
  for (pid, parent, resident, fair) in [
    (1, 0, 9000, 9000),
    (tuner, 1, 9000, 9000),
    (11, tuner, 9000, 9000),  // the watcher
    (simulator, 11, 100, 60),
    (13, simulator, 100, 60),  // a forked worker
    (14, 11, 30, 30),          // an orphan
    (21, tuner, 9000, 9000),   // another trial's watcher
    (22, 21, 9000, 9000),
  ] {
    disk.files["/proc/{pid}/stat"] = concat(["{pid} (a) S 7 (b) S {parent} 5 5 0\n"])
    disk.files["/proc/{pid}/status"] = concat(["Name:\tsim\nVmRSS:\t  {resident} kB\n"])
    disk.files["/proc/{pid}/smaps_rollup"] = concat(["Rss: {resident} kB\nPss:  {fair} kB\n"])
  }

  disk.files["/proc/uptime"] = []
  disk
}

with Fs, Disk, Disks, FileInfo, FileControl = machine()

fn is_over(pid: Int, kilobytes: Int) -> Bool {
  is_over_limit(ProcessTable.read(), pid, tuner, kilobytes * 1024)
}

test "a trial is charged for its workers and orphans, and for shared pages once" {
  expect is_over(simulator, 149) and not is_over(simulator, 150)
}

test "a process whose fair share is hidden is charged for all that it holds" {
  io.remove("/proc/13/smaps_rollup")
  expect is_over(simulator, 189) and not is_over(simulator, 190)
}

test "a process that ends while it's being measured isn't charged" {
  io.remove("/proc/14/status")
  expect is_over(simulator, 119) and not is_over(simulator, 120)
}

test "a worker that ends just before its fair share is read isn't charged" {
  io.remove("/proc/13/smaps_rollup")
  io.save("/proc/13/status", "Name:\tsim\nState:\tZ (zombie)\n")
  expect fair_total(ProcessTable.read(), [simulator, 13, 99]) == 60 * 1024
}

test "one high reading of the fair shares isn't enough for a kill" {
  table = ProcessTable.read()

  // These answer for the three resident sizes, and then for the first fair share.
  for _ in 0..3 { Fs.read.answer_next(:ok(concat(["VmRSS: 100 kB"]))) }
  Fs.read.answer_next(:ok(concat(["Pss: 100 kB"])))
  expect not is_over_limit(table, simulator, tuner, 150 * 1024)
}

test "a simulator that has ended is over no limit, even if its number is in use again" {
  expect not is_over(99, 0) and not is_over(13, 0)
}

test "an absurd size is over the limit, and doesn't overflow" {
  io.save("/proc/14/status", "VmRSS: 9233720368547758 kB")
  io.save("/proc/14/smaps_rollup", "Pss: 9223372036854775807 kB")
  expect is_over(simulator, 1 << 40)
}

// How /proc shows a process.
type Kind = ordinary | share_hidden | main_thread_ended | zombie

// A helper may have a child that's easily mistaken for it.
type Child =
  | being_spawned  // It's running in the helper's own memory, until it execs.
  | idle_fork      // It has touched nothing, but has its share of the helper's pages.
  | busy_fork      // It has done the same work, in memory of its own.

data Helper { kind: Kind, parent: u8, own_kilobytes: u16, child: Child? }
type Helpers = List<Helper> where it.size <= 8

fn add_process(pid: Int, parent: Int, page_faults: Int) {
  io.make_folders("/proc/{pid}/task/{pid}")
  io.save("/proc/{pid}/stat", "{pid} (helper) S {parent} 5 5 0 -1 4194368 {page_faults} 0\n")
  io.save("/proc/{pid}/status", "State:\tZ (zombie)\n")
}

// The kernel has a folder for each thread, though it lists only the main ones in /proc itself.
fn add_thread(pid: Int, thread: Int, fair: Int, from_files: Int) {
  io.make_folders("/proc/{pid}/task/{thread}")
  io.make_folders("/proc/{thread}")
  io.save("/proc/{thread}/status", "VmRSS:\t{fair + 20} kB\nRssFile:\t{from_files} kB\n")
  io.save("/proc/{thread}/smaps_rollup", "Pss: {fair} kB\n")
}

// Returns how many kB it should be charged.
fn add_child(pid: Int, parent: Int, child: Child, fair: Int) -> Int {
  add_process(pid, parent, page_faults: if child is :busy_fork { 5000 } else { 3 })
  add_thread(pid, pid, fair, from_files: if child is :idle_fork { 4 } else { 16 })
  if child is :being_spawned { 0 } else { fair }
}

// Returns how many kB it and its child should be charged.
fn add_helper(pid: Int, parent: Int, helper: Helper) -> Int {
  add_process(pid, parent, page_faults: 5000)
  if helper.kind is :zombie { return 0 }

  fair = Int(helper.own_kilobytes) + 20
  threads: List<Int> = if helper.kind is :main_thread_ended { [pid + 1, pid + 2] } else { [pid] }
  for thread in threads { add_thread(pid, thread, fair, from_files: 16) }
  var total = fair
  if helper.kind is :share_hidden {
    io.remove("/proc/{pid}/smaps_rollup")
    total += 20
  }

  if helper.child is some(child) { total += add_child(pid + 5, pid, child, fair) }
  total
}

test "a trial is charged exactly once for all that its processes hold" (helpers: Helpers) {
  var parents: List<Int> = [11, simulator], total = 150
  for index, helper in helpers {
    pid = 100 + 10 * index
    total += add_helper(pid, parents[Int(helper.parent) % parents.size], helper)
    if helper.kind is not :zombie { parents.push(pid) }
  }

  expect is_over(simulator, total - 1) and not is_over(simulator, total)
}
