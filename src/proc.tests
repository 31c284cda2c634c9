import system { Disks, FakeDisk }

with Fs, Disk, Disks, FileInfo, FileControl = FakeDisk.new()

// This is a real line, with three of its fields replaced.
fn write_stat(state: Str, threads: Int, status: Int) {
  io.make_folders("/proc/7")
  io.save(
    "/proc/7/stat",
    "7 (a) Z (b) {state} 3621 3622 3622 0 -1 4227084 167 0 0 0 0 0 0 0 20 0 {threads} 0 31751 0 0 "
      + "18446744073709551615 0 0 0 0 0 0 0 5 65536 1 0 0 17 2 0 0 0 0 0 0 0 0 0 0 0 0 {status}\n",
  )
}

test "a process has ended only once it's a zombie with no other threads" {
  (state, threads, status, expected) = each(
    ("Z", 1, 0, some(0)),
    ("Z", 1, 768, some(768)),
    ("Z", 2, 0, none),
    ("S", 1, 0, none),
    ("T", 1, 19, none),
  )

  write_stat(state, threads, status)
  expect zombie_status(7) == expected and zombie_status(8) is none
}

// test/launchers.py can't make these cases. Each row is a process, its parent, group and session.
test "whether process 7 has a shell, with process 1 or a hidden one as a parent" {
  machine: List<Text> = ["1 S 0 1 1", "2 S 0 0 0"]
  (rows, is_orphaned): (List<Text>, Bool) = each(
    (machine + ["7 S 1 7 1"], true),
    (["1 S 0 1 1", "7 S 1 7 1"], false),  // a job of a container's shell
    (["1 S 0 1 1", "7 S 1 1 1"], true),  // in a container's script
    (["1 S 0 1 1", "7 S 0 7 7"], true),  // put in a container, on a terminal of its own
    (["1 S 0 0 0", "7 S 1 0 0"], false),  // in a container that's a job outside
    (["7 S 6 7 5"], false),  // a job of another user's shell
    (machine + ["5 S 1 5 5", "6 Z 5 6 5", "7 S 1 6 5"], true),  // its script has ended
  )

  for row in rows {
    (pid, fields) = row.cut(' ')
    io.make_folders("/proc/{pid}")
    io.save("/proc/{pid}/stat", "{pid} (a) {fields else ""} {"0 ".repeat(13)}1\n")
  }

  expect ProcessTable.read().is_orphaned(7) == is_orphaned
}
