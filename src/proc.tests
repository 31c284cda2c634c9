import system { Disks, FakeDisk }

with Fs, Disk, Disks, FileInfo, FileControl = FakeDisk.new()

// This is a real line, with three of its fields replaced.
fn write_stat(state: Str, threads: Int, status: Int) {
  io.make_folders("/proc/7")
  io.save(
    "/proc/7/stat",
    "7 (a) Z (b) {state} 3621 3622 3622 0 -1 4227084 167 0 0 0 0 0 0 0 20 0 {threads} 0 31751 0 0 "
      + "18446744073709551615 0 0 0 0 0 0 0 5 65536 1 0 0 17 2 0 0 0 0 0 0 0 0 0 0 0 0 {status}\n",
  )
}

test "a process has ended only once it's a zombie with no other threads" {
  (state, threads, status, expected) = each(
    ("Z", 1, 0, some(0)),
    ("Z", 1, 768, some(768)),
    ("Z", 2, 0, none),
    ("S", 1, 0, none),
    ("T", 1, 19, none),
  )

  write_stat(state, threads, status)
  expect zombie_status(7) == expected and zombie_status(8) is none
}
