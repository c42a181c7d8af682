import system { FakeDisk }

with Fs, Disk, FileInfo, FileControl = FakeDisk.new()

// Sets what Linux says of process 7. By default, it catches the signals that dash does.
fn describe(name: Str, state: Str, caught: Int = 0x10002, ignored: Int = 0) {
  signals = "SigBlk:\t{0.hex(16)}\nSigIgn:\t{ignored.hex(16)}\nSigCgt:\t{caught.hex(16)}\n"
  Fs.files["/proc/7/status"] = concat(["Name:\t{name}\nState:\t{state}\nPid:\t7\n", signals])
}

test "a shell dies of SIGTERM unless it traps or ignores that very signal" {
  signal = each(1..=32)
  describe("sh", "T (stopped)", caught: 1 << (signal - 1))
  expect state_of(7) == :suspended(signal != 15)
  describe("sh", "T (stopped)", ignored: 1 << (signal - 1))
  expect state_of(7) == :suspended(signal != 15)
}

test "another program isn't counted on to die of SIGTERM" {
  describe("tini", "T (stopped)", caught: 0)
  expect state_of(7) == :suspended(false)
}

test "nothing is concluded of a shell that isn't suspended" {
  expect state_of(7) == :unseen
  describe("sh", "Z (zombie)")
  expect state_of(7) == :unseen
  describe("sh", each("R (running)", "S (sleeping)", "D (disk sleep)"))
  expect state_of(7) == :running
}
