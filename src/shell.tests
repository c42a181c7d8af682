import system { FakeDisk }

with Fs, Disk, FileInfo, FileControl = FakeDisk.new()

// Sets what Linux says of process 7. By default, it catches the signals that dash does.
fn describe(name: Str, state: Str, caught: Int = 0x10002, ignored: Int = 0) {
  signals = "SigBlk:\t{0.hex(16)}\nSigIgn:\t{ignored.hex(16)}\nSigCgt:\t{caught.hex(16)}\n"
  Fs.files["/proc/7/status"] = concat(["Name:\t{name}\nState:\t{state}\nPid:\t7\n", signals])
}

test "a shell dies of SIGTERM unless it traps or ignores that very signal" {
  signal = each(1..=32)
  describe("sh", "T (stopped)", caught: 1 << (signal - 1))
  expect would_die_of_sigterm(7) == (signal != 15)
  describe("sh", "T (stopped)", ignored: 1 << (signal - 1))
  expect would_die_of_sigterm(7) == (signal != 15)
}

test "what counts is what the shell has become by the time that it stops" {
  (name, caught, dies) = each(("sh", 0, true), ("sh", 0x4000, false), ("tini", 0, false))
  describe("sh", "R (running)")
  (answer, _) = tasks.all(
    () => would_die_of_sigterm(7),
    () => {
      _ = tasks.sleep(20ms)
      describe(name, "T (stopped)", caught)
    },
  )

  expect answer == dies
}

test "a process that's gone, or that doesn't stop, isn't taken for a plain shell" {
  expect not would_die_of_sigterm(7)

  describe("sh", "D (disk sleep)")
  began = Clock.monotonic()
  expect not would_die_of_sigterm(7) and Clock.monotonic() - began < 2s
}
