// These tests run the real main on a fake terminal. Time is simulated, so waiting takes no time.
import sockets { FakeSignals }
import system { FakeDisk, FakeEnv, FakeLog, FakeStdin, FakeStdout }
import unix { FakeTerminal }
import ./helpers { midnight_file }

fn disk_with_yard() -> FakeDisk {
  var disk = FakeDisk.new()
  disk.files["yard.txt"] = copy midnight_file.bytes
  disk
}

with Env = FakeEnv { vars: Map(), arguments: ["yard.txt", "--from", "2027-03-20"] },
  Fs, Disk = disk_with_yard(),
  Log = FakeLog.new(),
  Signals = FakeSignals.new(),
  Stdin = FakeStdin { input: [], stays_open: true },
  Stdout, Console = FakeStdout.new(),
  Terminal = FakeTerminal.new()

test "q quits, and the terminal is put back" {
  // If the q were lost, the program would rightly keep running.
  run_as_written()
  Stdin.after(2s, "q")
  expect main() == 0 and Terminal.mode is :normal
  expect Stdout.out.contains("Sat 20 Mar")
}

// A test's clock starts in the morning of 1 March 2027.
test "with no date, the month starts tonight" {
  run_as_written()
  Env.arguments = ["yard.txt"]
  Stdin.after(2s, "q")
  expect main() == 0 and Stdout.out.contains("▸ Mon  1 Mar")
}

// Keys that are typed while a frame is being drawn arrive together.
test "Esc and the keys right after it all count" {
  run_as_written()
  (keys, night) = each(("\x1b", "Sat 20"), ("\x1b\x1b[B", "Sun 21"))
  Stdin.after(2s, "\r")
  Stdin.after(3s, keys)
  Stdin.after(3010ms, "q")
  Stdin.after(9s, "\x03")  // This ends the test if the q is lost.
  expect main() == 0 and Stdout.out.contains("▸ {night} Mar")
}

test "Ctrl-C isn't a success" {
  run_as_written()
  Stdin.after(1s, "\x03")
  expect main() == 130
}

test "the terminal is put back after SIGTERM" {
  run_as_written()  // If the signal were lost, the program would rightly keep running.
  Signals.after(1s, :term)
  _ = main()
  expect Terminal.mode is :normal and Signals.exit_signal == :term
}

test "it says so if there's no terminal" {
  Terminal.attached = false
  expect main() == 1 and Log.lines.any(line => line.contains("can't use the terminal"))
}

test "a mistake in the file is reported, and nothing is drawn" {
  Fs.files["yard.txt"] = copy "zone UTC\nlocation 95 0".bytes
  expect main() == 1 and Stdout.out.is_empty()
  expect Log.lines == ["passes: line 2: latitude must be from -90 to 90, not 95"]
}

test "a line that's missing is reported with no number" {
  Fs.files["yard.txt"] = copy "zone UTC".bytes
  expect main() == 1 and Log.lines == ["passes: there's no location line"]
}

test "a missing file is reported" {
  Env.arguments = ["other.txt"]
  expect main() == 1 and Log.lines.any(line => line.contains("no such file"))
}

test "a first night that's off the calendar is refused" {
  Env.arguments = ["yard.txt", "--from", each("2027-02-30", "9999-12-20")]
  expect main() == 2
}
