// Runs the real main on a fake machine, for any tests that say `with main`. Time is simulated, so
// waiting takes no time.
import sockets { FakeSignals }
import system { FakeDisk, FakeEnv, FakeLog, FakeStdin, FakeStdout }
import unix { FakeTerminal }
import ./helpers/samples { midnight_file, sets_file }

fn disk_with_yard() -> FakeDisk {
  var disk = FakeDisk.new()
  disk.files["yard.txt"] = copy midnight_file.bytes
  disk
}

with Env = FakeEnv { vars: Map(), arguments: ["yard.txt", "--from", "2027-03-20"] },
  Fs, Disk = disk_with_yard(),
  Log = FakeLog.new(),
  Signals = FakeSignals.new(),
  Stdin = FakeStdin { input: [], stays_open: true },
  Stdout, Console = FakeStdout.new(),
  Terminal = FakeTerminal.new()

// Runs the program with these as yard.txt and sets.txt, and quits if it opens the screen.
pub fn run(yard_text: Str, options: Str, sets: Str = sets_file) -> u8 {
  run_as_written()
  Fs.files["yard.txt"] = copy yard_text.bytes
  Fs.files["sets.txt"] = copy sets.bytes
  Env.arguments = "yard.txt {options}".words().map(word => "{word}")
  Stdin.after(2s, "q")
  code = main()
  expect Stdout.out.is_empty() == (code != 0)
  code
}

// Returns the mistake that stops the program, which has to be the same with --list or without.
pub fn refusal(yard_text: Str, first: Str = "2027-01-15") -> Text {
  Terminal.attached = false
  expect run(yard_text, "--from {first} --list 1") == 1
  expect run(yard_text, "--from {first}") == 1
  expect Log.lines.size == 2 and Log.lines[0] == Log.lines[1]
  Log.lines[0]
}

// Returns what's listed for the night of 15 January.
pub fn one_night(yard_text: Str) -> Text {
  Terminal.attached = false
  expect run(yard_text, "--from 2027-01-15 --list 1") == 0 and Log.lines.is_empty()
  replace(edit Stdout.out, []).into_text() else panic("the list is text")
}

// Reads and checks the yard as the program does, but doesn't search its month.
pub fn load_only(yard_text: Str, first: Str) {
  Fs.files["yard.txt"] = copy yard_text.bytes
  Env.arguments = ["yard.txt", "--from", "{first}"]
  _ = load(cli.read<Options>("passes"))
}
