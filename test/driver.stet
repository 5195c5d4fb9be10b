// Runs the built program, PROGRAM, on a terminal of its own.
import exec
import io
import tasks
import extra/tui

// `screen` is a terminal emulator, on which the program's output is played.
pub type Driver { child: exec.Child, screen: tui.Pane }

// `downloads` has the contents of two files for --elements, and needs a first night.
pub fn Driver.new(yard: Str, first_night: Str? = none, downloads: (Str, Str)? = none) -> Driver {
  program = Env.get("PROGRAM") else panic("PROGRAM isn't set")
  options = exec.Start {
    input: :terminal,
    output: :terminal,
    rows: 24,
    columns: 80,
    input_permit: exec.any_input(),
  }

  io.save("yard.txt", yard)
  start = if first_night is some(date) and downloads is some((one, other)) {
    io.save("one.txt", one)
    io.save("other.txt", other)
    exec.start(
      "{program} yard.txt --from={exec.any_argument(date)} --elements one.txt --elements other.txt",
      options,
    )
  } else if first_night is some(date) {
    exec.start("{program} yard.txt --from={exec.any_argument(date)}", options)
  } else {
    exec.start("{program} yard.txt", options)
  }

  :started(child) = take start else panic("it didn't start")
  Driver { child, screen: tui.Pane.new(80, 24, 0) }
}

pub fn Driver.press(edit self, keys: Str) {
  terminal = Exec.stream(@child, :input) else panic("it has no terminal")
  terminal.add(keys.bytes)
}

pub fn Driver.text(self) -> Text { @screen.frame(0).text() }

// Plays the next piece of output. Returns false if there's none within `patience`.
pub fn Driver.read(edit self, patience: Duration = 10s) -> Bool {
  terminal = Exec.stream(@child, :input) else panic("it has no terminal")
  output = tasks.limit_waits(patience, () => terminal.next()) catch _ { none }
  _ = @screen.push(output else return false)
  true
}

// Panics if the program goes quiet for `patience` before it shows `text`.
pub fn Driver.wait_for(edit self, text: Str, patience: Duration = 10s) {
  while not @text().contains(text) {
    if not @read(patience) { panic("it didn't show {text}, but {@text()}") }
  }
}

// Ends the program with `keys`, and checks that it leaves nothing on the terminal.
pub fn Driver.quit(take self, keys: Str = "q", exit_code: Int = 0) {
  @press(keys)

  // Read to the end, since it can't end while the terminal's buffer is full.
  while @read() {}
  if not (exec.wait_for_end(@child) is :exited(code) and code == exit_code) {
    panic("it didn't exit with {exit_code}")
  }

  if not @text().is_blank() { panic("it left {@text()}") }
}
