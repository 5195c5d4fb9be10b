// Runs the built program, PROGRAM, on a terminal of its own.
import exec
import io
import tasks
import extra/tui

// `screen` is a terminal emulator, on which the program's output is played.
pub type Driver { child: exec.Child, screen: tui.Pane }

pub fn Driver.new(yard: Str, first_night: Str? = none) -> Driver {
  program = Env.get("PROGRAM") else panic("PROGRAM isn't set")
  options = exec.Start {
    input: :terminal,
    output: :terminal,
    rows: 24,
    columns: 80,
    input_permit: exec.any_input(),
  }

  io.save("yard.txt", yard)
  start = if first_night is some(date) {
    exec.start("{program} yard.txt --from={exec.any_argument(date)}", options)
  } else {
    exec.start("{program} yard.txt", options)
  }

  :started(child) = take start else panic("it didn't start")
  Driver { child, screen: tui.Pane.new(80, 24, 0) }
}

pub fn Driver.press(edit self, keys: Str) {
  terminal = Exec.stream(@child, :input) else panic("it has no terminal")
  terminal.add(keys.bytes)
}

// Panics if the program goes quiet for `patience` before it shows `text`.
pub fn Driver.wait_for(edit self, text: Str, patience: Duration = 10s) {
  terminal = Exec.stream(@child, :input) else panic("it has no terminal")
  while not @screen.frame(0).text().contains(text) {
    output = tasks.limit_waits(patience, () => terminal.next()) catch _ { none }
    _ = @screen.push(output else panic("it didn't show {text}, but {@screen.frame(0).text()}"))
  }
}

pub fn Driver.quit(take self) {
  @press("q")

  // Read to the end, since it can't end while the terminal's buffer is full.
  terminal = Exec.stream(@child, :input) else panic("it has no terminal")
  while tasks.limit_waits(10s, () => terminal.next()) is not none {}
  if not exec.wait_for_end(@child) is :exited(0) { panic("it didn't end cleanly") }
}
