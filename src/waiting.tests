// These tests wait on a fake terminal, in simulated time, for a search that only sleeps.
import screen_io { ScreenIo }
import sim
import sockets { FakeSignals }
import system { FakeEnv, FakeStdin, FakeStdout }
import terminal
import unix { FakeTerminal }

with Env = FakeEnv { vars: Map(), arguments: [] },
  Signals = FakeSignals.new(),
  Stdin = FakeStdin { input: [], stays_open: true },
  Stdout = FakeStdout.new(),
  Terminal = FakeTerminal.new()

fn on_screen() -> Text {
  var pane = tui.Pane.new(80, 24, 0)
  _ = pane.push(Stdout.out)
  pane.frame(0).text().trim()
}

// Takes `each_one` for each of three satellites. Returns what the screen showed as each was done.
fn slow_search(each_one: Duration) -> List<Text> {
  var shown = List<Text>()
  for _ in 0..3 {
    if tasks.sleep(each_one) is not :woke { fail Canceled {} }
    shown.push(on_screen())
    Progress.add_one()
  }

  shown
}

// Returns how the wait ended, and how long it took.
fn wait_for(search: fn() -> List<Text> fails Canceled) -> (Outcome<List<Text>>, Duration) {
  started = Clock.monotonic()
  var outcome: Outcome<List<Text>>? = none
  _ = terminal.full_screen(5s, screen => with ScreenIo = screen.io() {
    outcome = run(3, ui.Options { uses_alt: false }, search)
  })

  expect Terminal.mode is :normal and on_screen().is_empty()
  (outcome else panic("it ran"), Clock.monotonic() - started)
}

test "the line comes after half a second, and then keeps up with the search" {
  run_as_written()
  expect wait_for(() => slow_search(490ms))
    == (:ready(["", "1 of 3 satellites done", "2 of 3 satellites done"], []), 1470ms)
}

test "the line comes before any satellite is done" {
  run_as_written()
  expect wait_for(() => slow_search(510ms)).0 is :ready(shown, _)
    and shown[0] == "0 of 3 satellites done"
}

test "a quick search shows nothing, and leaves the keys unread" {
  run_as_written()
  Stdin.after(10ms, "q")
  expect wait_for(() => slow_search(160ms)) == (:ready(["", "", ""], []), 480ms)
}

test "Ctrl-C or q ends the wait as soon as the line is there" {
  run_as_written()
  sim.set_max_delay(0ms)
  (key, ending) = each(("\x03", ui.Ending.interrupted), ("q", ui.Ending.quit))
  pressed = each(100ms, 700ms, 2999ms)
  Stdin.after(pressed, key)
  expect wait_for(() => slow_search(1s)) == (:ended(ending), max(pressed, 500ms))
}

test "a signal ends the wait at once" {
  run_as_written()
  sim.set_max_delay(0ms)
  sent = each(100ms, 700ms)
  Signals.after(sent, :term)
  expect wait_for(() => slow_search(1s)) == (:ended(:interrupted), sent)
}

test "Ctrl-C isn't lost if the search ends just then" {
  run_as_written()
  Stdin.after(1s, "\x03")
  outcome = wait_for(() => {
    _ = tasks.sleep(2s)
    []
  })

  expect outcome.0 == :ended(:interrupted)
}

test "other keys are kept for the strip, in order" {
  run_as_written()
  Stdin.after(100ms, "v")
  Stdin.after(1s, "\x1b[B+")
  expect wait_for(() => slow_search(1s)).0 is :ready(_, typed)
    and typed == [:key(:char('v'), :plain), :key(:down, :plain), :key(:char('+'), :plain)]
}
