// Shows how far the search has got, if it takes long enough to look like a hang.
import tasks
import extra/term_ui as ui
import extra/tui { Event }
import ./progress { Progress }
import ./search { Canceled }

const patience = 500ms
const refresh_period = 100ms

// `typed` has the keys that were meant for the next screen.
pub type Outcome<T> = ready(value: T, typed: List<Event>) | ended(ui.Ending)

// What the user has done during the wait.
type Input { typed: List<Event> = [], ending: ui.Ending? = none }

// Runs `search`, which counts its `total` satellites in Progress, unless the user ends the program.
pub fn run<T: Owned>(
  total: Size,
  options: ui.Options,
  search: fn() -> T fails Canceled,
) -> Outcome<T> {
  (found, input) = tasks.race(
    () => {
      value = search() catch Canceled {} { return none }
      if tasks.is_canceled() { none } else { some(value) }
    },
    () => watch(total, options),
  )

  if input.ending is some(ending) { return :ended(ending) }
  if take found is some(value) { :ready(value, input.typed) } else { :ended(:interrupted) }
}

fn watch(total: Size, options: ui.Options) -> Input {
  var input = Input {}
  if tasks.sleep(patience) is :woke {
    _ = ui.run(edit input, options, (edit draft, edit provider) => with ui.View = edit provider {
      show(edit draft, total)
    })
  }

  input
}

fn show(edit input: Input, total: Size) {
  _ = ui.every("refresh", refresh_period)
  ui.label("{Progress.done()} of {total} satellites done")

  // Ctrl-C is noted here, since `ui.run` ends in the same way for that and for a finished search.
  ui.intercept_keys(event => {
    match event {
      :key(:char('c'), :ctrl) => input.ending = :interrupted
      :key(:char('q'), :plain) => input.ending = :quit
      :key(_, :plain) => input.typed.push(event)
      else => return false
    }

    true
  })

  if input.ending is not none { ui.quit() }
}
