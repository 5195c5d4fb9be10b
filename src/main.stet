// passes FILE [--from DATE] [--elements FILE]... [--list N]
//
// Works out a month of satellite passes over the yard in FILE, and shows them until the user quits,
// or prints a list of them.
import cli
import io
import screen_io { ScreenIo }
import system
import terminal
import extra/term_ui as ui
import ./app { App }
import ./calendar { FirstNight }
import ./catalog { Catalog }
import ./download { ElementSet }
import ./first_night
import ./listing { NightCount }
import ./mistake { Mistake }
import ./month { Month }
import ./search { Canceled }
import ./view
import ./waiting
import ./yard { Yard }
import ./yard_file

// Shows a month of satellite passes over the yard that FILE describes.
data Options {
  file: cli.File,
  from: FirstNight?,         // the first night, such as 2027-01-06 (default: tonight)
  elements: List<cli.File>,  // a download of two-line element sets
  list: NightCount?,         // just print a plain list of the first N nights
}

Options is cli.Cli {
  file as "FILE", from as "--from DATE", elements as "--elements FILE", list as "--list N"
}

// How long the program has to finish after a signal such as SIGTERM.
const time_to_stop = 5s

// Works out the month, and runs the view until it ends.
fn browse(home: Yard, first: FirstNight) -> ui.Ending {
  options = ui.Options { uses_alt: false }  // Else Esc and a quick second key would be read as one.
  (forecast, typed) = match waiting.run(home.satellites.size, options, () => Month(home, first)) {
    :ready(value, keys) => (value, keys)
    :ended(ending) => return ending
  }

  var app = App(forecast)
  if not typed.is_empty() { view.replay(edit app, typed, ScreenIo.size()) }
  ui.run(edit app, options, (edit draft, edit provider) => with ui.View = edit provider {
    view.show(edit draft)
  })
}

// Takes over the terminal, and puts it back once the user has finished.
fn run_on_screen(home: Yard, first: FirstNight) -> ui.Ending {
  (ending, received) = terminal.full_screen(time_to_stop, screen => with ScreenIo = screen.io() {
    browse(home, first)
  })

  // If a signal stopped the program, it exits by that signal once main has returned.
  if received is some(signal) { Signals.exit_with_signal(signal) }
  ending
}

fn print_list(home: Yard, first: FirstNight, count: NightCount) {
  forecast = Month(home, first) catch Canceled {} { panic("only the screen cancels a search") }
  for line in listing.lines(forecast, count) { Console.print(line) }
}

// Returns the yard, and the first night of its month.
fn load(options: Options) -> (Yard, FirstNight) {
  text = io.read_text(options.file.path())
  var sets = List<ElementSet>()
  for file in options.elements {
    sets.append(download.parse(file.text(), io.read(file.path())))
  }

  home = yard_file.parse(options.file.text(), text, Catalog(sets))
  first = options.from else calendar.tonight(home, Clock.now().seconds())
  first_night.check(home, first)
  (home, first)
}

fn main() -> u8 {
  options = cli.read<Options>("passes") catch e { return cli.report(e) }
  (home, first) = load(options) catch e {
    return match e {
      io.Error(reason) => io.report(1, "passes: {reason}")
      Mistake(found) => io.report(1, "passes: {system.unquoted_line(found.description())}")
    }
  }

  if options.list is some(count) {
    print_list(home, first, count)
    return 0
  }

  ending = run_on_screen(home, first) catch e {
    return io.report(1, "passes: can't use the terminal: {e}")
  }

  match ending {
    :quit => 0
    :interrupted => 130  // as a shell reports Ctrl-C
  }
}
