import ./app { App }
import ./helpers/samples { backyard_file, london_file, month_of, moved }
import ./helpers/screens { down, screen }
import ./helpers/time_reader { on_clock }
import ./strip_view { drawn, left_edge }
import ./viewport

test "the ruler repeats an hour on the night when the clocks go back" {
  state = App(month_of(backyard_file, "2027-11-06"))
  expect screen(state, "", (160, 24)).count("▏01:00") == 2
  expect screen(state, down, (160, 24)).count("▏01:00") == 1
}

test "the ruler shows where the clocks go forward" {
  ruler = screen(App(month_of(london_file, "2027-03-27")), "").lines()[1]
  expect ruler.ends_with("▏22:00    ▏00:00▏02:00     ▏04:00")
}

test "each label on the ruler is whole and is in the column of its time, even as the clocks change" {
  var state = App(month_of(backyard_file, each("2027-01-06", "2027-03-13", "2027-11-06")))
  for _ in app.Zoom.all {
    for width in 60..200 {
      frame = drawn(state, (width, 3))
      axis = viewport.axis(state, 0, width - left_edge(frame))
      ruler = frame.text().lines()[0].pad_end(width).char_list()[left_edge(frame)..]
      expect ruler.count(letter => letter == '▏') >= 2
      for column, letter in ruler {
        if letter != '▏' { continue }
        cell = axis.cell(column)
        minutes = cell.start.ceil_div(minute)
        times = List.filled_by(cell.end.ceil_div(minute) - minutes, at => {
          state.month.yard.format("%H:%M", (minutes + at) * minute).char_list()
        })

        expect times.any(time => time == ruler[column + 1..column + 6])
      }
    }

    state.zoom_in()
  }
}

// Returns the column and the time of day of each of the ruler's labels. One that's written before
// its line has that line at the right of a column.
fn read_ruler(frame: Frame) -> List<(Int, Int)> {
  letters = frame.text().lines()[0].char_list()
  var labels = List<(Int, Int)>()
  for at, letter in letters {
    (column, written) = match letter {
      '▏' => (at, letters[at + 1..at + 6])
      '▕' => (
        at + 1,
        letters[(letters[..at].find_last_where(other => other == ' ') else -1) + 1..at],
      )
      else => continue
    }

    parts = written
      .map(other => "{other}")
      .join("")
      .split(':')
      .map(part => part.to_int() else panic("it's cut"))
    labels.push(
      (column - left_edge(frame), 3600 * parts[0] + 60 * parts[1] + (parts.get(2) else 0))
    )
  }

  labels
}

test "counting from the ruler's last label gives each column's time, wherever the clocks change" {
  set_time_limit(120s)
  (zone_name, first) = each(
    ("Europe/London", "2027-03-27"),
    ("Europe/London", "2027-10-30"),
    ("Australia/Lord_Howe", "2027-10-02"),
  )

  // Moving the yard, the selection and the zoom moves the change along the ruler, and off each end.
  place = if zone_name == "Europe/London" { "51.5 {each(-100, -75, 0, 75)}" } else { "-31 159" }
  var state = App(month_of(moved(place, zone_name), first))
  while state.night_index == 0 {
    for _ in app.Zoom.all { state.zoom_out() }
    for _ in app.Zoom.all {
      for width in [45, 60, 80, 81, 121, 200] { check_ruler(state, width) }
      state.zoom_in()
    }

    state.move_pass(:later)
  }
}

fn check_ruler(state: App, width: Int) {
  frame = drawn(state, (width, 3))
  (home, labels) = (state.month.yard, read_ruler(frame))
  axis = viewport.axis(state, state.night_index, width - left_edge(frame))
  for column in 0..axis.columns {
    (from, time) = labels.last_where(label => label.0 <= column) else labels[0]
    read = time + (column - from) * axis.step

    // It has to be right to a column, for the second at one end or the other.
    expect [axis.cell(column).start, axis.cell(column).end - 1].any(second => {
      (read - on_clock(home, second) + axis.step).floor_mod(86_400) <= 2 * axis.step
    })
  }
}
