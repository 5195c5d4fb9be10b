import ./app { App }
import ./clock { hour }
import ./helpers/samples { backyard_file, london_file, month_of }
import ./helpers/screens { down, listed_changes, midnight, repeated_hour, screen, up }
import ./helpers/time_reader { denver_time }
import ./helpers/watcher { watch }

test "a pass's times are the same at every zoom and size" {
  text = screen(
    midnight(),
    each("", "+", "++", "+++", "++++", down + up),
    each((80, 24), (61, 9), (200, 60)),
  )
  expect text.contains("Owl is up 23:53:51–00:06:10 UTC, and reaches 90°")
  expect text.contains("Not visible: blocked, shadowed")
}

test "each pass of a night is summed up and listed as watching every second finds it, at any zoom" {
  var state = App(month_of(backyard_file, "2027-01-06"))
  state.move_nights(each(0, 18, 30))
  (home, hours) = (state.month.yard, state.night().sun_down else panic("the Sun sets"))
  around = Span { start: hours.start - hour, end: hours.end + hour }
  watched = watch(home, around).filter(pass => pass.is_up_during(hours))
  expect watched.size > 5 and state.night().flyovers.size == watched.size
  while state.selected != state.night().flyovers[0] { state.move_pass(:earlier) }

  for pass in watched {
    track = home.track(pass.satellite)
    var seen = List<Text>(), total = 0
    for at in 1..pass.changes.size {
      (from, to) = (pass.changes[at - 1], pass.changes[at])
      if track.sight(from) == :visible {
        seen.push("{denver_time(from)}–{denver_time(to)}")
        total += to - from
      }
    }

    times = pass.changes.map(denver_time)
    overview =
      "{home.satellites[pass.satellite].name} is up {times[0]}–{times[times.size - 1]} MST,"
    seconds =
      List.filled_by(pass.changes[times.size - 1] - pass.changes[0], at => pass.changes[0] + at)
    top = seconds.map(second => track.point(second)).max_by(point => point.elevation)
      else panic("it's up")
    peak = " and reaches {top.elevation.to_fixed(0)}° in the {compass.name(top.azimuth)}\n"
    minutes = if total < 60 { "" } else { "{total / 60}m " }
    visible = "\nVisible for {minutes}{total % 60}s: {seen.join(", ")}\n"
    for keys in ["", "+", "++", "+++", "++-", "\r", "++++"] {
      text = screen(state, keys, (100, 40))
      expect text.contains(overview + peak)
        and text.contains(if total > 0 { visible } else { "Not visible" })
    }

    // The list is between the summary and the last line, which has the keys.
    lines = screen(state, "\r", (100, 40)).lines()
    listed = lines[lines.size - 1 - listed_changes..lines.size - 1].filter_map(
      line => line.words().first()
    )
    expect listed.join(" ") == times.first_items(listed_changes).join(" ")
    state.move_pass(:later)
  }
}

test "the list's columns line up though the zone's names differ in length" {
  text = screen(repeated_hour(london_file.replace("London", "Paris")), "\r")
  expect text.contains("\n  02:51:28 CEST  NW ") and text.contains("\n  02:05:37 CET   NE ")
}

test "visible times that outgrow their line keep their zones" {
  poles = ["0 20", "300 20", "310 90", "320 20", "340 20", "350 90"].join("\nskyline ")
  text = screen(repeated_hour(london_file.replace("N 20", poles)), each("", "\r"))
  expect text.contains(", 01:52:25 BST–01:55:06 BST,\n01:56:14 BST–01:05:37 GMT\n")
}
