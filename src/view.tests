import colors { ColorSupport }
import random
import ./helpers/samples { backyard_file, far_file, midnight_file, month_of, moved, parked_file }
import ./helpers/screens {
  backyard, down, dusk, end_key, frame_after, home_key, midnight, page_down, page_up, right, screen,
  up,
}
import ./helpers/values { look_different }

test "the strip scrolls through 31 nights, and stops at the ends" {
  state = backyard()
  expect screen(state, up).contains("▸ Wed  6 Jan") and not screen(state, "").contains("Feb")
  expect screen(state, page_down + down).contains("▸ Thu 14 Jan")
  expect screen(state, end_key + down).contains("▸ Fri  5 Feb")
  expect screen(state, end_key + page_up + up).contains("▸ Thu 28 Jan")
  expect screen(state, end_key + home_key).contains("▸ Wed  6 Jan")
}

test "zooming out undoes zooming in, and stops at the whole night" {
  state = backyard()
  expect screen(state, "+") != screen(state, "")
  expect screen(state, "++---") == screen(state, "")
}

test "v hides all but the visible parts, and brings them back" {
  state = backyard()
  (everything, filtered) = (screen(state, ""), screen(state, "v"))
  expect everything.count("▇") > 10 and filtered.count("▇") == everything.count("▇")
  for bar in ["▁", "▃", "▅"] {
    expect filtered.count(bar) == 1  // It's still in the legend.
    expect screen(state, "vv").count(bar) == everything.count(bar)
  }
}

test "Enter or a last zoom opens the arc, and going back leaves the strip as it was" {
  state = midnight()
  opened = screen(state, "\r")
  expect opened.contains("Night of Sat 20 Mar") and opened.contains("fence")
  expect screen(state, "++++") == opened
  expect screen(state, "+\r" + each("\r", "-", "\x1b")) == screen(state, "+")
}

test "s uncovers the passes under a satellite that's visible all night" {
  parked = parked_file.lines()[3].replace("Owl", "Parked")
  both = App(month_of("{midnight_file}\n{parked}", "2027-03-21"))
  expect screen(both, "s").starts_with("Owl over the yard")
  expect screen(both, "s") == screen(dusk(), "s")
  expect screen(both, "ss").contains("Parked is up for more than a day")
  expect screen(both, "sss").starts_with("Passes over the yard")
}

test "nothing is drawn in the color of its background, however few colors the terminal has" {
  set_time_limit(120s)
  support: ColorSupport = each(:true_color, :ansi256, :ansi16)
  var state = App(month_of(each(backyard_file, far_file), "2027-01-09"))
  for _ in 0..12 {
    for keys in ["", "v", "v+", "\r"] {
      for run in frame_after(state, keys, (80, 24)).runs().flat_map(row => row) {
        if run.text.is_blank() or run.style.background == :usual { continue }
        expect look_different(run.style.color, run.style.background, support)
      }
    }

    state.move_pass(:later)
  }
}

test "random keys at any size keep a pass of the selected night selected, even in odd yards" {
  (file, first) = each(
    (backyard_file, "0001-01-01"),
    (moved("69.6 19", "Europe/Oslo"), "2027-07-05"),
    (moved("-90 0", "UTC"), "2027-03-10"),
    (midnight_file.replace("location 0", "location 80"), "2027-12-01"),
    (
      midnight_file.replace("altitude=500", "altitude=100").replace("20 fence", "90 塀"),
      "9998-12-31",
    ),
  )
  var state = App(month_of(file, first)), session = ui.Session.new((80, 24)), rng = random.new(1)
  for _ in 0..300 {
    _ = session.render((edit provider) => with ui.View = edit provider { show(edit state) })
    expect state.selected is none or state.night().flyovers.any(index => index == state.selected)
    expect state.selected is not none or not state.is_arc_open

    session.resize(([0, 1, 5, 14, 40, 80][rng.below(6)], rng.below(20)))
    if rng.choice(session.active_events().filter(event => event is not :key(:char('q'), _)))
        is some(event) {
      session.send_event(event)
    }
  }

  expect not session.has_quit()
}

test "= zooms in as + does" {
  (state, count) = (App(month_of(backyard_file, "2027-01-15")), each(1..=4))
  expect screen(state, "=".repeat(count)) == screen(state, "+".repeat(count))
}

test "the strip's keys do nothing on an arc" {
  state = App(month_of(backyard_file, "2027-01-15"))
  keys = "\r" + each("v", "s", "+", "=", "vs+=")
  expect screen(state, keys) == screen(state, "\r")
  expect screen(state, keys + "-") == screen(state, "")
}

test "a night with no visible pass says so, and has no arc to open" {
  state = App(month_of(backyard_file, "2027-01-12"))
  expect screen(state, "sssv").contains("\nNo pass is visible this night\n")
  expect screen(state, "sssv\r") == screen(state, "sssv")
}

test "a yard that no satellite crosses has no pass to step to or to open" {
  file = """
    location 60 10
    zone Europe/Oslo
    satellite Low altitude=500 inclination=0 node=0 phase=0 epoch=2027-01-01T00:00:00Z
    """
  state = App(month_of(file, "2027-01-15"))
  expect screen(state, each("", right, right + "\r")).contains("\nNo pass this night\n")
}
