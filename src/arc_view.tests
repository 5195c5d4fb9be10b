import extra/tui { Color }
import ./app { App }
import ./helpers/samples { backyard_file, month_of }
import ./helpers/screens { column_of, down, dusk, right, screen }
import ./helpers/values { at }

// Returns the color of each cell of the picture that has a part of the path.
fn drawn_path(frame: Frame) -> Map<Cell, Color> {
  var colors = Map<Cell, Color>()
  for row, runs in frame.runs() {
    letters = runs.flat_map(run => run.text.char_list().map(letter => (letter, run.style.color)))
    for column, (letter, color) in letters {
      if letter is '\u{2800}'..='\u{28ff}' { colors[(column - scale_width, row)] = color }
    }
  }

  colors
}

// Returns the best sight in each cell that the satellite crosses.
fn flown_path(pass: Arc, picture: Panorama) -> Map<Cell, Sight> {
  var sights = Map<Cell, Sight>()
  for second in pass.span.start..pass.span.end {
    sight = pass.track.sight(second) else panic("it's up")
    edit best = sights.get_or_insert(picture.locate(pass.track.point(second)), sight)
    if Int(sight) > Int(best) { best = sight }
  }

  sights
}

test "the arc is drawn where the satellite flies, and each cell has the color of its best second" {
  (columns, rows) = each((80, 12), (51, 30))
  var state = App(month_of(backyard_file, "2027-01-20")), sights = Set<Sight>()
  for _ in 0..100 {
    pass = state.arc() else panic("there are more passes than that")
    var frame = Frame.new((columns, rows))
    draw(edit frame, pass, state.month.yard, 0)
    picture = Panorama(
      columns - scale_width,
      rows - 1,
      middle_direction(pass),
      pass.track.sky.skyline,
      :black,
    )
    var drawn = drawn_path(frame)

    // The mark covers the rise.
    rise = picture.locate(pass.track.point(pass.span.start))
    expect frame.text().lines()[rise.1].char_list()[scale_width + rise.0] == '◆'
    for cell, sight in flown_path(pass, picture) {
      if cell != rise { expect drawn.swap_remove(cell) == palette.color(sight) }
      _ = sights.add(sight)
    }

    // Only near the zenith does the path have gaps to fill in.
    expect drawn.all((cell, _) => cell.1 < rows / 6)
    state.move_pass(:later)
  }

  expect sights.size == Sight.all.size
}

test "the arc is labeled and listed with the very seconds at which it appears and vanishes" {
  state = dusk()
  (home, track) = (state.month.yard, state.month.yard.track(0))
  var first = at("2027-03-21T18:00:00Z")
  while track.sight(first) != :visible { first += 1 }
  var gone = first
  while track.sight(gone) == :visible { gone += 1 }

  (appears, vanishes) = (home.format("%H:%M:%S", first), home.format("%H:%M:%S", gone))
  text = screen(state, each("\r", "++\r"), each((80, 24), (200, 60)))
  expect text.contains("appears {appears}") and text.contains("vanishes {vanishes}")
  expect text.contains(": {appears}–{vanishes}")
  expect text.contains("{vanishes}  E   20°  vanishes behind the skyline")
}

test "the mark steps from west to east along the arc, and starts again for the next pass" {
  state = dusk()
  columns = List.filled_by(5, steps => column_of('◆', screen(state, "\r" + down.repeat(steps))))
  scale =
    screen(state, "\r").lines().first_where(line => line.contains(" SW ")) else panic("no compass")
  (west, east) = (scale.cut_text(" W ").0.size + 1, scale.cut_text(" E ").0.size + 1)
  expect columns == [west, west, east, east, east]
  expect screen(state, "\r" + down + right) == screen(state, right + "\r")
}
