import extra/tui { Color }
import ./app { App }
import ./helpers/samples { backyard_file, month_of }

// Returns the color of each cell of the picture that has a part of the path.
fn drawn_path(frame: Frame) -> Map<Cell, Color> {
  var colors = Map<Cell, Color>()
  for row, runs in frame.runs() {
    letters = runs.flat_map(run => run.text.char_list().map(letter => (letter, run.style.color)))
    for column, (letter, color) in letters {
      if letter is '\u{2800}'..='\u{28ff}' { colors[(column - scale_width, row)] = color }
    }
  }

  colors
}

// Returns the best sight in each cell that the satellite crosses.
fn flown_path(pass: Arc, picture: Panorama) -> Map<Cell, Sight> {
  var sights = Map<Cell, Sight>()
  for second in pass.span.start..pass.span.end {
    sight = pass.track.sight(second) else panic("it's up")
    edit best = sights.get_or_insert(picture.locate(pass.track.point(second)), sight)
    if Int(sight) > Int(best) { best = sight }
  }

  sights
}

test "the arc is drawn where the satellite flies, and each cell has the color of its best second" {
  (columns, rows) = each((80, 12), (51, 30))
  var state = App(month_of(backyard_file, "2027-01-20")), sights = Set<Sight>()
  for _ in 0..100 {
    pass = state.arc() else panic("there are more passes than that")
    var frame = Frame.new((columns, rows))
    draw(edit frame, pass, state.month.yard, 0)
    picture = Panorama(
      columns - scale_width,
      rows - 1,
      middle_direction(pass),
      pass.track.sky.skyline,
      :black,
    )
    var drawn = drawn_path(frame)

    // The mark covers the rise.
    rise = picture.locate(pass.track.point(pass.span.start))
    expect frame.text().lines()[rise.1].char_list()[scale_width + rise.0] == '◆'
    for cell, sight in flown_path(pass, picture) {
      if cell != rise { expect drawn.swap_remove(cell) == palette.color(sight) }
      _ = sights.add(sight)
    }

    // Only near the zenith does the path have gaps to fill in.
    expect drawn.all((cell, _) => cell.1 < rows / 6)
    state.move_pass(:later)
  }

  expect sights.size == Sight.all.size
}
