import ./helpers { backyard_file, month_of }

// The spec's rule, asked of every second, with no search for passes and no list of them.
fn is_any_visible(home: Yard, cell: Span) -> Bool {
  for satellite in 0..home.satellites.size {
    track = home.track(satellite)
    for second in cell.start..cell.end {
      if home.sky.is_open_at(track.point(second))
          and track.is_sunlit(second)
          and home.sky.is_dark(second) {
        return true
      }
    }
  }

  false
}

test "at every zoom, a column is drawn as visible exactly if one of its seconds is" {
  var state = App(month_of(backyard_file, "2027-01-24"))
  state.toggle_visible_only()  // This selects a visible pass, for the zoom to close in on.
  if each(true, false) { state.toggle_visible_only() }

  for _ in app.Zoom.all {
    var frame = Frame.new((80, 3))
    draw(edit frame, state)
    bars = frame.text().lines()[ruler_height].pad_end(80).char_list()
    axis = state.axis(state.night_index, 80 - date_width)
    expect bars.has('▇')
    for column, bar in bars[date_width..] {
      expect (bar == '▇') == is_any_visible(state.month.yard, axis.cell(column))
    }

    state.zoom_in()
  }
}
