import colors { ColorSupport }
import extra/tui { Run }
import ./helpers { at, midnight_file }
import ./yard

// Returns what's sent to a terminal that has just these colors.
fn sent(shade: Color, support: ColorSupport) -> Text {
  tui.format_runs([Run { text: "x", style: Style { color: shade } }], support)
}

test "the skyline shows against the night sky on a terminal with 16 colors" {
  night = sky_color(yard.parse(midnight_file).sky, at("2027-03-21T00:00:00Z"))
  expect sent(ground, :ansi16) != sent(night, :ansi16)
}
