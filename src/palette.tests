import ./helpers/samples { midnight_file, yard_of }
import ./helpers/values { at, look_different }

test "the skyline shows against the night sky on a terminal with 16 colors" {
  night = sky_color(yard_of(midnight_file).sky, at("2027-03-21T00:00:00Z"))
  expect look_different(ground, night, :ansi16)
}
