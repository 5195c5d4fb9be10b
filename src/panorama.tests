import ./skyline { Corner }

// A 45° wall from south to west, in a picture where a cell is 30° by 30°.
fn walled(facing: F64) -> Panorama {
  corners = [(180.0, 0.0), (180.0, 45.0), (270.0, 45.0), (270.0, 0.0)]
  wall = Skyline(corners.map(((azimuth, height)) => Corner { azimuth, height }))
  Panorama(12, 3, facing, wall, :black)
}

fn Panorama.lines(self) -> List<Text> { @frame.text().lines().map(line => "{line.trim_end()}") }

test "west is on the right when facing south, and on the left when facing north" {
  expect walled(180.0).lines() == ["", "      ▄▄▄", "      ███"]
  expect walled(0.0).lines() == ["", "▄▄▄", "███"]
  expect walled(180.0).locate(SkyPoint { azimuth: 260.0, elevation: 40.0 }) == (8, 1)
  expect walled(0.0).locate(SkyPoint { azimuth: 260.0, elevation: 90.0 }) == (2, 0)
}

test "a label never covers another, or runs off the edge" {
  var picture = walled(180.0)
  for text in ["first one", "second one", "much too long to fit", "third one", "fourth one"] {
    picture.label(SkyPoint { azimuth: 5.0, elevation: 45.0 }, text, :white)
  }

  expect picture.lines() == ["second one", "first one", "third one"]
}

test "a chimney that's narrower than a column is drawn" {
  corners = [(100.0, 0.0), (100.0, 60.0), (103.0, 60.0), (103.0, 0.0)]
  chimney = Skyline(corners.map(((azimuth, height)) => Corner { azimuth, height }))
  expect Panorama(12, 3, 180.0, chimney, :black).lines() == ["", "   █", "   █"]
}
