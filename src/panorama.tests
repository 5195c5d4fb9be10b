import random
import ./skyline { Corner }

// A 45° wall from south to west, in a picture where a cell is 30° by 30°.
fn walled(facing: F64) -> Panorama {
  corners = [(180.0, 0.0), (180.0, 45.0), (270.0, 45.0), (270.0, 0.0)]
  wall = Skyline(corners.map(((azimuth, height)) => Corner { azimuth, height }))
  Panorama(12, 3, facing, wall, :black)
}

fn Panorama.lines(self) -> List<Text> { @frame.text().lines().map(line => "{line.trim_end()}") }

test "west is on the right when facing south, and on the left when facing north" {
  expect walled(180.0).lines() == ["", "      ▄▄▄", "      ███"]
  expect walled(0.0).lines() == ["", "▄▄▄", "███"]
  expect walled(180.0).locate(SkyPoint { azimuth: 260.0, elevation: 40.0 }) == (8, 1)
  expect walled(0.0).locate(SkyPoint { azimuth: 260.0, elevation: 90.0 }) == (2, 0)
}

test "a label never covers another, or runs off the edge" {
  var picture = walled(180.0)
  for text in ["first one", "second one", "much too long to fit", "third one", "fourth one"] {
    picture.label(SkyPoint { azimuth: 5.0, elevation: 45.0 }, text, :white)
  }

  expect picture.lines() == ["second one", "first one", "third one"]
}

test "a chimney that's narrower than a column is drawn" {
  corners = [(100.0, 0.0), (100.0, 60.0), (103.0, 60.0), (103.0, 0.0)]
  chimney = Skyline(corners.map(((azimuth, height)) => Corner { azimuth, height }))
  expect Panorama(12, 3, 180.0, chimney, :black).lines() == ["", "   █", "   █"]
}

test "each column is as high as the highest thing in it" {
  var rng = random.new(1)
  for _ in 0..200 {
    outline = Skyline(List.filled_by(rng.below(30), _ => {
      Corner { azimuth: F64(2 * rng.below(181)), height: F64(rng.below(91)) }
    }))

    // An eighth of a row is 1.25°, and every corner is a whole number of degrees from an edge.
    (width, facing) = ([3, 5, 24, 180][rng.below(4)], rng.below(360))
    picture = Panorama(360 / width, 9, F64(facing), outline, :black)
    letters = picture.lines().map(line => line.pad_end(360).char_list())
    for column in 0..360 / width {
      var highest = 0.0
      for degree in column * width..(column + 1) * width {
        for part in [0.00001, 0.99999] {
          highest = max(highest, outline.height_at(F64(facing - 180 + degree) + part))
        }
      }

      drawn = letters.sum(line => eighths.find("{line[column]}") else panic("it's all skyline"))
      expect (1.25 * F64(drawn) - highest).abs() < 0.63
    }
  }
}
