type Azimuth = Int where 0 <= it <= 360
type Height = Int where 0 <= it <= 90

fn outline(corners: [(Int, Int)]) -> Skyline {
  Skyline(corners.map(((azimuth, height)) => Corner { azimuth: F64(azimuth), height: F64(height) }))
}

test "no corners make an open horizon, and one makes a level fence" {
  azimuth = each(0.0, 90.0, 359.9, 360.0)
  expect outline([]).height_at(azimuth) == 0.0
  expect outline([(90, 12)]).height_at(azimuth) == 12.0
}

test "corners are joined by straight lines, in whatever order they're given" {
  expect outline([(180, 30), (270, 0), (90, 10)]).height_at(135.0) == 20.0
}

test "the line carries on through north" {
  roof = outline([(10, 40), (350, 20)])
  expect [355.0, 0.0, 360.0, 5.0, -5.0].map(azimuth => roof.height_at(azimuth))
    == [25.0, 30.0, 30.0, 35.0, 25.0]
}

test "two corners in one direction make a wall" {
  garage = outline([(90, 0), (90, 30), (120, 30), (120, 0)])
  expect [89.9, 90.0, 119.9, 120.0].map(azimuth => garage.height_at(azimuth))
    == [0.0, 30.0, 30.0, 0.0]
}

test "it stays between its lowest and highest corners" (
  corners: List<(Azimuth, Height)>,
  azimuth: Azimuth,
) {
  heights = corners.map(corner => Int(corner.1))
  height = outline(corners.map(corner => (Int(corner.0), Int(corner.1)))).height_at(F64(azimuth))
  expect F64(heights.min() else 0) <= height <= F64(heights.max() else 0)
}
