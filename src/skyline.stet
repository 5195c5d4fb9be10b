// The rooftops and trees around the yard.
import ./compass

// The skyline is `height` degrees high in this direction. `label` names what's there, or is empty.
pub data Corner { azimuth: F64, height: F64, label: Text = "" }

// Straight lines join the corners, all the way around. With no corners, the horizon is open.
pub type Skyline { pub readonly corners: List<Corner> }

// Corners that share a direction keep their order, and make an upright wall.
pub fn Skyline.new(take corners: List<Corner>) -> Skyline {
  corners.sort_by(corner => corner.azimuth)
  Skyline { corners }
}

pub fn Skyline.height_at(self, direction: F64) -> F64 {
  if @corners.is_empty() { return 0.0 }
  azimuth = compass.normalize(direction)
  @height_on_line(@corner_after(azimuth), azimuth)
}

// Returns the greatest height in the `width` degrees that are clockwise of `direction`.
pub fn Skyline.highest_in(self, direction: F64, width: F64) -> F64 {
  if @corners.is_empty() { return 0.0 }
  start = compass.normalize(direction)
  var next = @corner_after(start), from = start, highest = 0.0
  while from < start + width {
    to = min(@unrolled(next).0, start + width)
    if from < to {
      highest = max(highest, max(@height_on_line(next, from), @height_on_line(next, to)))
    }

    (next, from) = (next + 1, to)
  }

  highest
}

fn Skyline.corner_after(self, azimuth: F64) -> Int {
  @corners.partition_point(corner => corner.azimuth <= azimuth)
}

// The line is the one that ends at the corner `next`, and mustn't be a wall.
fn Skyline.height_on_line(self, next: Int, azimuth: F64) -> F64 {
  (left, left_height) = @unrolled(next - 1)
  (right, right_height) = @unrolled(next)
  left_height + (right_height - left_height) * ((azimuth - left) / (right - left))
}

// Returns a corner's azimuth and height, counting on past either end of the list into another turn.
fn Skyline.unrolled(self, index: Int) -> (F64, F64) {
  corner = @corners[index.floor_mod(@corners.size)]
  (corner.azimuth + 360.0 * F64(index.floor_div(@corners.size)), corner.height)
}
