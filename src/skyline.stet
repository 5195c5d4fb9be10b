// The rooftops and trees around the yard.
import ./compass

// The skyline is `height` degrees high in this direction. `label` names what's there, or is empty.
pub data Corner { azimuth: F64, height: F64, label: Text = "" }

// Straight lines join the corners, all the way around. With no corners, the horizon is open.
pub type Skyline { pub readonly corners: List<Corner> }

// Corners that share a direction keep their order, and make an upright wall.
pub fn Skyline.new(corners: [Corner]) -> Skyline {
  Skyline { corners: corners.sorted_by(corner => corner.azimuth) }
}

// Why the order of a list doesn't say which way its walls face, with the corner that's at fault.
pub type Disorder = past_full_turn(Size) | parted_wall(Size)

// A wall's first corner is the one that's reached first going clockwise. That can only be trusted
// if the list goes once around that way, and has the wall's corners together.
pub fn find_disorder(corners: [Corner]) -> Disorder? {
  claim if result is none and has_wall(corners) {
    never_turns_back(corners.map(corner => compass.normalize(corner.azimuth)))
  }

  walls = find_walls(corners)
  if walls.is_empty() { return none }
  directions = corners.map(corner => compass.normalize(corner.azimuth))
  if find_past_full_turn(directions) is some(at) { return :past_full_turn(at) }
  (_, parted) = try walls.first_where(((first, second)) => second != first + 1)
  :parted_wall(parted)
}

// Returns the positions of each wall's two corners.
fn find_walls(corners: [Corner]) -> List<(Size, Size)> {
  claim if has_wall(corners) { not result.is_empty() }

  var walls = List<(Size, Size)>()
  var firsts = Map<u64, Size>()  // By the bits of their azimuth, with -0 as 0.
  for at, corner in corners {
    invariant if walls.is_empty() {
      every earlier in corners[..at] {
        firsts.get(earlier.azimuth.abs().bits()) is some(first)
          and first < at
          and corners[first].height == earlier.height
      }
    }

    first = firsts.get_or_insert(corner.azimuth.abs().bits(), at)
    if corners[first].height != corner.height { walls.push((first, at)) }
  }

  walls
}

// Turning clockwise, the direction only falls across north, and may then rise to where it began.
fn find_past_full_turn(directions: [F64]) -> Size? {
  proved require every direction in directions { 0.0 <= direction < 360.0 }

  claim if result is none { never_turns_back(directions) }

  var has_crossed_north = false
  spec var north = 0  // The first position after it's crossed.
  for at in 1..directions.size {
    invariant 0 <= north < at and has_crossed_north == (north > 0)
    invariant every j in 0..at {
      every i in 0..j {
        if i < north <= j { directions[j] <= directions[i] } else { directions[i] <= directions[j] }
      }
    }

    if directions[at] < directions[at - 1] {
      if has_crossed_north { return at }
      has_crossed_north = true
      spec north = at
    }

    if has_crossed_north and directions[at] > directions[0] { return at }
  }

  none
}

// A wall that's written as 0 and 360 doesn't count, since those say which side is which.
spec fn has_wall(corners: [Corner]) -> Bool {
  any i in 0..corners.size {
    any j in i + 1..corners.size {
      corners[i].azimuth == corners[j].azimuth and corners[i].height != corners[j].height
    }
  }
}

// No three of the directions, wherever they are in the list, are in counterclockwise order.
spec fn never_turns_back(directions: [F64]) -> Bool {
  every k in 0..directions.size {
    every j in 0..k {
      every i in 0..j {
        not are_counterclockwise(directions[i], directions[j], directions[k])
      }
    }
  }
}

spec fn are_counterclockwise(a: F64, b: F64, c: F64) -> Bool { c < b < a or a < c < b or b < a < c }

pub fn Skyline.height_at(self, direction: F64) -> F64 {
  if @corners.is_empty() { return 0.0 }
  azimuth = compass.normalize(direction)
  @height_on_line(@corner_after(azimuth), azimuth)
}

// Returns the greatest height in the `width` degrees that are clockwise of `direction`.
pub fn Skyline.highest_in(self, direction: F64, width: F64) -> F64 {
  if @corners.is_empty() { return 0.0 }
  start = compass.normalize(direction)
  var next = @corner_after(start), from = start, highest = 0.0
  while from < start + width {
    to = min(@unrolled(next).0, start + width)
    if from < to {
      highest = max(highest, max(@height_on_line(next, from), @height_on_line(next, to)))
    }

    (next, from) = (next + 1, to)
  }

  highest
}

fn Skyline.corner_after(self, azimuth: F64) -> Int {
  @corners.partition_point(corner => corner.azimuth <= azimuth)
}

// The line is the one that ends at the corner `next`, and mustn't be a wall.
fn Skyline.height_on_line(self, next: Int, azimuth: F64) -> F64 {
  (left, left_height) = @unrolled(next - 1)
  (right, right_height) = @unrolled(next)
  left_height + (right_height - left_height) * ((azimuth - left) / (right - left))
}

// Returns a corner's azimuth and height, counting on past either end of the list into another turn.
fn Skyline.unrolled(self, index: Int) -> (F64, F64) {
  corner = @corners[index.floor_mod(@corners.size)]
  (corner.azimuth + 360.0 * F64(index.floor_div(@corners.size)), corner.height)
}
