import random
import ./helpers/samples { backyard_file, january_15, with_lines, yard_of }
import ./main { one_night, refusal }
import ./mistake { Mistake }
import ./yard_file { complaint, place, station }

test "a third height in one direction is refused, however the direction is written" {
  expect complaint("skyline 90 10\nskyline 90 50\nskyline 90 20")
    == "3: direction 90 already has two heights"
  expect complaint("skyline E 10\nskyline 90.0 50\nskyline S 5\nskyline e 20")
    == "4: direction 90 already has two heights"
  expect complaint("skyline N 10\nskyline 360 50\nskyline {each("0", "-0", "360")} 20")
    == "3: direction 0 already has two heights"
}

type Quarter = Int where 0 <= it <= 4
type Quarters = List<Quarter> where it.size <= 8

test "a skyline is refused exactly if one of its lines would be ignored" (quarters: Quarters) {
  corners = List.filled_by(quarters.size, at => {
    Corner { azimuth: 90.0 * F64(quarters[at]), height: 10.0 }
  })

  // Each line is raised in turn, to see whether that shows between any two of the directions.
  has_effect = List.filled_by(corners.size, at => {
    var raised = copy corners
    raised[at].height = 50.0
    [45.0, 135.0, 225.0, 315.0].any(azimuth => Skyline(raised).height_at(azimuth) > 10.0)
  })

  lines = corners.map(corner => "\nskyline {corner.azimuth} {corner.height}")
  expect (complaint(place + station + lines.join("")) == "accepted") == not has_effect.has(false)
}

// Each of these is a garage from south to west, whose walls would be built back to front.
test "a wall is refused if the order of the lines doesn't say which side is which" {
  (corners, problem) = each(
    // Counterclockwise.
    ("W 5,W 30,S 30,S 5,N 5", "8: this line goes past a full turn"),
    // Clockwise, from the top of one wall around to its foot.
    ("S 30,W 30,W 5,N 5,S 5", "8: the wall at 180 could face either way"),
  )
  lines = corners.split(',').map(corner => "\nskyline {corner}")
  expect complaint(place + station + lines.join("")).starts_with(problem)
}

test "whole things can't be listed in any order, if they have walls" {
  lines = "S 5,S 30,W 30,W 5,E 5,E 20,SE 20,SE 5,N 9".split(',').map(corner => "\nskyline {corner}")
  expect complaint(place + station + lines.join("")).starts_with("12: this line goes past a full")
}

test "360 ends a list that 0 begins, and their wall or a lone house needs no other order" {
  corners = each("0 30,E 30,E 5,W 5,360 5", "W 9,0 30,S 5,E 9,360 5", "200 0,200 60,160 60,160 0")
  lines = corners.split(',').map(corner => "\nskyline {corner}")
  expect complaint(place + station + lines.join("")) == "accepted"
}

test "a skyline with walls is refused at the first line that takes it past a full turn" with main {
  reversed = with_lines(backyard_file, 7, 25, backyard_file.lines()[6..25].reversed())
  (file, line) =
    each((reversed + "\nskyline 180 7", 11), (reversed, 11), (backyard_file + "skyline 180 7", 31))
  expect refusal(file)
    == "passes: line {line}: this line goes past a full turn, so list the skyline clockwise, once around, with a wall's two lines together"
}

test "a clockwise skyline may gain a corner in its place, or start anywhere" with main {
  lines = backyard_file.lines()
  file = each(
    with_lines(backyard_file, 18, 18, ["skyline 152 7", "skyline 180 7"]),
    with_lines(backyard_file, 7, 25, lines[18..25] + lines[6..18]),
  )
  expect one_night(file) == january_15
}

test "a skyline with no wall may come in any order" with main {
  lines = ["skyline W 20", "skyline S 7", "skyline E 30", "skyline N 10"]
  var shuffled = copy lines
  for at in 1..4 { shuffled.swap(at, each(0..=at)) }
  expect one_night(with_lines(backyard_file, 7, 25, shuffled))
    == one_night(with_lines(backyard_file, 7, 25, lines))
}

// Returns a skyline in clockwise order. With under three directions, it could be read either way.
fn random_outline(edit rng: random.Rng) -> List<Corner> {
  var corners = List<Corner>()
  for degrees in 0..360 by [45, 90, 120][rng.below(3)] {
    for _ in 0..=rng.below(2) {
      corners.push(Corner { azimuth: F64(degrees), height: F64(10 * rng.below(4)) })
    }
  }

  corners
}

test "a skyline is read as it stands or is refused, from any start and going either way" {
  var rng = random.new(1)
  for _ in 0..500 {
    outline = random_outline(edit rng)
    (start, is_clockwise) = (rng.below(outline.size), rng.below(2) == 0)
    var written = outline[start..] + outline[..start]
    if not is_clockwise { written.reverse() }
    lines = written.map(corner => "\nskyline {corner.azimuth} {corner.height}")

    // Only a wall needs the lines to be in an order.
    walls = outline
      .chunks_by(corner => corner.azimuth)
      .filter(pair => pair.size == 2 and pair[0].height != pair[1].height)
    is_clear = if is_clockwise {
      not walls.any(wall => wall[1] == written[0])
    } else {
      walls.is_empty()
    }

    read = yard_of(place + station + lines.join("")) catch _ {
      expect not is_clear
      continue
    }

    for degrees in 1..360 by 5 {
      expect read.sky.skyline.height_at(F64(degrees)) == Skyline(outline).height_at(F64(degrees))
    }
  }
}

// A slow model, in which someone turns clockwise to face each line's direction and height in turn.
// Returns the number of the line that's at fault, or none if the skyline is good.
fn line_at_fault(lines: [(Int, Int)]) -> Int? {
  for at, (direction, _) in lines {
    if lines[..at].count(other => other.0 % 360 == direction % 360) == 2 { return at + 1 }
  }

  var has_wall = false, parted: Int? = none
  for at, (direction, height) in lines {
    if lines[..at].find_where(other => other.0 == direction and other.1 != height)
        is some(partner) {
      has_wall = true
      if partner != at - 1 { parted = parted else (at + 1) }
    }
  }

  if not has_wall { return none }
  var turned = 0
  for at, (direction, _) in lines {
    while (lines[0].0 + turned - direction) % 360 != 0 { turned += 90 }
    if turned > 360 { return at + 1 }
  }

  parted
}

test "every skyline of up to five lines is accepted or blamed as someone who turns would find" {
  choices = [0, 90, 180, 270, 360].flat_map(direction => [(direction, 10), (direction, 30)])
  size = each(1..=5)

  // Swapping the two heights changes nothing, so the first line always has the lower.
  for code in 0..choices.size.pow(size) by 2 {
    lines = List.filled_by(size, at => choices[code / choices.size.pow(at) % choices.size])
    file = lines.map(((direction, height)) => "skyline {direction} {height}\n").join("")

    // A good skyline leaves only the missing lines to complain of.
    _ = yard_file.parse("yard.txt", file) catch Mistake(e) {
      expect (file, e.line) == (file, line_at_fault(lines))
      continue
    }

    panic("it has no location")
  }
}
