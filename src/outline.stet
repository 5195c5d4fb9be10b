// The skyline as the user lists it, and the rules that her list has to follow.
import ./compass
import ./skyline { Corner, Skyline }

// A corner, with the line of the yard's file that gives it.
pub data Entry { corner: Corner, line: Int }

// The corners in one direction. `first` is a position in the list.
data Group { first: Size, has_second: Bool = false }

pub type Outline {
  entries: List<Entry> = [],
  groups: Map<u64, Group> = Map(),  // By `direction_key`.
  walls: List<(Size, Size)> = [],   // The positions of each wall's two corners.
}
  // No wall goes unnoticed.
  claim if has_wall(@entries) { not @walls.is_empty() }

  // Each corner is in its direction's group, which is how a wall's second corner finds its first.
  claim every _, group in @groups { group.first < @entries.size }
  claim every at, entry in @entries {
    @groups.get(direction_key(entry.corner)) is some(group)
      and (group.first == at or group.has_second)
  }

// A wall has a foot and a top. Of three heights in one direction, the middle one would be ignored.
pub data ThirdHeight { direction: F64 }

// Why the order of the list doesn't say which way its walls face, with the corner that's at fault.
pub type Disorder = past_full_turn(Entry) | parted_wall(Entry)

pub fn Outline.new() -> Outline { Outline {} }

pub fn Outline.add(edit self, take corner: Corner, line: Int) {
  require 0.0 <= corner.azimuth <= 360.0

  at = @entries.size
  edit group = @groups.get_or_insert(direction_key(corner), Group { first: at })
  if group.first != at {
    if group.has_second {
      fail ThirdHeight { direction: compass.normalize(corner.azimuth) }
    }

    group.has_second = true

    // If one is at 0 and the other at 360, that says which side is which, in any order.
    other = @entries[group.first].corner
    if other.azimuth == corner.azimuth and other.height != corner.height {
      @walls.push((group.first, at))
    }
  }

  @entries.push(Entry { corner, line })
}

// A float can't be a map's key, but its bits can, once -0 and 360 have both become 0.
fn direction_key(corner: Corner) -> u64 { compass.normalize(corner.azimuth.abs()).bits() }

pub fn Outline.skyline(self) -> Skyline { Skyline(@entries.map(entry => entry.corner)) }

// A wall's first corner is the one that's reached first going clockwise. That can only be trusted
// if the list goes once around that way, and has the wall's corners together.
pub fn Outline.find_disorder(self) -> Disorder? {
  claim if result is none and has_wall(@entries) {
    never_turns_back(@entries.map(entry => compass.normalize(entry.corner.azimuth)))
  }

  if @walls.is_empty() { return none }
  directions = @entries.map(entry => compass.normalize(entry.corner.azimuth))
  if find_past_full_turn(directions) is some(at) { return :past_full_turn(@entries[at]) }
  (_, parted) = try @walls.first_where(((first, second)) => second != first + 1)
  :parted_wall(@entries[parted])
}

// Turning clockwise, the direction only falls across north, and may then rise to where it began.
fn find_past_full_turn(directions: [F64]) -> Size? {
  proved require every direction in directions { 0.0 <= direction < 360.0 }

  claim if result is none { never_turns_back(directions) }

  var has_crossed_north = false
  spec var north = 0  // The first position after it's crossed.
  for at in 1..directions.size {
    invariant 0 <= north < at and has_crossed_north == (north > 0)
    invariant every j in 0..at {
      every i in 0..j {
        if i < north <= j { directions[j] <= directions[i] } else { directions[i] <= directions[j] }
      }
    }

    if directions[at] < directions[at - 1] {
      if has_crossed_north { return at }
      has_crossed_north = true
      spec north = at
    }

    if has_crossed_north and directions[at] > directions[0] { return at }
  }

  none
}

// A wall that's written as 0 and 360 doesn't count, since those say which side is which.
spec fn has_wall(entries: [Entry]) -> Bool {
  any i in 0..entries.size {
    any j in i + 1..entries.size {
      entries[i].corner.azimuth == entries[j].corner.azimuth
        and entries[i].corner.height != entries[j].corner.height
    }
  }
}

// No three of the directions, wherever they are in the list, are in counterclockwise order.
spec fn never_turns_back(directions: [F64]) -> Bool {
  every k in 0..directions.size {
    every j in 0..k {
      every i in 0..j {
        not are_counterclockwise(directions[i], directions[j], directions[k])
      }
    }
  }
}

spec fn are_counterclockwise(a: F64, b: F64, c: F64) -> Bool { c < b < a or a < c < b or b < a < c }
