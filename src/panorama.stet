// A picture of the whole sky, with the compass running across it and the zenith along its top.
import unicode
import extra/tui { Color, Frame, Style }
import ./compass
import ./earth { SkyPoint }
import ./palette
import ./skyline { Skyline }

const eighths = [" ", "▁", "▂", "▃", "▄", "▅", "▆", "▇", "█"]

// A column and a row.
pub type Cell = (Int, Int)

pub type Panorama {
  pub readonly frame: Frame,
  facing: F64,
  sky_color: Color,
  heights: List<Int> = [],     // The skyline in each column, in eighths of a row.
  written: Set<Cell> = Set(),  // The cells that a label mustn't cover.
}

// Draws the skyline, with the direction `facing` in the middle.
pub fn Panorama.new(
  columns: Size,
  rows: Size,
  facing: F64,
  outline: Skyline,
  sky_color: Color,
) -> Panorama {
  require columns >= 1, rows >= 1

  var picture = Panorama { frame: Frame.new((columns, rows)), facing, sky_color }
  width = 360.0 / F64(columns)
  for column in 0..columns {
    height = outline.highest_in(facing - 180.0 + width * F64(column), width) / 90.0 * F64(8 * rows)
    picture.heights.push(height.round().to_int_clamped(0, 8 * rows))
    for row in 0..rows {
      filled = picture.filled((column, row))
      picture.frame.put(column, row, eighths[filled], Style {
        color: palette.ground,
        background: sky_color,
      })
    }
  }

  picture
}

// Returns where a point is, on a grid that has `across` by `down` dots in each cell.
pub fn Panorama.locate(self, point: SkyPoint, across: Int = 1, down: Int = 1) -> Cell {
  (width, height) = (@frame.columns * across, @frame.rows * down)
  x = (compass.turn(@facing, point.azimuth) / 360.0 + 0.5) * F64(width)
  y = (1.0 - point.elevation / 90.0) * F64(height)
  (x.to_int_clamped(0, width - 1), y.to_int_clamped(0, height - 1))
}

// Writes over the sky or the skyline, whichever fills more of each cell.
pub fn Panorama.write(edit self, start: Cell, text: Str, color: Color) {
  var column = start.0
  for letter in unicode.graphemes(text) {
    background = if @filled((column, start.1)) > 4 { palette.ground } else { @sky_color }
    @frame.put(column, start.1, letter, Style { color, background })
    for _ in 0..unicode.display_width(letter) {
      _ = @written.add((column, start.1))
      column += 1
    }
  }
}

// Writes a label as close to `point` as there's room, or leaves it out if there's none nearby.
pub fn Panorama.label(edit self, point: SkyPoint, text: Str, color: Color) {
  (column, row) = @locate(point)
  width = unicode.display_width(text)
  if width > @frame.columns { return }

  centered = (column - width / 2).clamp(0, @frame.columns - width)
  for line in [row, row - 1, row + 1, row - 2, row + 2] {
    for start in [centered, column - width - 1, column + 2] {
      if @has_room((start, line), width) { return @write((start, line), text, color) }
    }
  }
}

// A label needs a free cell at each end too.
fn Panorama.has_room(self, start: Cell, width: Int) -> Bool {
  (first, row) = start
  for column in first - 1..=first + width {
    if @written.has((column, row)) { return false }
  }

  0 <= row < @frame.rows and 0 <= first <= @frame.columns - width
}

// Returns how many eighths of a cell are below the skyline. Off the picture, none are.
fn Panorama.filled(self, cell: Cell) -> Int {
  height = @heights.get(cell.0) else return 0
  (height - 8 * (@frame.rows - 1 - cell.1)).clamp(0, 8)
}
