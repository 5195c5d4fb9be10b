// Draws one pass as an arc over the skyline.
import extra/tui { Frame }
import ./arc { Arc }
import ./compass
import ./earth { SkyPoint }
import ./palette
import ./panorama { Cell, Panorama }
import ./sky { Sight }
import ./yard { Yard }

const scale_width = 4

// The arc is drawn in Braille, which has a bit for each of a cell's two by four dots.
const blank_braille: u32 = 0x2800
const braille_bits: [[u32; 4]; 2] = [[0x01, 0x02, 0x04, 0x40], [0x08, 0x10, 0x20, 0x80]]

pub fn draw(edit frame: Frame, pass: Arc, home: Yard, marked_change: Size) {
  (columns, rows) = (frame.columns - scale_width, frame.rows - 1)
  if columns < 1 or rows < 1 { return }

  overhead = pass.track.sky
  sky_color = palette.sky_color(overhead, pass.visible_spans().first()?.middle() else pass.peak)
  var picture = Panorama(columns, rows, middle_direction(pass), overhead.skyline, sky_color)
  draw_path(edit picture, pass)
  if pass.changes.get(marked_change) is some(change) {
    picture.write(picture.locate(pass.track.point(change.second)), "◆", palette.marker)
  }

  // The times come before the skyline's names, so that they have the first choice of room.
  for change in pass.changes.filter(change => change.is_seen()) {
    (verb, _) = change.description().cut(' ')
    picture.label(
      pass.track.point(change.second),
      "{verb} {pass.notation.time(home, change.second)}",
      palette.marker,
    )
  }

  for corner in overhead.skyline.corners {
    inside = SkyPoint { azimuth: corner.azimuth, elevation: corner.height / 2.0 }
    picture.label(inside, corner.label, palette.ground_text)
  }

  frame.put_frame(scale_width, 0, picture.frame)
  draw_scales(edit frame, picture)
}

// Returns the direction that's halfway across the arc, so that the picture's edges don't cut it.
fn middle_direction(pass: Arc) -> F64 {
  var azimuth = pass.track.point(pass.span.start).azimuth
  var leftmost = azimuth, rightmost = azimuth
  for second in pass.span.start..pass.span.end {
    azimuth += compass.turn(azimuth, pass.track.point(second).azimuth)
    (leftmost, rightmost) = (min(leftmost, azimuth), max(rightmost, azimuth))
  }

  (leftmost + rightmost) / 2.0
}

// As on the strip, a cell takes the color of the best sight in it.
fn draw_path(edit picture: Panorama, pass: Arc) {
  var cells = Map<Cell, (u32, Sight)>()
  for ((x, y), sight) in path_dots(picture, pass) {
    edit cell = cells.get_or_insert((x / 2, y / 4), (blank_braille, sight))
    cell.0 |= braille_bits[x % 2][y % 4]

    // The visible parts are twice as thick, so that they stand out even without color.
    if sight == :visible { cell.0 |= braille_bits[x % 2][(y % 4) ^ 1] }
    if Int(sight) > Int(cell.1) { cell.1 = sight }
  }

  for cell, (code, sight) in cells {
    glyph = Char.of(code) else panic("every Braille pattern is a character")
    picture.write(cell, "{glyph}", palette.color(sight))
  }
}

fn path_dots(picture: Panorama, pass: Arc) -> Set<(Cell, Sight)> {
  var dots = Set<(Cell, Sight)>(), last_x: Int? = none
  for stretch in pass.stretches {
    for second in stretch.span.start..stretch.span.end {
      (x, y) = picture.locate(pass.track.point(second), across: 2, down: 4)

      // Near the zenith, one second crosses many dots. A longer jump is from one edge to the other.
      from = if last_x is some(last) and (x - last).abs() <= picture.frame.columns {
        last
      } else {
        x
      }

      for between in min(from, x) + 1..max(from, x) { _ = dots.add(((between, y), stretch.sight)) }
      _ = dots.add(((x, y), stretch.sight))
      last_x = x
    }
  }

  dots
}

fn draw_scales(edit frame: Frame, picture: Panorama) {
  for elevation in [30.0, 60.0, 90.0] {
    (_, row) = picture.locate(SkyPoint { azimuth: 0.0, elevation })
    frame.put(0, row, "{elevation}°", palette.faint)
  }

  for degrees in 0..360 by 45 {
    (column, _) = picture.locate(SkyPoint { azimuth: F64(degrees), elevation: 0.0 })
    name = compass.name(F64(degrees))
    frame.put(
      min(scale_width + column, frame.columns - name.size),
      frame.rows - 1,
      name,
      palette.plain,
    )
  }
}
