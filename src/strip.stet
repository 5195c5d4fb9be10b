// Turns seconds into the columns of a strip, at any zoom.
import ./clock { Span }
import ./passes { Stretch }
import ./sky { Sight }

// Equal columns of `step` seconds each, the first of which begins at `start`.
pub data Axis { start: Int, step: Int, columns: Size } where step >= 1

// Returns the finest axis that covers all of `span`, which it has in its middle.
pub fn Axis.covering(span: Span, columns: Size) -> Axis {
  require span.start < span.end, columns >= 1

  claim result.columns == columns
  claim result.start <= span.start and span.end <= result.start + columns * result.step

  step = span.size().ceil_div(columns)
  Axis { start: span.start - (columns * step - span.size()) / 2, step, columns }
}

pub fn Axis.cell(self, column: Int) -> Span {
  claim result.start == @start + column * @step and result.end == result.start + @step

  Span { start: @start + column * @step, end: @start + (column + 1) * @step }
}

pub fn Axis.span(self) -> Span { Span { start: @start, end: @start + @columns * @step } }

// The column may be off either end of the axis.
pub fn Axis.column_of(self, second: Int) -> Int { (second - @start).floor_div(@step) }

// Returns each column's color, which is the best sight of any second in it.
pub fn Axis.paint(self, stretches: [Stretch]) -> List<Sight?> {
  claim result.size == @columns
  claim every column, color in result { is_fair(color, stretches, @cell(column)) }

  var colors: List<Sight?> = List.filled(@columns, none)
  for stretch in stretches { @add(edit colors, stretch) }

  colors
}

fn Axis.add(self, edit colors: List<Sight?>, stretch: Stretch) {
  claim colors.size == (old colors).size
  claim every column, color in old colors {
    colors[column]
      == if stretch.span.overlaps(@cell(column)) { better(color, stretch.sight) } else { color }
  }

  if stretch.span.end <= stretch.span.start { return }
  first = max(@column_of(stretch.span.start), 0)
  end = min(@column_of(stretch.span.end - 1) + 1, colors.size)
  for column in first..end { colors[column] = better(colors[column], stretch.sight) }
}

fn better(color: Sight?, sight: Sight) -> Sight {
  if color is some(other) and Int(other) > Int(sight) { other } else { sight }
}

// A cell hides no better sight, is blank only if nothing is up, and makes nothing up.
pub spec fn is_fair(color: Sight?, stretches: [Stretch], cell: Span) -> Bool {
  hides_nothing = every stretch in stretches {
    if stretch.span.overlaps(cell) { does_justice(color, stretch.sight) }
  }

  hides_nothing
    and (color is none
      or any stretch in stretches { stretch.span.overlaps(cell) and color == stretch.sight })
}

// Whether `color` is `sight` or a better one.
pub spec fn does_justice(color: Sight?, sight: Sight) -> Bool {
  match sight {
    :visible => color == :visible
    :twilight => color == :visible or color == :twilight
    :shadowed => color is not none and color != :blocked
    :blocked => color is not none
  }
}
