fn stretch(start: Int, end: Int, sight: Sight) -> Stretch {
  Stretch { span: Span { start, end }, sight }
}

test "a column takes the best sight in it, and a stretch's end isn't in it" {
  stretches = [stretch(5, 19, :blocked), stretch(19, 20, :visible), stretch(20, 40, :shadowed)]
  expect Axis { start: 0, step: 10, columns: 5 }.paint(stretches)
    == [:blocked, :visible, :shadowed, :shadowed, none]
}

test "one visible second colors one column, at every width" {
  second = each(0, 777, 49_999)
  axis = Axis.covering(Span { start: 0, end: 50_000 }, each(1..=100))
  colors = axis.paint([stretch(second, second + 1, :visible), stretch(0, 50_000, :twilight)])
  expect colors.count(color => color == :visible) == 1
  expect colors[axis.column_of(second)] == :visible
}
