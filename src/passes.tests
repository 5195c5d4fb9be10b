import ./helpers/generators { AnyTrack, Second }
import ./helpers/samples { overhead_at }
import ./helpers/values { at }

fn around(when: Str, reach: Int) -> Span { Span { start: at(when) - reach, end: at(when) + reach } }

// It's up within acos(6378.137 / 6878.137) = 21.98° of the yard, and gains 0.05941° a second on it.
test "an overhead pass lasts as long as geometry says, and is one pass across midnight" {
  midnight = "2027-03-21T00:00:00Z"
  found = find(overhead_at(midnight), around(midnight, clock.hour))
  expect found.map(pass => pass.span)
    == [Span { start: at(midnight) - 369, end: at(midnight) + 370 }]
}

test "an evening pass clears the fence, fades into the shadow and drops behind the fence" {
  evening = "2027-03-20T19:30:00Z"
  found = find(overhead_at(evening, fence: 20.0), around(evening, clock.hour))
  expect found.size == 1
  expect found[0].stretches.map(stretch => stretch.sight)
    == [:blocked, :visible, :shadowed, :blocked]
}

test "a glimpse of one second is found" {
  evening = "2027-03-20T19:00:00Z"
  found = find(overhead_at(evening, fence: 89.9), around(evening, clock.hour))
  glimpse = Stretch { span: Span { start: at(evening), end: at(evening) + 1 }, sight: :visible }
  expect found[0].stretches[1] == glimpse
}

test "the search agrees with looking at every second" (given: AnyTrack, start: Second) {
  track = given.track()
  window = Span { start, end: start + 3 * clock.hour }
  var recorded: List<Sight?> = List.filled(window.size(), none)
  for pass in find(track, window) {
    for stretch in pass.stretches {
      for second in stretch.span.start..stretch.span.end {
        recorded[second - start] = stretch.sight
      }
    }
  }

  for offset, sight in recorded { expect track.sight(start + offset) == sight }
}

test "of two visible parts that are as long within the hours, the earlier is the longest" {
  parts: List<(Int, Int, Sight)> = [(0, 30, :visible), (30, 90, :blocked), (90, 110, :visible)]
  pass = Pass {
    span: Span { start: 0, end: 110 },
    stretches: parts.map(((start, end, sight)) => Stretch { span: Span { start, end }, sight }),
  }

  expect pass.longest_visible(Span { start: 10, end: 200 }) == Span { start: 10, end: 30 }
  expect pass.longest_visible(Span { start: 11, end: 200 }) == Span { start: 90, end: 110 }
  expect pass.longest_visible(Span { start: 30, end: 90 }) is none
}
