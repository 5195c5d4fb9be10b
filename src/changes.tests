import ./clock { Span, hour }
import ./helpers/samples { overhead_at }
import ./helpers/values { at }

fn story(when: Str, fence: F64) -> List<Text> {
  window = Span { start: at(when) - hour, end: at(when) + hour }
  pass = passes.find(overhead_at(when, fence), window)[0]
  during(pass).map(change => "{change.description()}")
}

test "an evening pass fades into the shadow" {
  expect story("2027-03-20T19:30:00Z", 20.0) == [
    "rises behind the skyline",
    "appears from behind the skyline",
    "fades into the Earth's shadow",
    "goes behind the skyline",
    "sets",
  ]
}

test "a morning pass comes out of the shadow" {
  expect story("2027-03-20T04:45:00Z", 0.0) == [
    "rises in the Earth's shadow",
    "appears out of the Earth's shadow",
    "vanishes below the horizon",
  ]
}

test "twilight can end or begin in the middle of a pass" {
  expect story("2027-03-20T18:31:30Z", 20.0)[1..4] == [
    "clears the skyline, in too bright a sky",
    "appears as the sky darkens",
    "vanishes behind the skyline",
  ]
  expect story("2027-03-20T05:43:30Z", 20.0)[2] == "fades into the dawn"
}

test "every moment names the right cause" {
  (before, after): (Sight?, Sight?) = (
    each(none, :blocked, :shadowed, :twilight, :visible),
    each(none, :blocked, :shadowed, :twilight, :visible),
  )
  if before == after { return }
  words = Change { second: 0, before, after }.description()

  // That's what hid it until it appeared, or else what hides it now.
  cause = if after == :visible { before } else { after }
  expect match cause {
    none => words.contains("horizon") or words == "sets"
    some(:blocked) => words.ends_with("behind the skyline")
    some(:shadowed) => words.ends_with("the Earth's shadow")
    some(_) => ["sky darkens", "dawn", "too bright a sky"].any(end => words.ends_with(end))
  }

  expect words.starts_with("rises") == (before is none and after != :visible)
}
