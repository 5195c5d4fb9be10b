// The moments at which a pass rises, appears, fades and sets.
import ./passes { Pass }
import ./sky { Sight, Track }

// `second` is the first at which the satellite looks like `after`. None means below the horizon.
pub data Change { second: Int, before: Sight?, after: Sight? }

// The list has each second from `start` up to `end` at which the satellite's look changes.
pub spec fn misses_no_change(changes: [Change], track: Track, start: Int, end: Int) -> Bool {
  every second in start + 1..end {
    if track.sight(second) != track.sight(second - 1) {
      any change in changes { change.second == second }
    }
  }
}

pub spec fn Change.is_true_to(self, pass: Pass, track: Track) -> Bool {
  pass.span.start <= @second <= pass.span.end
    and @before != @after
    and @before == (if pass.span.start < @second { track.sight(@second - 1) } else { none })
    and @after == (if @second < pass.span.end { track.sight(@second) } else { none })
}

pub spec fn is_in_order(changes: [Change]) -> Bool {
  every i in 0..changes.size {
    every j in i + 1..changes.size { changes[i].second < changes[j].second }
  }
}

// Returns them in order, from the rise to the set.
pub fn during(pass: Pass) -> List<Change> {
  claim is_in_order(result) and result.size >= 2
  claim result[0].second == pass.span.start and result[result.size - 1].second == pass.span.end
  claim every track: Track {
    if pass.is_true_to(track) {
      misses_no_change(result, track, pass.span.start, pass.span.end)
        and every change in result { change.is_true_to(pass, track) }
    }
  }

  var found = List<Change>(), before: Sight? = none
  for done, stretch in pass.stretches {
    invariant if done == 0 { before is none } else { before == pass.stretches[done - 1].sight }
    invariant found.size == done and is_in_order(found)
    invariant if done > 0 {
      found[0].second == pass.span.start
        and every change in found { change.second < pass.stretches[done - 1].span.end }
    }

    invariant every track: Track {
      if pass.is_true_to(track) {
        every change in found { change.is_true_to(pass, track) }
      }
    }

    invariant every track: Track {
      if done > 0 and pass.is_true_to(track) {
        misses_no_change(found, track, pass.span.start, pass.stretches[done - 1].span.end)
      }
    }

    found.push(Change { second: stretch.span.start, before, after: stretch.sight })
    before = stretch.sight
  }

  found.push(Change { second: pass.span.end, before, after: none })
  found
}

// Whether someone in the yard would see this happen.
pub fn Change.is_seen(self) -> Bool { @before == :visible or @after == :visible }

pub fn Change.description(self) -> Str {
  // The arc is labeled with the first word.
  claim result.starts_with("appears ") == (@after == :visible)
  claim (result.starts_with("fades ") or result.starts_with("vanishes "))
    == (@before == :visible and @after != :visible)

  describe(@before, @after)
}

table describe(before: Sight?, after: Sight?) -> Str {
  some(:blocked)  | some(:visible)  => "appears from behind the skyline"
  some(:shadowed) | some(:visible)  => "appears out of the Earth's shadow"
  some(_)         | some(:visible)  => "appears as the sky darkens"
  none            | some(:visible)  => "appears on the horizon"
  some(:visible)  | some(:blocked)  => "vanishes behind the skyline"
  some(:visible)  | some(:shadowed) => "fades into the Earth's shadow"
  some(:visible)  | some(:twilight) => "fades into the dawn"
  some(:visible)  | none            => "vanishes below the horizon"
  none            | some(:blocked)  => "rises behind the skyline"
  none            | some(:shadowed) => "rises in the Earth's shadow"
  none            | some(:twilight) => "rises in too bright a sky"
  some(:blocked)  | some(:shadowed) => "clears the skyline, in the Earth's shadow"
  some(:blocked)  | some(:twilight) => "clears the skyline, in too bright a sky"
  _               | some(:blocked)  => "goes behind the skyline"
  _               | some(:shadowed) => "enters the Earth's shadow"
  _               | some(:twilight) => "leaves the shadow, in too bright a sky"
  _               | none            => "sets"
}
