// Finds a satellite's passes, and the second at which each one's look changes. Nothing here knows
// about dates or the screen, so neither midnight nor a zoom can cut or move a pass.
import ./clock { Span }
import ./sky { Sight, Track }

// A part of a pass during which the satellite looks the same.
pub data Stretch { span: Span, sight: Sight }

pub spec fn Stretch.is_true_to(self, track: Track) -> Bool {
  every second in @span.start..@span.end { track.sight(second) == @sight }
}

pub spec fn Stretch.follows(self, earlier: Stretch) -> Bool {
  @span.start == earlier.span.end and @sight != earlier.sight
}

// The stretches record every second of `span` as it looks, in order, and each is as long as it can
// be.
pub spec fn are_exact(stretches: [Stretch], track: Track, span: Span) -> Bool {
  are_true = every stretch in stretches { stretch.is_whole_within(track, span) }
  are_true and cover(stretches, span) and are_in_order(stretches)
}

pub spec fn Stretch.is_whole_within(self, track: Track, whole: Span) -> Bool {
  @is_true_to(track)
    and whole.start <= @span.start < @span.end <= whole.end
    and (@span.start == whole.start or track.sight(@span.start - 1) != @sight)
    and (@span.end == whole.end or track.sight(@span.end) != @sight)
}

pub spec fn cover(stretches: [Stretch], span: Span) -> Bool {
  every second in span.start..span.end {
    any stretch in stretches { stretch.span.has(second) }
  }
}

pub spec fn are_in_order(stretches: [Stretch]) -> Bool {
  every i in 0..stretches.size {
    every j in i + 1..stretches.size { stretches[i].span.end <= stretches[j].span.start }
  }
}

// One trip across the sky, from horizon to horizon.
pub type Pass { pub readonly span: Span, pub readonly stretches: List<Stretch> }
  // The stretches fill the pass with no gap or overlap, and each differs from the one before.
  claim @span.start < @span.end and @stretches.size > 0
  claim @stretches[0].span.start == @span.start
  claim @stretches[@stretches.size - 1].span.end == @span.end
  claim every stretch in @stretches { stretch.span.start < stretch.span.end }
  claim every i in 1..@stretches.size { @stretches[i].follows(@stretches[i - 1]) }

// Every second of the pass is recorded as it looks from the yard.
pub spec fn Pass.is_true_to(self, track: Track) -> Bool {
  every stretch in @stretches { stretch.is_true_to(track) }
}

// Returns the stretches that are in `part` of the pass, cut to fit it.
pub fn Pass.stretches_in(self, part: Span) -> List<Stretch> {
  require @span.start <= part.start and part.start < part.end and part.end <= @span.end

  claim every track: Track {
    if @is_true_to(track) { are_exact(result, track, part) }
  }

  proof stretches_fill(self, @stretches.size)
  inside = @stretches.filter(stretch => stretch.span.overlaps(part))
  inside.map(stretch => Stretch { ..stretch, span: stretch.span.cut_to(part) })
}

// Returns the longest of its visible parts once they're cut to `hours`, and the earliest on a tie.
pub fn Pass.longest_visible(self, hours: Span) -> Span? {
  claim if result is some(part) {
    hours.start <= part.start < part.end <= hours.end
      and @span.start <= part.start
      and part.end <= @span.end
  }

  claim every track: Track {
    if @is_true_to(track) {
      if result is some(part) {
        every second in part.start..part.end { track.sight(second) == :visible }
      } else {
        every second in hours.start..hours.end {
          not @span.has(second) or track.sight(second) != :visible
        }
      }
    }
  }

  proof stretches_fill(self, @stretches.size)
  seen = @stretches.filter(stretch => stretch.sight == :visible and stretch.span.overlaps(hours))
  seen.map(stretch => stretch.span.cut_to(hours)).max_by(part => part.size())
}

// The first `count` stretches fill the pass from its start.
pub proof fn stretches_fill(pass: Pass, count: Int) {
  require 1 <= count <= pass.stretches.size

  claim are_in_order(pass.stretches[..count])
  claim every stretch in pass.stretches[..count] {
    pass.span.start <= stretch.span.start and stretch.span.end <= pass.stretches[count - 1].span.end
  }

  claim cover(pass.stretches, Span {
    start: pass.span.start,
    end: pass.stretches[count - 1].span.end,
  })

  if count > 1 { stretches_fill(pass, count - 1) }
}

// The search may leap as far as `seconds_down` says. This rests on trigonometry, so it's tested.
pub spec fn can_leap(track: Track, window: Span) -> Bool {
  every from in window.start..window.end {
    every second in from..window.end {
      if track.sight(from) is none and second < from + track.seconds_down(from) {
        track.sight(second) is none
      }
    }
  }
}

// The pass runs from the satellite's rise to its set, unless an end of `window` cuts it.
pub spec fn Pass.is_whole_within(self, track: Track, window: Span) -> Bool {
  window.start <= @span.start
    and @span.end <= window.end
    and (@span.end == window.end or track.sight(@span.end) is none)
    and (@span.start == window.start
      or track.sight(@span.start - 1) is none
      or not can_leap(track, window))
}

// Each pass has set before any later one rises.
pub spec fn are_in_turn(found: [Pass]) -> Bool {
  every i in 0..found.size {
    every j in i + 1..found.size { found[i].span.end < found[j].span.start }
  }
}

// Returns the passes within `window`, in order. One that crosses an end of it is cut there.
pub fn find(track: Track, window: Span) -> List<Pass> {
  claim every pass in result { pass.is_true_to(track) }

  // No pass is split: each goes on until the satellite has set, and the next begins after that.
  claim every pass in result { pass.is_whole_within(track, window) }
  claim are_in_turn(result)

  // No second is missed.
  claim if can_leap(track, window) {
    every second in window.start..window.end {
      if track.sight(second) is not none {
        any pass in result { pass.span.has(second) }
      }
    }
  }

  var found = List<Pass>(), now = window.start
  while now < window.end {
    invariant every pass in found { pass.span.end <= now }
    invariant window.start <= now

    // A leap never lands past a rise.
    invariant if can_leap(track, window) and window.start < now < window.end {
      track.sight(now - 1) is none or track.sight(now) is none
    }

    invariant if can_leap(track, window) {
      every second in window.start..min(now, window.end) {
        if track.sight(second) is not none {
          any pass in found { pass.span.has(second) }
        }
      }
    }

    if follow(track, Span { start: now, end: window.end }) is some(pass) {
      now = pass.span.end
      found.push(pass)
    } else {
      now += track.seconds_down(now)
    }
  }

  found
}

// Follows the satellite from the start of `window` until it sets. Returns none if it isn't up.
fn follow(track: Track, window: Span) -> Pass? {
  require window.start < window.end

  claim (result is none) == (track.sight(window.start) is none)
  claim if result is some(pass) {
    pass.is_true_to(track)
      and pass.span.start == window.start
      and pass.span.end <= window.end
      and (pass.span.end == window.end or track.sight(pass.span.end) is none)
  }

  var stretches = List<Stretch>(), now = window.start
  while now < window.end and track.sight(now) is some(sight) {
    invariant if stretches.is_empty() {
      now == window.start
    } else {
      track.sight(window.start) is not none
        and stretches[0].span.start == window.start
        and stretches[stretches.size - 1].span.end == now
        and window.start < now
        and (now == window.end or track.sight(now) != stretches[stretches.size - 1].sight)
    }

    end = next_change(track, Span { start: now, end: window.end })
    stretches.push(Stretch { span: Span { start: now, end }, sight })
    now = end
  }

  if stretches.is_empty() { return none }
  Pass { span: Span { start: window.start, end: now }, stretches }
}

// Returns the first second in `window` that looks different from its start, or else its end.
fn next_change(track: Track, window: Span) -> Int {
  require window.start < window.end

  claim window.start < result <= window.end
  claim every second in window.start..result { track.sight(second) == track.sight(window.start) }
  claim result == window.end or track.sight(result) != track.sight(window.start)

  first = track.sight(window.start)
  for second in window.start..window.end {
    if track.sight(second) != first { return second }
  }

  window.end
}
