// Searches for every satellite's passes, on all cores, and merges them into one list.
import cores
import tasks
import ./clock { Span }
import ./passes { Pass }
import ./progress { Progress }
import ./sky { Track }
import ./yard { Yard }

// The search's task was canceled.
pub data Canceled {}

// A pass, with its satellite's position in the yard's list.
pub data Flyover { satellite: Size, pass: Pass }

// The satellite that the pass is given to really flies it, from rise to set.
pub spec fn Flyover.is_true_to(self, home: Yard, window: Span) -> Bool {
  @satellite < home.satellites.size
    and @pass.is_true_to(home.track(@satellite))
    and @pass.is_whole_within(home.track(@satellite), window)
}

// Whenever a satellite is up, one of its own passes is under way.
pub spec fn misses_no_pass(flyovers: [Flyover], home: Yard, window: Span) -> Bool {
  every satellite in 0..home.satellites.size {
    every second in window.start..window.end {
      if passes.can_leap(home.track(satellite), window) and home.track(satellite).is_up(second) {
        any flyover in flyovers {
          flyover.satellite == satellite and flyover.pass.span.has(second)
        }
      }
    }
  }
}

// A satellite is down between any two of its passes, so none is found twice or split in two.
pub spec fn repeats_none(flyovers: [Flyover]) -> Bool {
  every i in 0..flyovers.size {
    every j in i + 1..flyovers.size { are_apart(flyovers[i], flyovers[j]) }
  }
}

spec fn are_apart(one: Flyover, other: Flyover) -> Bool {
  one.satellite != other.satellite
    or one.pass.span.end < other.pass.span.start
    or other.pass.span.end < one.pass.span.start
}

pub spec fn is_in_order(flyovers: [Flyover]) -> Bool {
  every i in 1..flyovers.size {
    flyovers[i - 1].pass.span.start <= flyovers[i].pass.span.start
  }
}

// Returns the passes of all of the yard's satellites within `window`, in the order that they rise.
pub fn find_flyovers(home: Yard, window: Span) -> List<Flyover> {
  claim if succeeds {
    every flyover in result { flyover.is_true_to(home, window) }
  }

  claim if succeeds { misses_no_pass(result, home, window) }
  claim if succeeds { repeats_none(result) }
  claim if succeeds { is_in_order(result) }

  tracks = List.filled_by(home.satellites.size, satellite => home.track(satellite))
  found = tasks.map(tracks, max_tasks: cores.count(), track => find_passes(track, window))
  prove every satellite, list in found { are_all_passes(list, tracks[satellite], window) }
  merge(found)
}

// Unlike `cores.map`, this leaves the main core free for the screen, and stops at once if canceled.
fn find_passes(track: Track, window: Span) -> List<Pass> {
  claim if succeeds { are_all_passes(result, track, window) }

  found = cores.compute(() => passes.find(track, window)) else fail Canceled {}
  Progress.add_one()
  found
}

spec fn are_all_passes(found: [Pass], track: Track, window: Span) -> Bool {
  are_true = every pass in found {
    pass.is_true_to(track) and pass.is_whole_within(track, window)
  }

  are_true and passes.are_in_turn(found) and every second in window.start..window.end {
    if passes.can_leap(track, window) and track.is_up(second) {
      any pass in found { pass.span.has(second) }
    }
  }
}

// Takes a list of passes for each satellite.
fn merge(found: [List<Pass>]) -> List<Flyover> {
  proved require every list in found { passes.are_in_turn(list) }

  claim is_taken_from(result, found) and has_all_of(result, found)
  claim repeats_none(result) and is_in_order(result)

  var flyovers = List<Flyover>()
  for satellite, list in found {
    invariant every flyover in flyovers { flyover.satellite < satellite }

    flyovers.append(list.map(pass => Flyover { satellite, pass }))
  }

  flyovers.sort_by_int(flyover => flyover.pass.span.start)
  flyovers
}

spec fn is_taken_from(flyovers: [Flyover], found: [List<Pass>]) -> Bool {
  every flyover in flyovers {
    flyover.satellite < found.size and found[flyover.satellite].has(flyover.pass)
  }
}

spec fn has_all_of(flyovers: [Flyover], found: [List<Pass>]) -> Bool {
  every satellite, list in found {
    every pass in list {
      any flyover in flyovers { flyover.satellite == satellite and flyover.pass == pass }
    }
  }
}
