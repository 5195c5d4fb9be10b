// A followed satellite's times grow rough as they get farther from its set's epoch.
import ./clock { Span }
import ./yard { Satellite }

// An epoch has a fraction of a second, so distances from it are in microseconds.
const micros_a_day = 1_000_000 * clock.day
const trusted_days = 7

// Returns the whole days from the epoch to the farthest second of `span`, or none if it isn't
// rough.
pub fn days(satellite: Satellite, span: Span) -> Int? {
  require span.start < span.end

  claim is_right(result, satellite, span)

  epoch = (try satellite.set).figures.epoch.micros()
  farthest = max(epoch - 1_000_000 * span.start, 1_000_000 * (span.end - 1) - epoch)
  if farthest > trusted_days * micros_a_day { farthest / micros_a_day } else { none }
}

// The owner's rule, in her own words.
pub spec fn is_rough(satellite: Satellite, span: Span) -> Bool {
  any second in span.start..span.end { micros_from_epoch(satellite, second) > 7 * 86_400_000_000 }
}

// Just a rough span has a count. Some second is that many days away, and none is a whole day more.
pub spec fn is_right(count: Int?, satellite: Satellite, span: Span) -> Bool {
  whole = count else return not is_rough(satellite, span)
  is_rough(satellite, span)
    and (any second in span.start..span.end {
      micros_from_epoch(satellite, second) >= whole * 86_400_000_000
    })
    and every second in span.start..span.end {
      micros_from_epoch(satellite, second) < (whole + 1) * 86_400_000_000
    }
}

// A hand-written orbit never ages.
spec fn micros_from_epoch(satellite: Satellite, second: Int) -> Int {
  set = satellite.set else return 0
  (1_000_000 * second - set.figures.epoch.micros()).abs()
}
