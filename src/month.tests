import ./helpers/samples { backyard_file, midnight_file, month_of, moved }
import ./helpers/values { at }

// Returns the date of the night, for each listing of a pass that's up at `second`.
fn Month.listings(self, second: Int) -> List<Text> {
  @nights.flat_map(night => {
    night.flyovers.filter(index => @flyovers[index].pass.span.has(second)).map(_ => "{night.date}")
  })
}

test "a pass across midnight is listed once, under its evening" {
  march = month_of(midnight_file, each("2027-03-20", "2027-03-01", "2027-02-18"))
  expect march.listings(at("2027-03-20T23:55:00Z")) == ["2027-03-20"]
  expect march.listings(at("2027-03-21T00:05:00Z")) == ["2027-03-20"]
}

test "a night's passes are the same whenever the month starts" {
  (early, late) = (month_of(backyard_file, "2027-01-01"), month_of(backyard_file, "2027-01-31"))
  expect early.nights[30].flyovers.size > 5
  expect early.nights[30].flyovers.map(index => early.flyovers[index])
    == late.nights[0].flyovers.map(index => late.flyovers[index])
}

test "every visible stretch is in a night that lists it, anywhere on Earth" {
  place = each("40 -105", "-36.8 174.8", "69.6 19", "90 0", "-90 0", "0 180", "0 -180")
  found = month_of(moved(place, "UTC"), each("2027-03-01", "2027-12-01"))
  for index, flyover in found.flyovers {
    for stretch in flyover.pass.stretches.filter(part => part.sight == :visible) {
      for night in found.nights {
        if night.span.overlaps(stretch.span) {
          expect night.flyovers.count(listed => listed == index) == 1
        }
      }
    }
  }
}
