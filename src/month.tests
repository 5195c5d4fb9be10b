import ./helpers/samples { backyard_file, edited_set, midnight_file, month_of, moved }
import ./helpers/values { at }
import ./helpers/watcher { watch }

// Returns the date of the night, for each listing of a pass that's up at `second`.
fn Month.listings(self, second: Int) -> List<Text> {
  @nights.flat_map(night => {
    night.flyovers.filter(index => @flyovers[index].pass.span.has(second)).map(_ => "{night.date}")
  })
}

test "a pass across midnight is listed once, under its evening" {
  march = month_of(midnight_file, each("2027-03-20", "2027-03-01", "2027-02-18"))
  expect march.listings(at("2027-03-20T23:55:00Z")) == ["2027-03-20"]
  expect march.listings(at("2027-03-21T00:05:00Z")) == ["2027-03-20"]
}

test "a night's passes are the same whenever the month starts" {
  (early, late) = (month_of(backyard_file, "2027-01-01"), month_of(backyard_file, "2027-01-31"))
  expect early.nights[30].flyovers.size > 5
  expect early.nights[30].flyovers.map(index => early.flyovers[index])
    == late.nights[0].flyovers.map(index => late.flyovers[index])
}

test "every visible stretch is in a night that lists it, anywhere on Earth" {
  place = each("40 -105", "-36.8 174.8", "69.6 19", "90 0", "-90 0", "0 180", "0 -180")
  found = month_of(moved(place, "UTC"), each("2027-03-01", "2027-12-01"))
  for index, flyover in found.flyovers {
    for stretch in flyover.pass.stretches.filter(part => part.sight == :visible) {
      for night in found.nights {
        if night.span.overlaps(stretch.span) {
          expect night.flyovers.count(listed => listed == index) == 1
        }
      }
    }
  }
}

test "each satellite is counted once, in whatever order their searches end" {
  _ = month_of(backyard_file, "2027-01-06")
  expect Progress.done() == 3
}

test "a search that's canceled gives no month" {
  expect tasks.cancel_when(() => month_of(backyard_file, "2027-01-06"), () => {}) fails Canceled {}
  expect Progress.done() == 0
}

test "a followed satellite's month is as watching every second finds it, under the strongest drag" {
  set_time_limit(120s)
  (motion, drag) = each(
    ("16.60000000", " .00500000"),
    (" 0.50000000", "-.00500000"),  // It stops, and turns around.
    (" 0.00500000", " .00500000"),
    (" 0.00500000", "-.00500000"),
  )
  set = edited_set([(1, 34, drag), (2, 9, "170.0000"), (2, 53, motion)])
  found = month_of("location 0 0\nzone UTC\nsatellite A catalog=25544", "2027-02-05", set)
  watched = watch(found.yard, found.searched).map(pass => pass.changes)
  expect watched.size > 10
  expect watched == found.flyovers.map(flyover => {
    flyover.pass.stretches.map(stretch => stretch.span.start) + [flyover.pass.span.end]
  })
}
