import ./helpers/samples { backyard_file, edited_set, month_of }
import ./helpers/watcher { watch }

test "each satellite is counted once, in whatever order their searches end" {
  _ = month_of(backyard_file, "2027-01-06")
  expect Progress.done() == 3
}

test "a search that's canceled gives no month" {
  expect tasks.cancel_when(() => month_of(backyard_file, "2027-01-06"), () => {}) fails Canceled {}
  expect Progress.done() == 0
}

test "a followed satellite's month is as watching every second finds it, under the strongest drag" {
  set_time_limit(120s)
  (motion, drag) = each(
    ("16.60000000", " .00500000"),
    (" 0.50000000", "-.00500000"),  // It stops, and turns around.
    (" 0.00500000", " .00500000"),
    (" 0.00500000", "-.00500000"),
  )
  set = edited_set([(1, 34, drag), (2, 9, "170.0000"), (2, 53, motion)])
  found = month_of("location 0 0\nzone UTC\nsatellite A catalog=25544", "2027-02-05", set)
  watched = watch(found.yard, found.searched).map(pass => pass.changes)
  expect watched.size > 10
  expect watched == found.flyovers.map(flyover => {
    flyover.pass.stretches.map(stretch => stretch.span.start) + [flyover.pass.span.end]
  })
}
