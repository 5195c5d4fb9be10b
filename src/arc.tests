import ./helpers/samples { midnight_file, month_of, parked_file }
import ./helpers/values { at }

test "an arc across midnight is whole, and peaks overhead" {
  march = month_of(midnight_file, "2027-03-20")
  owl = Arc(march, march.nights[0], march.nights[0].flyovers[3])
  expect owl.is_whole and owl.peak == at("2027-03-21T00:00:00Z")
  expect owl.changes.first()?.second == owl.span.start
  expect owl.changes.last()?.second == owl.span.end
}

// At an equinox, the Earth's shadow covers a geostationary satellite for about 70 minutes.
test "a satellite that never sets is shown a night at a time, and isn't said to rise or set" {
  (first, index) = each(("2027-03-20", 0), ("2027-02-18", 30))
  march = month_of(parked_file, first)
  parked = Arc(march, march.nights[index], 0)
  expect not parked.is_whole and parked.span == march.nights[index].span
  expect parked.changes.map(change => change.after) == [:visible, :shadowed, :visible, :twilight]
  expect parked.stretches[2].span.size() / clock.minute == 69
}
