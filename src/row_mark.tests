import tzdata
import ./clock { hour }
import ./helpers/values { at }

test "an amount is written in the units that it has" {
  expect [3600, -3600, 1800, -5400, 2670, 0].map(amount => RowMark.add(amount).label())
    == ["+1h", "-1h", "+30m", "-1h30m", "+44m30s", ""]
}

test "a clock change counts if it's in the ruler's last second, and not if it's just past it" {
  london = tzdata.load("Europe/London") else panic("it's a zone")
  change = at("2027-10-31T01:00:00Z")
  expect find(london, Span { start: change - hour, end: change }, 1) == :add(-hour)
  expect find(london, Span { start: change - hour, end: change + 1 }, 1) == :varies
  expect find(london, Span { start: change, end: change + hour }, -1) == :add(hour)
  expect find(london, Span { start: change - 1, end: change + hour }, -1) == :varies
}
