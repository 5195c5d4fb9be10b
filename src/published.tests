import ./helpers/samples { edited_set }
import ./helpers/values { at, is_near }

fn figures(edits: [(Int, Int, Str)]) -> Figures {
  Figures(download.parse("sets.txt", edited_set(edits))[0])
}

fn complaint(line: Int, column: Int, text: Str) -> Text {
  _ = figures([(line, column, text)]) catch e { return "{e.line else 0}: {e.message}" }
  "accepted"
}

test "a set gives a circular orbit" {
  given = figures([]).elements()
  expect is_near(given.altitude, 416.927513) and is_near(given.phase, 360.1)
  expect given.inclination == 51.6391 and given.node == 305.2 and given.drag == 0.0001665
  expect given.epoch == F64(at("2027-01-06T12:00:00Z"))
}

test "the drag figure has a sign, and may have a zero before its point" {
  (text, drag) =
    each(("-.00000154", -0.00000154), ("+.00000154", 0.00000154), ("0.00000154", 0.00000154))
  expect figures([(1, 34, text)]).drag == drag
}

test "years 57 to 99 are in the 1900s, and an epoch keeps its fraction of a second" {
  (text, expected) = each(
    ("57001.00000000", "1957-01-01T00:00:00Z"),
    ("99365.99999999", "1999-12-31T23:59:59.999136Z"),
    ("70  1.10000000", "1970-01-01T02:24:00Z"),
    ("00060.50000001", "2000-02-29T12:00:00.000864Z"),
    ("56366.75000000", "2056-12-31T18:00:00Z"),
  )
  expect figures([(1, 19, text)]).epoch == time.parse(expected)
}

test "an epoch's day has to be in its year" {
  text = each("27000.99999999", "27366.00000000", "28367.00000000", "27-01.00000000")
  expect complaint(1, 19, text) == "1: the epoch's day, {text[2..]}, isn't in its year"
}

test "each field is accepted up to the end of its range, and refused past it" {
  (line, column, good, bad, message) = each(
    (1, 34, " .00500000", " .00500001", "drag figure must be from -0.005 to 0.005, not .00500001"),
    (1, 34, "-.00500000", "-.00500001", "drag figure must be from -0.005 to 0.005, not -.00500001"),
    (2, 9, "180.0000", "180.0001", "inclination must be from 0 to 180, not 180.0001"),
    (2, 9, "  0.0000", " -0.0001", "inclination must be from 0 to 180, not -0.0001"),
    (2, 18, "360.0000", "360.0001", "node must be from 0 to 360"),
    (2, 18, "  0.0000", " -0.0001", "node must be from 0 to 360"),
    (2, 27, "0100000", "0100001", "eccentricity is 0.0100001,"),
    (2, 35, "360.0000", "360.0001", "argument of perigee must be from 0 to 360"),
    (2, 35, "  0.0000", " -0.0001", "argument of perigee must be from 0 to 360"),
    (2, 44, "360.0000", "360.0001", "mean anomaly must be from 0 to 360"),
    (2, 44, "  0.0000", " -0.0001", "mean anomaly must be from 0 to 360"),
    (2, 53, "16.65250000", "16.65270000", "altitude must be from 100 to 1500000, not 99.9"),
    (2, 53, " 0.00469600", " 0.00469500", "altitude must be from 100 to 1500000, not 15001"),
    (2, 53, " 1.00000000", " 0.00000000", "mean motion must be from"),
    (2, 53, " 1.00000000", "-1.00000000", "mean motion must be from"),
  )
  expect complaint(line, column, good) == "accepted"
  expect complaint(line, column, bad).starts_with("{line}: the {message}")
}

test "a letter in any of a set's figures is pointed out" {
  (line, first) = each((1, 18), (2, 8))
  letter = each("O", "e")
  for column in first..=68 {
    expect complaint(line, column, letter).starts_with("{line}: can't read the ")
  }
}

test "a field that's blank, split or out of its columns isn't guessed at" {
  (line, column, text, title) = each(
    (1, 33, "-0.00016650", "drag figure"),
    (1, 34, "          ", "drag figure"),
    (1, 21, "006 5", "epoch"),
    (2, 8, "151.63910", "inclination"),
    (2, 27, "0.00050", "eccentricity"),
    (2, 27, "5000   ", "eccentricity"),
    (2, 27, "-005000", "eccentricity"),
    (2, 53, "        nan", "mean motion"),
  )
  expect complaint(line, column, text).starts_with("{line}: can't read the {title} in columns")
}

test "the figures that aren't used may be blank" {
  expect complaint(1, 44, " ".repeat(25)) == "accepted" and complaint(2, 64, "     ") == "accepted"
}

type Column = Int where 8 <= it <= 68

test "any digits are accepted or blamed, and never panic" (column: Column, digits: Int) {
  (line, text) = (each(1, 2), "{digits}".first_bytes(69 - column))
  answer = complaint(line, column, text)
  expect answer == "accepted" or answer.starts_with("{line}: ")
}
