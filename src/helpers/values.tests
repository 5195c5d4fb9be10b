// Short ways to write and compare the values that tests expect.
import colors { ColorSupport }
import time
import extra/tui { Color, Run, Style }

// Returns the second that an RFC 3339 time names.
pub fn at(text: Str) -> Int {
  (time.parse(text) else panic("not a time: {text}")).seconds()
}

pub fn is_near(value: F64, expected: F64, tolerance: F64 = 0.000001) -> Bool {
  (value - expected).abs() <= tolerance
}

// Whether a terminal that has just these colors can tell the two apart.
pub fn look_different(one: Color, other: Color, support: ColorSupport) -> Bool {
  sent =
    [one, other].map(color => tui.format_runs([Run { text: "x", style: Style { color } }], support))
  sent[0] != sent[1]
}
