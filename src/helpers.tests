import time

// Returns the second that an RFC 3339 time names.
pub fn at(text: Str) -> Int {
  (time.parse(text) else panic("not a time: {text}")).seconds()
}

pub fn is_near(value: F64, expected: F64, tolerance: F64 = 0.000001) -> Bool {
  (value - expected).abs() <= tolerance
}
