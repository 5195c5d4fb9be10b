// Finds the two-line element sets in a download, and refuses it if any of them is damaged.
import ./mistake { Mistake }

const line_width = 69

// One of a set's two lines, and where it was found.
pub type Line { pub readonly file: Text, pub readonly number: Int, pub readonly text: List<u8> }
  claim @text.size == 69 and has_right_checksum(@text)

pub type ElementSet { pub readonly first: Line, pub readonly second: Line }
  claim @first.text[0] == '1' and @second.text[0] == '2'
  claim @first.catalog_number() == @second.catalog_number()

// The last column is the last digit of the sum of the other digits, with a minus sign as 1.
spec fn has_right_checksum(text: [u8]) -> Bool {
  text.size == 69 and Int(text[68]) - 48 == text[..68].sum(worth) % 10
}

spec fn worth(byte: u8) -> Int {
  if '0' <= byte <= '9' { Int(byte) - 48 } else if byte == '-' { 1 } else { 0 }
}

// Returns the sets in the order that they're given.
pub fn parse(file: Str, contents: [u8]) -> List<ElementSet> {
  var sets = List<ElementSet>(), waiting: Line? = none
  for index, padded in (contents.strip_prefix("\u{feff}") else contents).lines() {
    text = padded.trim_end()
    if text.is_empty() { continue }
    if is_title(text) {
      if waiting is some(first) { fail first.lacks_partner() }
      continue
    }

    line = Line(file, index + 1, text)
    if waiting.take() is some(first) {
      sets.push(ElementSet(first, line))
    } else if line.text[0] == '1' {
      waiting = line
    } else {
      fail line.lacks_partner()
    }
  }

  if waiting is some(first) { fail first.lacks_partner() }
  if sets.is_empty() {
    fail Mistake { file, line: none, message: "it has no element sets" }
  }

  sets
}

// A title can start with a digit, as 1KUNS-PF does. But a set's line that has been cut, indented or
// has lost its start mustn't pass for one, or an older set would be used without a word.
fn is_title(text: [u8]) -> Bool {
  (start, rest) = text.trim_start().cut(' ')
  is_numbered = (start == "1" or start == "2")
    and (rest is none or rest is some(after) and after.trim_start().first_items(2).any(u8.is_digit))
  not is_numbered and text.count(u8.is_digit) <= line_width / 2
}

fn Line.new(file: Str, number: Int, text: [u8]) -> Line {
  if text.size != line_width {
    fail Mistake {
      file,
      line: number,
      message: "the line's length is {text.size}, not {line_width}",
    }
  }

  due = text[..line_width - 1].sum(checksum_value) % 10
  if text[line_width - 1].to_digit(10) != due {
    given = text[line_width - 1..].utf8_lossy()
    fail Mistake { file, line: number, message: "the checksum is {given}, but should be {due}" }
  }

  if not text.starts_with("1 ") and not text.starts_with("2 ") {
    fail Mistake { file, line: number, message: "expected a set's line to start with 1 or 2" }
  }

  Line { file, number, text }
}

fn checksum_value(byte: u8) -> Int {
  if byte == '-' { 1 } else { byte.to_digit(10) else 0 }
}

fn ElementSet.new(take first: Line, take second: Line) -> ElementSet {
  require first.text[0] == '1'

  if second.text[0] != '2' { fail first.lacks_partner() }
  (own, partners) = (second.catalog_number(), first.catalog_number())
  if own != partners {
    fail second.mistake("the catalog number is {own}, but its partner's is {partners}")
  }

  ElementSet { first, second }
}

// Columns count from 1 and include `last`, as they do in the format's definition.
pub fn Line.columns(self, first: Int, last: Int) -> [u8] { @text[first - 1..last] }

pub fn Line.catalog_number(self) -> Text { plain_number(@columns(3, 7).trim_start()) }

// Gives each catalog number one spelling, with no leading zeros and any letter as a capital.
pub fn plain_number(written: [u8]) -> Text {
  zeros = written.skip(0, "0")
  if zeros > 0 and zeros == written.size { return "0" }
  written[zeros..].upper_ascii().utf8_lossy()
}

pub fn Line.mistake(self, message: Str) -> Mistake {
  Mistake { file: @file, line: @number, message }
}

fn Line.lacks_partner(self) -> Mistake {
  missing = if @text[0] == '1' { "second line after it" } else { "first line before it" }
  @mistake("the line has no partner, since its set has no {missing}")
}
