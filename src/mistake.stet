// A mistake in the yard's file or in a download, which stops the program.

// `file` is none if it goes without saying, and `line` is none if no one line is at fault.
pub data Mistake { file: Text?, line: Int?, message: Text }

// Says where the mistake is, and then what it is.
pub fn Mistake.description(self) -> Text {
  in_file = if @file is some(name) { "{name}: " } else { "" }
  place = if @line is some(number) { "line {number}: " } else { "" }
  in_file + place + @message
}
