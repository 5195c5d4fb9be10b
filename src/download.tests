import ./helpers/samples { sets_file, with_checksum, with_lines }

// Returns each set's first line and its catalog number, or else the mistake.
fn outcome(contents: [u8]) -> Text {
  sets = parse("sets.txt", contents) catch e {
    return "{e.file else ""} {e.line else 0}: {e.message}"
  }

  sets.map(set => "{set.first.number}={set.first.catalog_number()}").join(" ")
}

const all_sets = "2=25544 4=25544 7=27386 10=40296"

fn line(number: Int) -> Str { sets_file.lines()[number - 1] }

test "sets are found with or without titles, whatever ends their lines" {
  expect outcome(sets_file.replace("\n", each("\n", "\r\n", "   \n", " \t\r\n"))) == all_sets
  expect outcome(sets_file.trim()) == all_sets
  expect outcome(sets_file.replace("\n", "\n \n")) == "3=25544 7=25544 13=27386 19=40296"
  expect outcome("\u{feff}{line(2)}\n{line(3)}") == "1=25544"
}

test "a title may start with a digit, and needn't be UTF-8" {
  title = each("1KUNS-PF", "2021-050D", "1 HOPE SAT", "2 B", "0 1998-067XY", "x".repeat(69))
  expect outcome(with_lines(sets_file, 6, 6, [title])) == all_sets
  expect outcome(sets_file.bytes.replace("ENVISAT", [0xd8, 'R'])) == all_sets
}

test "a catalog number has one spelling" {
  (first, second, plain) =
    each(("00005", "    5", "5"), ("A0005", "a0005", "A0005"), ("00000", "    0", "0"))
  lines = [line(2).replace("25544", first), line(3).replace("25544", second)].map(with_checksum)
  expect outcome(lines.join("\n")) == "1={plain}"
}

test "damage is reported with its line" {
  expect outcome(sets_file.replace("62.8000", "62.9000"))
    == "sets.txt 11: the checksum is 8, but should be 9"
  expect outcome(with_lines(sets_file, 3, 3, [line(3) + "0"]))
    == "sets.txt 3: the line's length is 70, not 69"
  expect outcome(with_lines(sets_file, 3, 3, [line(8)]))
    == "sets.txt 3: the catalog number is 27386, but its partner's is 25544"
  expect outcome(with_lines(sets_file, 4, 4, [with_checksum("3" + line(4)[1..])]))
    == "sets.txt 4: expected a set's line to start with 1 or 2"
}

test "a line without its partner is the one that's blamed" {
  (removed, blamed) = each((2, 2), (3, 2), (4, 4), (5, 4), (7, 7), (8, 7), (10, 10), (11, 10))
  expect outcome(with_lines(sets_file, removed, removed, []))
    .starts_with("sets.txt {blamed}: the line has no partner")
  expect outcome(with_lines(sets_file, 3, 3, ["ISS", line(3)]))
    .starts_with("sets.txt 2: the line has no partner")
}

test "a download with no sets is refused" {
  expect outcome(each("", "\n", "No GP data found\n")) == "sets.txt 0: it has no element sets"
}

test "a download that's cut off anywhere in a set is refused" {
  start = sets_file.cut_text("1 40296").0.size
  for size in start + 1..sets_file.trim().size {
    expect outcome(sets_file[..size]).starts_with("sets.txt 1")
  }
}

test "a set isn't taken for two titles if both of its lines are damaged alike" {
  (prefix, dropped) = each((" ", 0), ("\t", 0), ("> ", 0), ("", 1), ("", 2))
  damaged = sets_file.replace(line(2), prefix + line(2)[dropped..])
  expect outcome(damaged.replace(line(3), prefix + line(3)[dropped..]))
    .starts_with("sets.txt 2: the line's length")
}

test "any one wrong digit is caught" {
  number = each(2, 3, 4, 5, 7, 8, 10, 11)
  for at, byte in line(number).bytes {
    digit = byte.to_digit(10) else continue
    for step in 1..10 {
      wrong = "{line(number)[..at]}{(digit + step) % 10}{line(number)[at + 1..]}"
      expect outcome(with_lines(sets_file, number, number, [wrong]))
        .starts_with("sets.txt {number}: the checksum")
    }
  }
}

test "stray bytes are passed over or refused, and never panic" (stray: List<u8>) {
  answer = outcome(concat([sets_file, each("", "1 ", "2 2"), stray]))
  expect answer == all_sets or answer.starts_with("sets.txt ")
}
