import ./helpers/samples { edited_set }

// Each set is a download of its own, named by its position.
fn catalog_of(files: [Text]) -> Catalog {
  var sets = List<ElementSet>()
  for index, file in files { sets.append(download.parse("file{index}", file)) }
  Catalog(sets)
}

// Returns the file whose set is chosen, or else the mistake.
fn choice(files: [Text]) -> Text {
  chosen = catalog_of(files).choose("25544") catch e {
    return "{e.file else ""} {e.line else 0}: {e.message}"
  }

  chosen?.line.file else "none"
}

fn dated(epoch: Str) -> Text { edited_set([(1, 19, epoch)]) }

test "the latest epoch is chosen, wherever it comes and across the turn of the century" {
  older = [dated("99365.00000000"), dated("57001.00000000"), dated("27006.49999999")]
  position = each(0..=3)
  expect choice(older[..position] + [dated("27006.50000000")] + older[position..])
    == "file{position}"
}

test "another satellite's set is never chosen" {
  other = edited_set([(1, 3, "25545"), (2, 3, "25545"), (1, 19, "27009")])
  expect choice([other]) == "none" and choice([other, edited_set([])]) == "file1"
}

test "sets that share the latest epoch have to give the same orbit" {
  (line, column, text) = each(
    (1, 43, "1"),
    (2, 16, "2"),
    (2, 25, "1"),
    (2, 33, "1"),
    (2, 42, "1"),
    (2, 51, "1"),
    (2, 63, "3"),
  )
  pair = [edited_set([]), edited_set([(line, column, text)])].list()
  expect choice(each(pair, pair.reversed()))
    == "file1 1: this set has the same epoch as the one at line 1 of file0, but a different orbit"
  expect choice(pair + [dated("27007")]) == "file2"
}

test "a copy is fine, even if it's numbered or padded differently" {
  renumbered = edited_set([(1, 65, "1000"), (2, 64, "10001"), (2, 9, "051")])
  expect choice([edited_set([]), edited_set([]), renumbered]).size == "file0".size
}

test "only the chosen set has to be suitable, and an older one never stands in for it" {
  flaw = each((2, 27, "7000000"), (1, 34, " .00600000"), (2, 9, "O"), (2, 53, "17"))
  expect choice([edited_set([flaw]), dated("27007")]) == "file1"
  expect choice([dated(each("27005", "27006")), edited_set([flaw])]).starts_with("file1 {flaw.0}: ")
}

test "a set whose epoch can't be read is pointed out, since it may be the latest" {
  expect choice([edited_set([]), dated("27OO7")]).starts_with("file1 1: can't read the epoch")
}

test "the first night may be 30 days from the epoch's date in UTC, whatever its time of day" {
  set = dated(each("27006.00000000", "27006.99999999"))
  chosen = catalog_of([set]).choose("25544") else panic("it's there")
  (first, is_fine) =
    each(("2026-12-06", false), ("2026-12-07", true), ("2027-02-05", true), ("2027-02-06", false))
  chosen.check_date("ISS", Date.parse(first) else panic("it's a date")) catch e {
    expect not is_fine and e.line == 1
    expect e.message
      == "this set's epoch, 2027-01-06, is 31 days from the first night, {first}, so ISS needs a set from nearer that date"
    return
  }

  expect is_fine
}
