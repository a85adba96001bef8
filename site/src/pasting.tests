// Returns the cells that were read, or else the refusal.
fn outcome(text: Str) -> Text {
  listed = [AppVersion { major: 4 }, AppVersion { major: 5, minor: 10 }]
  cells = read_cells(:android, listed, text) catch error { return copy error.message }
  cells.map(cell => "{cell.release}/{cell.system}={cell.typed}").join(" ")
}

test "rows are read from a spreadsheet or a CSV file, with or without headings" {
  text = each(
    "4.0\t8\t1,200\n5.10\t12\t7\n",
    "Release,System,Customers\r\n4,Android 8,\"1,200\"\r\n\r\n5.10,android 12,7",
    "4.0;8;1 200\n5.10;12;7\n;;",
  )

  expect outcome(text) == "4.0/8=1,200 5.10/12=7"
}

test "a row that can't be used stops the paste, even if it's the first" {
  row = each(
    "4.0\tiOS 15\t3",
    "4.0\t8",
    "4.0\t8\t",
    "4.0\t8\t1.5",
    "unknown\t8\t3",
    "4.0\t8\t1\t200",
  )
  expect outcome("{row}\n4.0\t9\t1") == "Row 1 isn't a release, an Android version and a number."
}

test "an unlisted release, a repeat and an empty paste are each explained" {
  expect outcome("4,8,1\n5.1,9,1") == "Row 2 has release 5.1, which a developer has to list first."
  expect outcome("4,8,1\n4.0,8.0,2") == "Row 2 repeats release 4.0 on Android 8."
  expect outcome(each("", "Release,System,Customers")) == "Paste at least one row of counts."
}
