import ../../share/versions { app }

fn outcome(text: Str) -> Text { outcome_with(["4.0", "5.10"], text) }

// Returns the cells that were read, or else the refusal.
fn outcome_with(releases: List<Text>, text: Str) -> Text {
  listed = releases.map(it => app(it))
  cells = read_cells(:android, listed, text) catch error { return copy error.message }
  cells.map(cell => "{cell.release}/{cell.system}={cell.typed}").join(" ")
}

test "rows are read from a spreadsheet or a CSV file, with or without headings" {
  text = each(
    "4.0\t8\t1,200\n5.10\t12\t7\n",
    "Release,System,Customers\r\n4,Android 8,\"1,200\"\r\n\r\n5.10,android 12,7",
    "4.0;8;1 200\n5.10;12;7\n;;",
  )

  expect outcome(text) == "4.0/8=1,200 5.10/12=7"
}

test "a row that can't be used stops the paste, even if it's the first" {
  row = each(
    "4.0\tiOS 15\t3",
    "4.0\t8",
    "4.0\t8\t",
    "4.0\t8\t1.5",
    "unknown\t8\t3",
    "4.0\t8\t1\t200",
  )
  expect outcome("{row}\n4.0\t9\t1") == "Row 1 isn't a release, an Android version and a number."
}

test "an unlisted release, a repeat and an empty paste are each explained" {
  expect outcome("4,8,1\n5.1,9,1") == "Row 2 has release 5.1, which a developer has to list first."
  expect outcome("4,8,1\n4.0,8.0,2") == "Row 2 repeats release 4.0 on Android 8."
  expect outcome(each("", "Release,System,Customers")) == "Paste at least one row of counts."
}

test "a misread order of columns is refused" {
  expect outcome("Release,Customers,System\n4.0,1200,8")
    == "Row 2 has Android 1200, but a phone system's first number is at most 99. The columns have to be in this order: release, Android version, customers."
  expect outcome("4.0,99.1,8") == "4.0/99.1=8"
}

test "a misread 5.10 is refused, unless the paste shows which release is meant" {
  both: List<Text> = ["5.1", "5.10"]
  expect outcome_with(both, "5.1,12,300")
    == "Row 1 has 5.1, which a spreadsheet may have shortened from 5.10. Write “v5.1” or “v5.10”."
  for text in ["v5.1,12,300", "5.1.0,12,300"] { expect outcome_with(both, text) == "5.1/12=300" }
  expect outcome_with(both, "V5.10,12,300") == "5.10/12=300"
  expect outcome_with(both, "5.1,12,300\n5.10,12,40") == "5.1/12=300 5.10/12=40"
  expect outcome_with(["5.1"], "5.1,12,300") == "5.1/12=300"
}
