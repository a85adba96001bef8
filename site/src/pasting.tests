import ../../share/versions { app }

fn outcome(text: Str) -> Text { outcome_with(["4.0", "5.10"], text) }

// Returns the cells that were read, or else the refusal.
fn outcome_with(releases: List<Text>, text: Str) -> Text {
  listed = releases.map(it => app(it))
  cells = read_cells(:android, listed, text) catch error { return copy error.message }
  cells.map(cell => "{cell.release}/{cell.system}={cell.typed}").join(" ")
}

test "rows are read from a spreadsheet or a CSV file, with or without headings" {
  text = each(
    "4.0\t8\t1,200\n5.10\t12\t7\n",
    "Release,System,Customers\r\n4,Android 8,\"1,200\"\r\n\r\n5.10,android 12,7",
    "4.0;8;1 200\n5.10;12;7\n;;",
  )

  expect outcome(text) == "4.0/8=1,200 5.10/12=7"
}

test "a row that can't be used stops the paste, even if it's the first" {
  row = each(
    "4.0\tiOS 15\t3",
    "4.0\t8",
    "4.0\t8\t",
    "4.0\t8\t1.5",
    "unknown\t8\t3",
    "4.0\t8\t1\t200",
  )
  expect outcome("{row}\n4.0\t9\t1") == "Row 1 isn't a release, an Android version and a number."
}

test "an unlisted release, a repeat and an empty paste are each explained" {
  expect outcome("4,8,1\n5.1,9,1") == "Row 2 has release 5.1, which a developer has to list first."
  expect outcome("4,8,1\n4.0,8.0,2") == "Row 2 repeats release 4.0 on Android 8."
  expect outcome(each("", "Release,System,Customers")) == "Paste at least one row of counts."
}

test "a misread order of columns is refused" {
  expect outcome("Release,Customers,System\n4.0,1200,8")
    == "Row 2 has Android 1200, but a phone system's first number is at most 99. The columns have to be in this order: release, Android version, customers."
  expect outcome("4.0,99.1,8") == "4.0/99.1=8"
}

test "a misread 5.10 is refused, unless the paste shows which release is meant" {
  both: List<Text> = ["5.1", "5.10"]
  expect outcome_with(both, "5.1,12,300")
    == "Row 1 has 5.1, which a spreadsheet may have shortened from 5.10. Write “v5.1” or “v5.10”."
  for text in ["v5.1,12,300", "5.1.0,12,300"] { expect outcome_with(both, text) == "5.1/12=300" }
  expect outcome_with(both, "V5.10,12,300") == "5.10/12=300"
  expect outcome_with(both, "5.1,12,300\n5.10,12,40") == "5.1/12=300 5.10/12=40"
  expect outcome_with(["5.1"], "5.1,12,300") == "5.1/12=300"
}

test "any trailing zeros may have been lost, and only a bare release shows that they weren't" {
  (short, long) = each(("5.2", "5.20"), ("5.1", "5.100"), ("5.10", "5.100"), ("5.12", "5.120"))
  text: Text = "{each("v{long}", "{long}.0")},9,1\n {short} ,12,3\n{short},13,3"
  expect outcome_with([short, long], text).starts_with("Row 2 has {short}, which a spreadsheet")
}

test "a release that only looks like a longer one is accepted" {
  listed: List<Text> = ["5.0", "50.0", "5.1", "5.11", "6.10", "5.10.1", "5.1.1", "5.1.10"]
  expect outcome_with(listed, "5,9,1\n5.1,9,2\n5.1.1,9,3") == "5.0/9=1 5.1/9=2 5.1.1/9=3"
}

// Each release, and what a spreadsheet makes of it.
const shortenings: List<(Text, Text)> = [
  ("5.0", "5"), ("5.1", "5.1"), ("5.10", "5.1"), ("5.100", "5.1"), ("5.2", "5.2"), ("5.20", "5.2"),
  ("5.11", "5.11"), ("6.10", "6.1"), ("5.10.1", "5.10.1"),
]

data Meant { is_listed: Bool, is_counted: Bool, has_letter: Bool }

test "a paste is read as it was meant, or not at all" (meant: [Meant; 9], is_swapped: Bool) {
  var listed = List<Text>(), rows = List<Text>(), lettered = List<Text>(), truth = List<Text>()
  for i, (release, shortened) in shortenings {
    if not meant[i].is_listed { continue }
    listed.push(release)
    if not meant[i].is_counted { continue }
    written: Text = if meant[i].has_letter { "v{release}" } else { shortened }
    rows.push(if is_swapped { "{written},300,{i}" } else { "{written},{i},300" })
    lettered.push("v{release},{i},300")
    truth.push("{release}/{i}=300")
  }

  if rows.is_empty() { return }
  found = outcome_with(listed, rows.join("\n"))
  expect found == truth.join(" ") or found.starts_with("Row ")
  expect outcome_with(listed, lettered.join("\n")) == truth.join(" ")
}

test "the headings may have digits in the third, and an empty row above them" {
  above = each("", "\t\t\n")
  third = each("Customers", "Active users (30 days)", "28-day users", "Customers, 1 March 2027")
  expect outcome("{above}Release\tAndroid\t{third}\n4.0\t8\t100") == "4.0/8=100"
}

test "a first row that fits the rule for headings is passed over, whatever it means" {
  expect outcome("Unknown\tUnknown\tabout 100\n4.0\t8\t100") == "4.0/8=100"
}

test "commas in a heading aren't taken for the separator" {
  expect outcome("Release\tAndroid\tUsers, active, 1 March, 2027\n4.0\t8\t1,200") == "4.0/8=1,200"
}

test "a first row of faulty counts isn't taken for headings" {
  row = each("4.0\t8\t1OO", "v4.0\tAndroid 8\tmany", "Unknown\tUnknown\t100", "４.０\t８\t１００")
  expect outcome("{row}\n4.0\t9\t1") == "Row 1 isn't a release, an Android version and a number."
}

// ## Any first row

// What a cell may hold, sorted by hand. None of these is a listed release.
type Content = blank | words | number | both

table samples(content: Content) -> List<Text> {
  :blank  => ["", " "]
  :words  => ["Release", "Users, active, on any phone, in all", "用户", "a; b; c; d", "#"]
  :number => ["100", "1,200", "7.1", "(30)", "１００"]
  :both   => ["v7.1", "Active users (30 days)", "Users, active, 1 March, 2027", "30日間", "1OO"]
}

data Sample { content: Content, choice: u8 }

fn Sample.text(self) -> Text {
  texts = samples(@content)
  copy texts[Int(@choice) % texts.size]
}

fn row_text(cells: List<Text>, separator: Str) -> Text {
  cells.map(it => if it.contains(separator) { Text("\"{it}\"") } else { copy it }).join(separator)
}

test "only headings are passed over, and only in the first row that isn't empty" (
  first: [Sample; 3],
  extra: Sample?,
  is_below_counts: Bool,
) {
  separator = each("\t", ",", ";")
  empty_rows = each(0..3)
  cells = first.map(it => it) + if extra is some(it) { [copy it] } else { List<Sample>() }
  var rows = List.filled(empty_rows, row_text(["", "", ""], separator))
  if is_below_counts { rows.push(row_text(["4.0", "7", "5"], separator)) }
  rows.push(row_text(cells.map(it => it.text()), separator))
  number = rows.size
  rows.push(row_text(["4.0", "8", "1,200"], separator))
  found = outcome(rows.join("\n"))

  has_counts = cells.count(it => it.content is :number | :both) > Int(first[2].content is :both)
  if cells.all(it => it.content is :blank) or not (has_counts or is_below_counts) {
    expect found == if is_below_counts { "4.0/7=5 4.0/8=1,200" } else { "4.0/8=1,200" }
  } else {
    expect found.starts_with("Row {number} ")
  }
}
