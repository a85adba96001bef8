// Reads counts that are copied from a spreadsheet or a CSV file.
import calls
import csv
import unicode
import ../../share/platforms { Platform }
import ../../share/versions { AppVersion, SystemVersion, system_limit }
import ./sheet { Cell, read_customers }

// Each row has a release, a system and a number of customers, and the first may be headings. If any
// row can't be used then none is, since a skipped one could hide stranded customers.
pub fn read_cells(platform: Platform, listed: [AppVersion], text: Str) -> List<Cell> {
  rows = csv.rows(text, separator_of(platform, text)) catch error { fail refusal("{error}") }
  var cells = List<Cell>()
  var first_bare_rows = Map<AppVersion, Int>()
  first = rows.find_where(row => not is_empty(row))
  for index, row in rows {
    if is_empty(row) or (index == first and is_heading(row)) { continue }
    cell = read_row(platform, row) else fail refusal(
      "Row {index + 1} isn't a release, an {platform.label} version and a number."
    )

    if not cell.system.is_plausible() {
      fail refusal(
        "Row {index + 1} has {platform.system_name(cell.system)}, but {system_limit}. The columns have to be in this order: release, {platform.label} version, customers."
      )
    }

    if not listed.has(cell.release) {
      fail refusal(
        "Row {index + 1} has release {cell.release}, which a developer has to list first."
      )
    }

    if cells.any(other => other.is_at(cell.release, cell.system)) {
      fail refusal(
        "Row {index + 1} repeats release {cell.release} on {platform.system_name(cell.system)}."
      )
    }

    if is_bare(row[0]) and not first_bare_rows.has(cell.release) {
      first_bare_rows[cell.release] = index + 1
    }

    cells.push(cell)
  }

  if cells.is_empty() { fail refusal("Paste at least one row of counts.") }
  check_no_lost_zeros(listed, first_bare_rows)
  cells
}

// The guess goes by the headings, whose own commas can mislead it. So it has to read some counts.
fn separator_of(platform: Platform, text: Str) -> csv.Separator {
  guess = csv.guess_separator(text)
  candidates: List<csv.Separator> = [guess, '\t', ';', ',', '|']
  for separator in candidates {
    rows = csv.rows(text, separator) catch _ { continue }
    if rows.any(row => read_row(platform, row) is not none) { return separator }
  }

  guess
}

// Whether a spreadsheet would take this release for a decimal number.
fn is_bare(release: Str) -> Bool {
  not release.lower_ascii().contains("v") and release.bytes.count(byte => byte == '.') == 1
}

// A spreadsheet turns 5.10 into 5.1. A bare 5.10 in the same paste shows that this one didn't.
fn check_no_lost_zeros(listed: [AppVersion], first_bare_rows: Map<AppVersion, Int>) {
  for short, row in first_bare_rows {
    for long in listed {
      if shortens_to(long, short) and not first_bare_rows.has(long) {
        fail refusal(
          "Row {row} has {short}, which a spreadsheet may have shortened from {long}. Write “v{short}” or “v{long}”."
        )
      }
    }
  }
}

fn shortens_to(long: AppVersion, short: AppVersion) -> Bool {
  long != short
    and "{long}".strip_prefix("{short}") is some(rest)
    and rest.bytes.all(byte => byte == '0')
}

fn refusal(message: Str) -> calls.CallError { calls.invalid(message, field: "rows") }

fn is_empty(row: [Text]) -> Bool { row.all(it => it.is_blank()) }

// Only the third may have digits, and then it needs letters too, as in "Active users (30 days)".
fn is_heading(row: [Text]) -> Bool {
  for column, cell in row {
    may_have_digits = column == 2 and cell.chars.any(unicode.is_letter)
    if cell.chars.any(unicode.is_digit) and not may_have_digits { return false }
  }

  true
}

fn read_row(platform: Platform, row: [Text]) -> Cell? {
  [release, system, customers] = row else return none
  if customers.is_blank() { return none }
  (number, name) = (release.trim().lower_ascii(), system.trim().lower_ascii())
  Cell {
    release: try AppVersion.read(number.strip_prefix("v") else number),
    system: try SystemVersion.read(name.strip_prefix(platform.name) else name),
    typed: (try read_customers(customers)).with_commas(),
  }
}
