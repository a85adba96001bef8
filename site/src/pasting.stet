// Reads counts that are copied from a spreadsheet or a CSV file.
import calls
import csv
import ../../share/platforms { Platform }
import ../../share/versions { AppVersion, SystemVersion }
import ./sheet { Cell, read_customers }

// Each row has a release, a system and a number of customers, and the first may be headings. If any
// row can't be used then none is, since a skipped one could hide stranded customers.
pub fn read_cells(platform: Platform, listed: [AppVersion], text: Str) -> List<Cell> {
  rows = csv.rows(text, csv.guess_separator(text)) catch error { fail refusal("{error}") }
  var cells = List<Cell>()
  for index, row in rows {
    if row.all(it => it.is_blank()) or (index == 0 and is_heading(row)) { continue }
    cell = read_row(platform, row) else fail refusal(
      "Row {index + 1} isn't a release, an {platform.label} version and a number."
    )

    if not listed.has(cell.release) {
      fail refusal(
        "Row {index + 1} has release {cell.release}, which a developer has to list first."
      )
    }

    if cells.any(other => other.is_at(cell.release, cell.system)) {
      fail refusal(
        "Row {index + 1} repeats release {cell.release} on {platform.system_name(cell.system)}."
      )
    }

    cells.push(cell)
  }

  if cells.is_empty() { fail refusal("Paste at least one row of counts.") }
  cells
}

fn refusal(message: Str) -> calls.CallError { calls.invalid(message, field: "rows") }

fn is_heading(row: [Text]) -> Bool { not row.any(it => it.bytes.any(byte => byte.is_digit())) }

fn read_row(platform: Platform, row: [Text]) -> Cell? {
  [release, system, customers] = row else return none
  if customers.is_blank() { return none }
  name = system.trim().lower_ascii()
  Cell {
    release: try AppVersion.read(release),
    system: try SystemVersion.read(name.strip_prefix(platform.name) else name),
    typed: (try read_customers(customers)).with_commas(),
  }
}
