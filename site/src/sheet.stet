// What an analyst has typed in the grid of counts, before it's saved.
import calls
import ../../share/platforms { Platform }
import ../../share/versions { AppVersion, SystemVersion }
import ../../src/state { Customers, Line }

// A square that hasn't been touched has no Cell.
pub data Cell { release: AppVersion, system: SystemVersion, typed: Text }

pub fn Cell.is_at(self, release: AppVersion, system: SystemVersion) -> Bool {
  @release == release and @system == system
}

pub fn cells_of(lines: [Line]) -> List<Cell> {
  lines.map(line => Cell {
    release: line.release,
    system: line.system,
    typed: line.customers.with_commas(),
  })
}

pub fn with_cell(cells: [Cell], cell: Cell) -> List<Cell> {
  cells.filter(other => not other.is_at(cell.release, cell.system)) + [cell]
}

// Commas or spaces may set off the thousands. "1.200" and "1,20" are refused, since they mean
// different numbers in different countries. A blank is 0.
pub fn read_customers(typed: Str) -> Customers? {
  if typed.is_blank() { return 0 }
  spaced = typed.replace("\u{a0}", " ").replace("\u{202f}", " ").trim().replace(",", " ")
  parts = spaced.split(' ').list()
  is_grouped = 1 <= parts[0].size <= 3 and parts[1..].all(part => part.size == 3)
  if parts.size > 1 and not is_grouped { return none }
  Customers.of(try parts.join("").parse_digits(10))
}

// A spreadsheet's cells are copied with tabs or line ends between them.
pub fn has_several_figures(pasted: Str) -> Bool {
  pasted.replace("\r", "\t").replace("\n", "\t").split('\t').list().count(it => not it.is_blank())
    > 1
}

// This leaves out what can't be read, so it's only for a running total.
pub fn total_so_far(cells: [Cell]) -> Int {
  cells.sum(cell => Int(read_customers(cell.typed) else 0))
}

pub fn lines_of(platform: Platform, cells: [Cell]) -> List<Line> {
  var lines = List<Line>()
  for cell in cells {
    customers = read_customers(cell.typed) else {
      place = "release {cell.release} on {platform.system_name(cell.system)}"
      fail calls.invalid("“{cell.typed}” isn't a number of customers. Check {place}.")
    }

    if customers > 0 {
      lines.push(Line { release: cell.release, system: cell.system, customers })
    }
  }

  lines
}
