// A table with a row for each release and a column for each phone system.
import fields
import extra/data_table { Column }
import ../../share/platforms { Platform }
import ../../share/versions { AppVersion, SystemVersion }
import ./tables { Pager, drawn_column }

pub data MatrixRow { release: AppVersion }

pub MatrixRow is fields.Fields

// The newest release is at the top, and the oldest system on the left. Either list may have
// repeats, and be in any order.
pub view Matrix(
  platform: Platform,
  label: Str,
  releases: List<AppVersion>,
  systems: List<SystemVersion>,
  square: view(AppVersion, SystemVersion),
) {
  live rows = rows_for(releases)
  live columns = columns_for(platform, systems)
  var query = tables.long_pages
  live table =
    data_table.table(@rows, row => "{row.release}", @columns, @query, on.query: @query = value)

  <MatrixTable table={@table} label={label} square={square}/>
  <Pager table={@table}/>
}

// One page of a Matrix or a FieldMatrix.
pub view MatrixTable(
  table: data_table.table<MatrixRow>,
  label: Str,
  square: view(AppVersion, SystemVersion),
) {
  <data_table.Table table={table} label={label} cards={false} class="matrix pin-first">
    // A `cell` given straight to the table would hold `square` twice, which a build refuses.
    view body() {
      for index, row in table.page key row.id {
        <data_table.TableRow table={table} index={index} row={row}>
          view cell(record, field) {
            if SystemVersion.read(field) is some(system) {
              square(record.release, system)
            } else {
              <strong>"{record.release}"</strong>
            }
          }
        </data_table.TableRow>
      }
    }
  </data_table.Table>
}

pub fn rows_for(releases: [AppVersion]) -> List<MatrixRow> {
  in_order(releases).reversed().map(release => MatrixRow { release })
}

pub fn columns_for(platform: Platform, systems: [SystemVersion]) -> List<Column> {
  var columns: List<Column> = [drawn_column("release", "Release")]
  for system in in_order(systems) {
    columns.push(drawn_column("{system}", platform.system_name(system), numeric: true))
  }

  columns
}

fn in_order<T: Ordered + Equal + Copy + Owned>(items: [T]) -> List<T> {
  var distinct = List<T>()
  for item in items.sorted() {
    if distinct.last() != item { distinct.push(item) }
  }

  distinct
}
