// A table with a row for each release and a column for each phone system.
import fields
import extra/data_table { Column, Query }
import extra/data_table/pagination { Pagination }
import ../../share/platforms { Platform }
import ../../share/versions { AppVersion, SystemVersion }
import ./tables { Pager, drawn_column }

data MatrixRow { release: AppVersion }

MatrixRow is fields.Fields

// The newest release is at the top, and the oldest system on the left. Either list may have
// repeats, and be in any order. `has_fields` says that each square is a field of a form.
pub view Matrix(
  platform: Platform,
  label: Str,
  releases: List<AppVersion>,
  systems: List<SystemVersion>,
  has_fields: Bool = false,
  square: view(AppVersion, SystemVersion),
) {
  live rows = in_order(releases).reversed().map(release => MatrixRow { release })
  live columns = columns_for(platform, systems)
  live short_page = if has_fields { short_page_for(@rows.size, @columns.size - 1) } else { none }
  var asked = tables.long_pages
  live query = Query { ..@asked, page_size: @short_page else @asked.page_size }
  live table =
    data_table.table(@rows, row => "{row.release}", @columns, @query, on.query: @asked = value)

  <data_table.Table table={@table} label={label} cards={false} class="matrix pin-first">
    // A `cell` given straight to the table would hold `square` twice, which a build refuses.
    view body() {
      for index, row in @table.page key row.id {
        <data_table.TableRow table={@table} index={index} row={row}>
          view cell(record, field) {
            if SystemVersion.read(field) is some(system) {
              square(record.release, system)
            } else {
              <strong>"{record.release}"</strong>
            }
          }
        </data_table.TableRow>
      }
    }
  </data_table.Table>
  if @short_page is none {
    <Pager table={@table}/>
  } else {
    // The usual pager would offer longer pages.
    <div class="row short-pages">
      <small class="muted">
        "Showing {@table.page.size} of {@rows.size.with_noun("release", "releases")}"
      </small>
      <Pagination
        class="end"
        page={@table.page_number}
        page_count={@table.page_count}
        on.change={@table.show(@asked.with_page(value))}
      />
    </div>
  }
}

// Sending a form takes Stet a time that grows with the square of its fields: about three seconds
// for 5,000, and minutes for 25,000. Returns the rows to a page, if the usual page has too many.
fn short_page_for(row_count: Int, system_count: Int) -> Int? {
  if min(row_count, tables.long_pages.page_size) * system_count <= 5_000 { return none }
  max(1, 2_500 / system_count)
}

fn columns_for(platform: Platform, systems: [SystemVersion]) -> List<Column> {
  var columns: List<Column> = [drawn_column("release", "Release")]
  for system in in_order(systems) {
    columns.push(drawn_column("{system}", platform.system_name(system), numeric: true))
  }

  columns
}

fn in_order<T: Ordered + Equal + Copy + Owned>(items: [T]) -> List<T> {
  var distinct = List<T>()
  for item in items.sorted() {
    if distinct.last() != item { distinct.push(item) }
  }

  distinct
}
