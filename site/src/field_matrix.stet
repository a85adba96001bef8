// A Matrix whose squares are the fields of a form.
//
// Sending a form takes Stet a time that grows with the square of its fields: about three seconds
// for 5,000, and minutes for 25,000. So a very large one is drawn in short pages.
import extra/data_table { Query }
import extra/data_table/pagination { Pagination }
import ../../share/platforms { Platform }
import ../../share/versions { AppVersion, SystemVersion }
import ./matrix { MatrixTable }
import ./tables { Pager }

const most_fields_on_usual_page = 5_000
const fields_on_short_page = 2_500

pub view FieldMatrix(
  platform: Platform,
  label: Str,
  releases: List<AppVersion>,
  systems: List<SystemVersion>,
  square: view(AppVersion, SystemVersion),
) {
  live rows = matrix.rows_for(releases)
  live columns = matrix.columns_for(platform, systems)
  live short_page = short_page_for(@rows.size, @columns.size - 1)
  var asked = tables.long_pages
  live query = Query { ..@asked, page_size: @short_page else @asked.page_size }
  live table =
    data_table.table(@rows, row => "{row.release}", @columns, @query, on.query: @asked = value)

  <MatrixTable table={@table} label={label} square={square}/>
  if @short_page is none {
    <Pager table={@table}/>
  } else {
    // The usual pager would offer longer pages.
    <div class="row short-pages">
      <small class="muted">
        "Showing {@table.page.size} of {@rows.size.with_noun("release", "releases")}"
      </small>
      <Pagination
        class="end"
        page={@table.page_number}
        page_count={@table.page_count}
        on.change={@table.show(@asked.with_page(value))}
      />
    </div>
  }
}

// Returns the rows to a page, if the usual page would have too many fields.
fn short_page_for(row_count: Int, system_count: Int) -> Int? {
  usual_rows = min(row_count, tables.long_pages.page_size)
  if usual_rows * system_count <= most_fields_on_usual_page { return none }
  max(1, fields_on_short_page / system_count)
}
