// What the app's tables share.
import fields
import extra/data_table { Column, Query }

// For a table whose last rows matter as much as its first, and so shouldn't be on a later page.
pub const long_pages = Query { page_size: 200 }

// A column whose cells the screen draws. It doesn't sort, since the rows' order means something.
pub fn drawn_column(field: Str, label: Str, numeric: Bool = false) -> Column {
  data_table.column(field, label, sortable: false, numeric: numeric, has_data: false)
}

pub fn actions_if(is_offered: Bool) -> List<Column> {
  if is_offered { [data_table.actions_column("Actions", width: 170)] } else { [] }
}

pub view Pager<T: fields.Fields + Owned + Copy>(table: data_table.table<T>) {
  if table.page_count > 1 { <data_table.Footer table={table}/> }
}
