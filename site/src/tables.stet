// What the app's tables share.
import extra/data_table { Column }

// A column whose cells the screen draws. It doesn't sort, since the rows' order means something.
pub fn drawn_column(field: Str, label: Str, numeric: Bool = false) -> Column {
  data_table.column(field, label, sortable: false, numeric: numeric, has_data: false)
}
