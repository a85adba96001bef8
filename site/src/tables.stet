// What the app's tables share.
import extra/data_table { Column }

// A column whose cells the screen draws. It doesn't sort, since the rows' order means something.
pub fn drawn_column(field: Str, label: Str, numeric: Bool = false) -> Column {
  data_table.column(field, label, sortable: false, numeric: numeric, has_data: false)
}

pub fn actions_if(is_offered: Bool) -> List<Column> {
  if is_offered { [data_table.actions_column("Actions", width: 170)] } else { [] }
}
