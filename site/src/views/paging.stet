import fields
import extra/data_table { Footer, Query }

// A table's footer. A short table does without, unless she has chosen pages that are shorter still.
pub view Paging<T: fields.Fields + Owned + Copy>(table: data_table.table<T>) {
  if table.page_count > 1 or table.records.size > (Query {}).page_size { <Footer table={table}/> }
}
