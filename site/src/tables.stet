// What the short tables share.
import extra/data_table { Query }

// Shows every row at once, in the order given, with each column as wide as it needs.
pub fn in_one_page(row_count: Int) -> Query { Query { page_size: max(row_count, 1) } }
