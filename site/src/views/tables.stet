// What the page's tables have in common.
import extra/data_table { Query }

// A statement is printed whole, so its tables have all their rows on one page.
pub const one_page = Query { page_size: 1_000_000 }
