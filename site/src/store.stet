// The book, which is saved in the browser. Other files change it only through this one.
import storage
import ./rules/example { example_book }
import ./rules/spans { Month }
import ./rules/statements { Statement }

live saved = storage.slot("book", example_book(), area: :unsent)

pub live book = @saved.value
pub live statement = Statement(@book)

pub fn show_month(month: Month) { @saved.change(book => book.month = month) }
