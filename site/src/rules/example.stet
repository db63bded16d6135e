// A made-up month, which a first visit shows. It has a case of each rule.
import json
import ./books { Book }

const text: Str = embed "example.json"

pub fn example_book() -> Book {
  json.try_decode<Book>(text) else panic("the example is a valid book")
}
