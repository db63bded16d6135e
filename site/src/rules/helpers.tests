// Short ways for a test to write its data.
import ./spans { Minute, Span }

// Reads "03 14:02" as that time on 3 December 2026. A whole date may be given in place of the day.
pub fn at(text: Str) -> Minute {
  month = if text.has('-') { "" } else { "2026-12-" }
  Minute.read("{month}{text.replace(" ", "T")}") else panic("that isn't a time")
}

pub fn span(from: Str, to: Str) -> Span { Span { from: at(from), to: at(to) } }
