import test_tabs { BrowserTab, css }
import ../rules/books { Book }
import ../rules/example { example_book }
import ../rules/helpers { at }
import ../rules/outages { Outage }
import ../rules/records { Region }
import ./steps { open_book }

with test_tabs

// The example, and more regions that were each down for so many minutes in the first week.
fn example_with(regions: [(Text, Int)]) -> Book {
  var book = example_book()
  for i, (name, minutes) in regions {
    id = 100 + i
    from = at("0{1 + i % 6} 10:00")
    book.save_region(Region { id, name })
    if minutes == 0 { continue }
    span = Span { from, to: Minute(Int(from) + minutes) }
    book.save_outage(Outage { id, title: "Down", span, regions: [id], share: 100 })
  }

  book
}

const five: List<(Text, Int)> = [
  ("Brazil", 28), ("Canada", 35), ("India", 42), ("Japan", 49), ("Kenya", 56),
]

// With the example's, these make twelve. Some end together, and two have long names that begin
// alike.
const nine: List<(Text, Int)> = five + [
  ("Asia Pacific (Singapore)", 56),
  ("Asia Pacific (Sydney)", 45),
  ("Nordics", 0),
  ("us-gov-west-1", 0),
]

test "the lines are named from the highest down, with the allowance in its place among them" {
  tab = open_book(example_with(five))
  expect tab.texts(css(".names li")) == [
    "US East",
    "Kenya",
    "Japan",
    "Allowance, 44.64 min",
    "Europe",
    "India",
    "Canada",
    "Brazil",
    "Asia Pacific",
  ]
  expect tab.attribute(css(".leaders line:nth-child(4)"), "y1") == "38.3"
}

fn stroke_of(tab: BrowserTab, selector: Str) -> List<Text?> {
  ["stroke-dasharray", "stroke-width"].map(name => tab.attribute(css(selector), name))
}

test "each of twelve lines leads to its name, and has a stroke that no other has" {
  tab = open_book(example_with(nine))
  names = tab.texts(css(".names li"))
  var strokes = List<List<Text?>>()
  for series, region in tab.texts(css(".gauge strong")) {
    row = (names.find(region) else panic("every region is named")) + 1
    line = ".series-{series} polyline"
    start = tab.attribute(css(".leaders line:nth-child({row})"), "y1") else ""
    expect (tab.attribute(css(line), "points") else "").ends_with(" 100,{start}")

    stroke = stroke_of(tab, line)
    expect stroke == stroke_of(tab, ".names li:nth-child({row}) .series-{series} line")
    expect not strokes.has(stroke)
    strokes.push(stroke)
  }

  expect strokes.size == 12
}

test "nothing covers a name or the allowance's label, on a desk, on a phone or on paper" {
  set_time_limit(120s)
  regions = each(five, nine + [("A thirteenth region whose name goes on for quite a while", 900)])
  tab = open_book(example_with(regions))
  for (width, is_printing) in [(1280, false), (720, false), (360, false), (700, true)] {
    tab.resize(width, 900)
    tab.set_printing(is_printing)
    expect is_printing or not tab.overflows_horizontally(css("html"))
    labels = tab.bounding_boxes(css(".names span, .week small"))
    lines = tab.bounding_boxes(css(".plot svg, .crossing, .leaders, .sample"))
    for i, box in labels {
      expect not (labels[..i] + lines).any(other => other.overlaps(box))
    }

    // The leaders span the plot's height, and each ends at the middle of its name.
    (plot, leaders) = (tab.bounding_box(css(".plot")), tab.bounding_box(css(".leaders")))
    expect leaders.y == plot.y and leaders.height == plot.height
    for i, name in tab.bounding_boxes(css(".names span")) {
      end = tab.attribute(css(".leaders line:nth-child({i + 1})"), "y2")?.to_float()
        else panic("it has an end")
      expect (plot.y + plot.height * end / 100.0 - (name.y + name.height / 2.0)).abs() < 1.5
    }
  }
}
