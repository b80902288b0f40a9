import random
import test_tabs { css }
import ../rules/fixtures { Grid }
import ./helpers { open_with, overlaps }

with test_tabs

// A line, and then a turn of one of several sizes, a kink or a rounded corner.
type Turn = square | sharp | slight | kink | rounded
data Leg { length: Grid, turn: Turn }

// The legs are of very different lengths, so some joints are crowded and some aren't.
fn path_data(legs: [Leg]) -> Text {
  commands = legs.map(leg => {
    (length, radius) = (4 + leg.length * leg.length * leg.length, 1.0 + F64(leg.length) / 70.0)
    match leg.turn {
      :square => "h{length} v5"
      :sharp => "h{length} l-4 5"
      :slight => "h{length} l8 2"
      :kink => "h{length} l9 1"
      :rounded => "h{length} a{radius} {radius} 0 0 1 {radius} {radius} v6"
    }
  })

  "M0 0 {commands.join(" ")} h500 v500"
}

test "no label on the graph is printed over another, at any width or zoom" {
  set_time_limit(120s)
  var dice = random.new(u64(each(0..10)))
  legs = List.filled_by(6, _ => Leg { length: dice.below(10), turn: Turn.all[dice.below(5)] })
  tab = open_with(path_data(legs))
  for _ in 0..2 {
    for width in [1440, 700, 340] {
      tab.resize(width, 900)
      expect overlaps(tab.bounding_boxes(css(".angle, .note, .milestone"))) == 0
    }

    tab.click(css(`.unrolled [aria-label="Zoom in"]`))
  }
}

// A test can't read the page's pixels, so that they pass behind it is checked by eye.
test "an angle's label stays where an accident's post and the magnifier's line cross it" {
  tab = open_with("M0 0 H600 H600.1 V10")
  expect tab.texts(css(".angle")) == ["90°"]
  label = tab.bounding_box(css(".angle"))
  expect [".post", ".plot .sight"].all(it => tab.bounding_box(css(it)).overlaps(label))
}
