// Chooses the graph's labels that have room. Widths here are counted in digits of the labels' font.

// The room that a label needs.
pub data Extent { left: F64, right: F64, row: Int = 0 }

fn are_apart(a: Extent, b: Extent) -> Bool {
  claim if a.left < a.right and b.left < b.right {
    result == not (a.row == b.row and max(a.left, b.left) < min(a.right, b.right))
  }

  a.row != b.row or a.right <= b.left or b.right <= a.left
}

// The indexes of the labels to show. Where two compete, the earlier one wins.
pub fn with_room(labels: [Extent]) -> List<Int> {
  claim every i in result { 0 <= i < labels.size }

  // None is printed over another.
  claim every i in result {
    every j in result { i == j or are_apart(labels[i], labels[j]) }
  }

  // One is only left out if one that's shown is in its way.
  claim every i in 0..labels.size {
    result.has(i) or any j in result { not are_apart(labels[i], labels[j]) }
  }

  var shown = List<Int>()
  for i, label in labels {
    if shown.all(j => are_apart(label, labels[j])) { shown.push(i) }
  }

  shown
}

// Plain text that's centered `x` percent of the way across the graph. It keeps a space beside it,
// so that two numbers don't read as one.
pub fn text_extent(text: Str, x: F64, graph_width: F64) -> Extent {
  (middle, width) = (graph_width * x / 100.0, width_of(text) + 0.5)
  Extent { left: middle - width / 2.0, right: middle + width / 2.0 }
}

// A note is bold and padded, and slides along its post to stay within the graph.
pub fn note_extent(text: Str, x: F64, graph_width: F64, row: Int = 0) -> Extent {
  width = 1.1 * width_of(text) + 2.0
  left = (graph_width - width) * x / 100.0
  Extent { left, right: left + width, row }
}

// An estimate that errs on the wide side.
fn width_of(text: Str) -> F64 {
  var width = 0.0
  for letter in text.chars {
    width += match letter {
      ' ' | '.' | 'f' | 'i' | 'j' | 'l' | 'r' | 't' => 0.7
      'm' | 'A'..='Z' => 1.55
      else => 1.0
    }
  }

  width
}
