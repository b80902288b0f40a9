// Distances along a contour. On a closed one they go round, so the start is no obstacle.

pub type Extent = Int where 1 <= it <= 1 << 60

pub data Ruler { length: Extent, is_closed: Bool }

// A part of a contour that doesn't cross its start.
pub data Stretch { from: Int, to: Int }

pub fn Stretch.length(self) -> Int { @to - @from }

// On a closed contour, the end is the start, and is called 0.
pub fn Ruler.has(self, distance: Int) -> Bool {
  0 <= distance and (if @is_closed { distance < @length } else { distance <= @length })
}

// Where a cursor lands that's sent to this distance, which may be past either end.
pub fn Ruler.place(self, distance: Int) -> Int {
  claim @has(result)
  claim if @has(distance) { result == distance }

  if @is_closed { distance.floor_mod(@length) } else { distance.clamp(0, @length) }
}

// What lies between two cursors. On a closed contour that's the way forward from `a` to `b`, which
// comes in two parts if it crosses the start.
pub fn Ruler.between(self, a: Int, b: Int) -> List<Stretch> {
  require @has(a), @has(b)
  claim every part in result { 0 <= part.from <= part.to <= @length }
  claim result.sum(part => part.length()) == @span(a, b)

  if @is_closed and b < a {
    return [Stretch { from: a, to: @length }, Stretch { from: 0, to: b }]
  }

  [Stretch { from: min(a, b), to: max(a, b) }]
}

// The distance along the contour between two cursors.
pub fn Ruler.span(self, a: Int, b: Int) -> Int {
  require @has(a), @has(b)

  // Going that far from the first cursor reaches the second, without a whole lap.
  claim if @is_closed { 0 <= result < @length and @place(a + result) == b }
  claim if not @is_closed { result == (b - a).abs() }

  if not @is_closed { (b - a).abs() } else if b < a { @length - a + b } else { b - a }
}

// Where a cursor is once the contour is reversed.
pub fn Ruler.mirror(self, distance: Int) -> Int {
  require @has(distance)

  @place(@length - distance)
}

// A measurement of a closed shape doesn't depend on where its outline happens to start.
pub proof fn the_start_makes_no_difference(ruler: Ruler, a: Int, b: Int, start: Int) {
  require ruler.is_closed, ruler.has(a), ruler.has(b), ruler.has(start)
  claim ruler.span(ruler.place(a - start), ruler.place(b - start)) == ruler.span(a, b)
}

pub proof fn both_ways_round_make_a_lap(ruler: Ruler, a: Int, b: Int) {
  require ruler.is_closed, ruler.has(a), ruler.has(b), a != b
  claim ruler.span(a, b) + ruler.span(b, a) == ruler.length
}

pub proof fn reversing_keeps_the_span(ruler: Ruler, a: Int, b: Int) {
  require ruler.has(a), ruler.has(b)
  claim ruler.span(ruler.mirror(b), ruler.mirror(a)) == ruler.span(a, b)
}
