// Points and outlines, for the site plan and the charts.

pub data Point { x: F64, y: F64 }

pub fn Point.new(x: F64, y: F64) -> Point { Point { x, y } }

pub fn Point.distance(self, other: Point) -> F64 { (@x - other.x).hypot(@y - other.y) }

pub fn Point.toward(self, other: Point, share: F64) -> Point {
  Point(@x + (other.x - @x) * share, @y + (other.y - @y) * share)
}

pub fn from_pairs(pairs: [(Int, Int)]) -> List<Point> {
  pairs.map(((x, y)) => Point(F64(x), F64(y)))
}

// Whether an outline goes round a point. It counts the turns rather than the crossings, so a lasso
// that overshoots, or goes round twice, still holds what's inside it.
pub fn encloses(outline: [Point], point: Point) -> Bool {
  var turns = 0
  for i, from in outline {
    to = outline[(i + 1) % outline.size]
    side = (to.x - from.x) * (point.y - from.y) - (point.x - from.x) * (to.y - from.y)
    if from.y <= point.y < to.y and side > 0.0 { turns += 1 }
    if to.y <= point.y < from.y and side < 0.0 { turns -= 1 }
  }

  turns != 0
}

pub fn rounded(outline: [Point]) -> List<Point> { cut_corners(cut_corners(cut_corners(outline))) }

fn cut_corners(outline: [Point]) -> List<Point> {
  var points = List<Point>()
  for i, from in outline {
    to = outline[(i + 1) % outline.size]
    points.extend([from.toward(to, 0.25), from.toward(to, 0.75)])
  }

  points
}

// Writes points as an SVG polyline or polygon takes them.
pub fn svg_points(points: [Point]) -> Text {
  points.map(point => "{point.x.to_fixed(1)},{point.y.to_fixed(1)}").join(" ")
}

test "a square holds its middle and nothing outside, drawn either way round or twice" {
  square = from_pairs([(0, 0), (10, 0), (10, 10), (0, 10)])
  for outline in [square, square.reversed(), square.repeat(2)] {
    expect encloses(outline, Point(5.0, 5.0))
    expect not from_pairs([(-1, 5), (11, 5), (5, 11), (-1, 0)])
      .any(point => encloses(outline, point))
  }
}

test "a bay in an outline is outside it" {
  horseshoe = from_pairs([(0, 0), (3, 0), (3, 7), (7, 7), (7, 0), (10, 0), (10, 10), (0, 10)])
  expect encloses(horseshoe, Point(1.0, 7.0)) and not encloses(horseshoe, Point(5.0, 3.0))
}

expect not encloses([], Point(0.0, 0.0))
