// The shapes of the districts, on a chart that's 1000 units wide and 600 high.
import ../rules/island { District }

pub type Point = (Int, Int)

// Districts that touch have two corners in common.
fn corners(district: District) -> List<Point> {
  match district {
    :nubbin => [
      (778, 135), (805, 70), (880, 38), (958, 72), (978, 165), (935, 252), (845, 258), (782, 205),
    ]
    :soggy => [
      (635, 315), (770, 318), (850, 335), (915, 400), (895, 490), (820, 552), (720, 572),
      (640, 540),
    ]
    :gull => [
      (268, 62), (275, 300), (120, 312), (48, 268), (24, 175), (42, 85), (110, 40), (195, 38),
    ]
    :smug => [(268, 62), (340, 28), (440, 22), (520, 55), (520, 295), (385, 310), (275, 300)]
    :wallow => [(385, 310), (520, 295), (635, 315), (640, 540), (560, 574), (465, 578), (385, 548)]
    :crumpet => [
      (520, 55), (600, 32), (700, 48), (778, 135), (782, 205), (770, 318), (635, 315), (520, 295),
    ]
    :grumble => [
      (120, 312), (275, 300), (385, 310), (385, 548), (290, 575), (180, 560), (105, 500),
      (135, 425), (88, 372),
    ]
  }
}

// Where a district's marker stands.
pub table center(district: District) -> Point {
  :nubbin  => (880, 150)
  :soggy   => (768, 440)
  :gull    => (150, 172)
  :smug    => (396, 165)
  :wallow  => (512, 440)
  :crumpet => (645, 178)
  :grumble => (252, 438)
}

// The district's outline, as an SVG path.
pub fn outline(district: District) -> Text {
  points = corners(district).map(((x, y)) => (F64(x), F64(y)))
  var path = "M {points[0].0} {points[0].1}"
  for i, from in points {
    add_ragged_line(edit path, from, points[(i + 1) % points.size], 3)
  }

  "{path} Z"
}

// Bends the line at its middle, and then does the same to each half. The bend depends only on where
// the middle is, so two neighbors draw the same border although they go along it in opposite ways.
fn add_ragged_line(edit path: Text, from: (F64, F64), to: (F64, F64), depth: Int) {
  if depth == 0 { return path.add(" L {to.0.to_fixed(1)} {to.1.to_fixed(1)}") }

  (x, y) = ((from.0 + to.0) / 2.0, (from.1 + to.1) / 2.0)
  reach = 0.08 * ((to.0 - from.0).abs() + (to.1 - from.1).abs())
  middle = (x + reach * (x * 1.7 + y * 3.1).sin(), y + reach * (x * 2.9 - y * 1.3).sin())
  add_ragged_line(edit path, from, middle, depth - 1)
  add_ragged_line(edit path, middle, to, depth - 1)
}
