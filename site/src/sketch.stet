// The geometry of a sketch map. Lengths are in grid steps of 100 m unless they say otherwise.
import /share/grid { Grid }

pub const size = 300.0  // The map's width and height, in its own units.
const margin = 36.0

pub data Step { east: Int, north: Int }
pub data Point { x: F64, y: F64 }

// What sets a stop apart, on its card and on the map. Only its setter sees the last two.
pub table Mark | label: Str {
  closed       | "Closed"
  added        | "Not published yet"
  reopened     | "Reopens when you publish"
}

// The path goes round a pin that's bypassed.
pub data Pin { grid: Grid, mark: Mark? = none, is_bypassed: Bool = false }

// `square` is the side of a ruled square, and `scale` is the map's units for each grid step.
pub data Sketch { points: List<Point>, scale: F64, square: Int }

// Grid numbers start again every 100 km, so 998 to 002 is a short way.
pub fn step_between(from: Grid, to: Grid) -> Step {
  Step { east: shortest(to / 1000 - from / 1000), north: shortest(to % 1000 - from % 1000) }
}

fn shortest(difference: Int) -> Int { (difference + 500).floor_mod(1000) - 500 }

pub fn Step.text(self) -> Text {
  length = F64(@east * @east + @north * @north).sqrt().round()
  if length == 0.0 { return "in the same square" }
  distance = if length < 10.0 {
    "{length.to_fixed(0)}00 m"
  } else {
    "{(length / 10.0).to_fixed(1)} km"
  }

  "{distance} {@direction()}"
}

// The nearest of eight compass points. They meet at a slope of about 5 in 12.
fn Step.direction(self) -> Text {
  up = if @north.abs() * 12 < @east.abs() * 5 { "" } else if @north > 0 { "north" } else { "south" }
  across = if @east.abs() * 12 < @north.abs() * 5 {
    ""
  } else if @east > 0 {
    "east"
  } else {
    "west"
  }

  "{up}{across}"
}

// Centers the stops on the map, with north at the top.
pub fn Sketch.new(grids: [Grid]) -> Sketch {
  steps = grids.map(number => step_between(grids[0], number))
  (west, east) = extent(steps.map(step => step.east))
  (south, north) = extent(steps.map(step => step.north))
  span = max(4, max(east - west, north - south))
  scale = (size - 2.0 * margin) / F64(span)
  points = steps.map(step => Point {
    x: size / 2.0 + scale * (F64(step.east) - F64(west + east) / 2.0),
    y: size / 2.0 - scale * (F64(step.north) - F64(south + north) / 2.0),
  })

  Sketch { points, scale, square: if span <= 20 { 1 } else if span <= 200 { 10 } else { 100 } }
}

fn extent(numbers: [Int]) -> (Int, Int) { (numbers.min() else 0, numbers.max() else 0) }
