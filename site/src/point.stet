// Points and angles for the drawings. Angles are in degrees, clockwise from straight up.
import math { pi }

pub data Point { x: F64, y: F64 }

pub fn Point.new(x: F64, y: F64) -> Point { Point { x, y } }

pub fn Point.plus(self, other: Point) -> Point { Point(@x + other.x, @y + other.y) }

pub fn Point.distance_to(self, other: Point) -> F64 { (other.x - @x).hypot(other.y - @y) }

pub fn Point.bearing_to(self, other: Point) -> F64 {
  (other.x - @x).atan2(@y - other.y) * 180.0 / pi
}

// The point as it's written in a path or a transform.
pub fn Point.svg(self) -> Text { "{@x.to_fixed(1)} {@y.to_fixed(1)}" }

pub fn polar(radius: F64, degrees: F64) -> Point {
  radians = degrees * pi / 180.0
  Point(radius * radians.sin(), -radius * radians.cos())
}

// A circle, as a piece of a path.
pub fn ring(x: F64, y: F64, radius: F64) -> Text {
  half = "a{radius} {radius} 0 1 0"
  "M{x - radius} {y} {half} {2.0 * radius} 0 {half} {-2.0 * radius} 0"
}
