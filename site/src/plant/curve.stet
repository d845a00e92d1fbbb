// The shape of a stem, as a cubic Bézier curve.
import shading { Vec2, saturate }

pub data Curve { start: Vec2, first_bend: Vec2, second_bend: Vec2, end: Vec2 }

// A curve is measured as this many straight pieces.
const pieces = 12

// The curve that sets off in one direction and arrives in another.
pub fn Curve.between(start: Vec2, leaving: Vec2, end: Vec2, arriving: Vec2) -> Curve {
  reach = (end - start).length() / 3
  Curve { start, first_bend: start + leaving * reach, second_bend: end - arriving * reach, end }
}

// t runs from 0 at the start to 1 at the end.
pub fn Curve.at(self, t: F32) -> Vec2 {
  u = 1 - t
  @start * (u * u * u)
    + @first_bend * (3 * u * u * t)
    + @second_bend * (3 * u * t * t)
    + @end * (t * t * t)
}

pub fn Curve.heading(self, t: F32) -> Vec2 { (@at(t + 0.01) - @at(t - 0.01)).normalize_or_zero() }

fn Curve.corner(self, k: Int) -> Vec2 { @at(F32(k) / pieces) }

pub fn Curve.length(self) -> F32 {
  var length: F32 = 0
  for k in 0..pieces { length += (@corner(k + 1) - @corner(k)).length() }
  length
}

// Where a curve comes nearest to a point, and how near that is.
pub data Approach { t: F32, distance: F32 }

pub fn Curve.nearest_to(self, point: Vec2) -> Approach {
  var t: F32 = 0, nearest = (point - @start).length(), start = @start
  for k in 0..pieces {
    end = @corner(k + 1)
    distance = distance_to_line(point, start, end)
    if distance < nearest {
      (t, nearest) = ((F32(k) + along_line(point, start, end)) / pieces, distance)
    }

    start = end
  }

  Approach { t, distance: nearest }
}

pub fn distance_to_line(point: Vec2, start: Vec2, end: Vec2) -> F32 {
  (point - start.mix(end, along_line(point, start, end))).length()
}

fn along_line(point: Vec2, start: Vec2, end: Vec2) -> F32 {
  saturate((point - start).dot(end - start) / max((end - start).length_squared(), 0.0001))
}
