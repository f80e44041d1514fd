// A shaded picture of many small balls, seen from the front, the right and above. It keeps only how
// near the nearest thing at each pixel is and what it's made of, and works out the lighting from
// that.

import ./floats { dot }
import ./png
import ./printer { Plastic }
import ./space { Bounds }

pub const size = 900
const border = 24
const nothing = -F32.infinity()

// `nearness` is in pixels, like the other two directions of the picture.
pub type Canvas {
  center: [F32; 3],
  pub readonly pixels_per_micrometer: F32,
  nearness: List<F32>,
  plastics: List<Plastic>,
}

// The directions of the picture's right, its bottom and its viewer.
const rightward: [F32; 3] = [0.866, 0.5, 0.0]
const downward: [F32; 3] = [0.25, -0.433, -0.866]
const outward: [F32; 3] = [0.433, -0.75, 0.5]

// Makes a picture that has room for everything within the bounds.
pub fn Canvas.new(bounds: Bounds) -> Canvas {
  Bounds { low, high } = bounds
  sides = [F32(high.x - low.x), F32(high.y - low.y), F32(high.z - low.z)]
  width = shadow(sides, rightward)
  height = shadow(sides, downward)
  Canvas {
    center: [F32(low.x + high.x) / 2.0, F32(low.y + high.y) / 2.0, F32(low.z + high.z) / 2.0],
    pixels_per_micrometer: F32(size - 2 * border) / max(width, height),
    nearness: List.filled(size * size, nothing),
    plastics: List.filled(size * size, Plastic.part),
  }
}

// Returns how far a box with these sides extends in a direction.
fn shadow(sides: [F32; 3], along: [F32; 3]) -> F32 {
  dot(sides, [along[0].abs(), along[1].abs(), along[2].abs()])
}

// The center and the radius are in micrometers. A ball is always drawn large enough to be seen.
pub fn Canvas.add_ball(edit self, center: [F32; 3], radius: F32, plastic: Plastic = :part) {
  scale = @pixels_per_micrometer
  from_center = [
    (center[0] - @center[0]) * scale,
    (center[1] - @center[1]) * scale,
    (center[2] - @center[2]) * scale,
  ]

  x = dot(from_center, rightward) + F32(size / 2)
  y = dot(from_center, downward) + F32(size / 2)
  near = dot(from_center, outward)
  reach = max(radius * scale, 0.8)
  for row in pixel(y - reach)..pixel(y + reach) {
    for column in pixel(x - reach)..pixel(x + reach) {
      bulge = reach * reach - (F32(column) - x).powi(2) - (F32(row) - y).powi(2)
      edit nearest = @nearness[row * size + column]
      if bulge >= 0.0 and near + reach > nearest and near + bulge.sqrt() > nearest {
        nearest = near + bulge.sqrt()
        @plastics[row * size + column] = plastic
      }
    }
  }
}

fn pixel(position: F32) -> Int { (position + 1.0).to_int_clamped(0, size) }

pub fn Canvas.png(self) -> List<u8> {
  (palette, pixels) = @painted()
  png.encode(size, palette, pixels)
}

// Returns a palette, and each pixel's color in it. Color 0 is the background. The part has all the
// rest, unless there's support to share them with.
fn Canvas.painted(self) -> (List<u8>, List<u8>) {
  shown = if @plastics.has(:support) { Plastic.all[..] } else { Plastic.all[..1] }
  shades = 255 / shown.size
  var palette: List<u8> = [246, 244, 240]
  for plastic in shown {
    for shade in 1..=shades { palette.extend(color(plastic, shade * 255 / shades)) }
  }

  pixels = List.filled_by(size * size, at => if @nearness[at] == nothing {
    u8(0)
  } else {
    shade = (F32(shades) * @brightness(at % size, at / size)).to_int_clamped(1, shades)
    u8(Int(@plastics[at]) * shades + shade)
  })

  (palette, pixels)
}

// The part runs from brown through orange to cream, and support from navy to sky blue.
fn color(plastic: Plastic, level: Int) -> [u8; 3] {
  strong = u8(min(40 + level * 11 / 10, 255))
  (medium, weak) = (u8(16 + level * 3 / 4), u8(10 + level * level / 520))
  match plastic {
    :part => [strong, medium, weak]
    :support => [weak, medium, strong]
  }
}

fn Canvas.at(self, x: Int, y: Int) -> F32 {
  if 0 <= x < size and 0 <= y < size { @nearness[y * size + x] } else { nothing }
}

// A surface is lit from the upper left, and darkened by whatever stands in front of it nearby.
fn Canvas.brightness(self, x: Int, y: Int) -> F32 {
  normal = [-@slope(x, y, 1, 0), -@slope(x, y, 0, 1), 1.0]
  lit = max(dot(normal, [-0.45, -0.6, 0.66]) / dot(normal, normal).sqrt(), 0.0)

  // Opposite neighbors are averaged, so that a flat surface doesn't darken itself.
  var blocked: F32 = 0.0
  for distance in [3, 8, 18] {
    for (dx, dy) in [(distance, 0), (0, distance), (distance, distance), (distance, -distance)] {
      rise = (@at(x + dx, y + dy) + @at(x - dx, y - dy)) / 2.0 - @at(x, y)
      blocked += (rise / F32(distance)).clamp(0.0, 1.0) / 12.0
    }
  }

  (0.25 + 0.75 * lit) * (1.0 - 0.75 * blocked)
}

// Averages the slope in one direction over a small patch, leaving out jumps to other surfaces.
fn Canvas.slope(self, x: Int, y: Int, dx: Int, dy: Int) -> F32 {
  var total: F32 = 0.0, count: F32 = 0.0
  for row in y - 2..=y + 2 {
    for column in x - 2..=x + 2 {
      step = @at(column + dx, row + dy) - @at(column, row)
      if step.abs() < 5.0 and (@at(column, row) - @at(x, y)).abs() < 10.0 {
        total += step
        count += 1.0
      }
    }
  }

  if count == 0.0 { 0.0 } else { total / count }
}
