import ./space { Point }

const room = Bounds { low: Point { x: 0, y: 0, z: 0 }, high: Point { x: 1000, y: 1000, z: 1000 } }

test "a ball is drawn where it is, and lit from the upper left" {
  var picture = Canvas.new(room)
  picture.add_ball([500.0; 3], 100.0)
  expect picture.at(450, 450) > picture.at(420, 420) and picture.at(380, 450) == nothing
  expect picture.brightness(430, 430) > picture.brightness(470, 470) + 0.2
}

test "the nearer of two balls hides the other, whichever is drawn first" {
  var picture = Canvas.new(room)
  distances = each([F32(0), 200.0], [F32(200), 0.0])
  for distance in distances {
    center = outward.map(n => 500.0 + n * distance)
    picture.add_ball([center[0], center[1], center[2]], 50.0)
  }

  expect picture.at(450, 450).is_near(250.0 * picture.pixels_per_micrometer, 1.0)
}

test "a ball may hang over the edge of the picture" {
  var picture = Canvas.new(room)
  picture.add_ball([1000.0, 1000.0, 0.0], 900.0)
  expect picture.at(size - 1, size - 1) > nothing and picture.at(0, 0) == nothing
}

test "support is blue and the part is orange, whichever is in front" {
  var picture = Canvas.new(room)
  (front, back) = each((Plastic.support, Plastic.part), (Plastic.part, Plastic.support))
  picture.add_ball([630.0, 275.0, 650.0], 20.0, front)
  picture.add_ball([500.0; 3], 100.0, back)
  (palette, pixels) = picture.painted()
  for (x, plastic) in [(450, front), (420, back), (480, back)] {
    at = 3 * Int(pixels[450 * size + x])
    blueness = Int(palette[at + 2]) - palette[at]
    expect if plastic is :support { blueness > 50 } else { blueness < -50 }
  }
}
