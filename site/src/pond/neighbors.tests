import shading { vec2 }

test "the grid finds the same fish as measuring to each" (
  points: List<(i8, i8)>,
  x: i8,
  y: i8,
  radius: u8,
) {
  // The scale takes some of the fish beyond the edge of the grid.
  places = points.map(point => vec2(F32(point.0), F32(point.1)) * 1.5)
  center = vec2(F32(x), F32(y)) * 1.5
  expected = List
    .filled_by(places.size, fish => fish)
    .filter(fish => (places[fish] - center).length_squared() <= F32(radius) * F32(radius))
  expect Neighbors(places).within(F32(radius), center).sorted() == expected
}
