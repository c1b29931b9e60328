import shading { vec2 }

test "ice is quicker than snow, and a hill is slower" {
  across_lake = Path.through([vec2(137, 58), vec2(167, 58)])
  over_hill = Path.through([vec2(228, 36), vec2(258, 36)])
  expect across_lake.length.is_near(30, 0.01) and over_hill.length.is_near(30, 0.01)
  expect across_lake.miles() == 21
  expect over_hill.miles() > 50
}

test "half the work gets a team less than halfway when the hill comes first" {
  downhill = Path.through([vec2(243, 36), vec2(283, 36)])
  expect downhill.distance_after(0) == 0
  expect downhill.distance_after(0.5) < 18
  expect downhill.distance_after(1).is_near(40, 0.01)
}

test "a point is found by its distance along the path" {
  path = Path.through([vec2(10, 10), vec2(10, 40)])
  expect (path.point_at(12.5) - vec2(10, 22.5)).length() < 0.01
  expect path.point_at(-5) == vec2(10, 10) and path.point_at(99) == vec2(10, 40)
  expect (path.direction_at(99) - vec2(0, 1)).length() < 0.01
  expect path.distance_to(vec2(14, 25)).is_near(4, 0.01)
}

test "any scribble becomes a path with the same ends" (first: (u8, u8), rest: List<(u8, u8)>) {
  line = ([first] + rest).map(((x, y)) => vec2(F32(x), F32(y)))
  path = Path.through(line)
  expect path.points.first() == line.first() and path.points.last() == line.last()
  expect path.point_at(path.distance_after(0.5)).is_finite()
}
