// The line that a trail follows over the land.
import shading { Vec2, mix, saturate }
import ./terrain

const rough_spacing: F32 = 1.5

// The points are evenly spaced along `length`. `efforts` has the miles of open snow that it's worth
// to reach each one.
pub type Path { pub readonly points: List<Vec2>, pub readonly length: F32, efforts: List<F32> }
  where points.size >= 2 and efforts.size == points.size

// A smooth path that follows a line of any shape, and has exactly the same ends.
pub fn Path.through(line: [Vec2]) -> Path {
  require not line.is_empty()

  var rough = evenly_spaced(line)
  for _ in 0..6 {
    for k in 1..rough.size - 1 {
      rough[k] = rough[k].mix((rough[k - 1] + rough[k + 1]) / 2, 0.6)
    }
  }

  points = evenly_spaced(rough)
  var efforts: List<F32> = [0]
  for k in 1..points.size {
    going = terrain.going(points[k].mix(points[k - 1], 0.5))
    efforts.push(efforts[k - 1] + (points[k] - points[k - 1]).length() * going)
  }

  Path { points, length: length_of(points), efforts }
}

pub fn Path.between(start: Vec2, via: [Vec2], end: Vec2) -> Path {
  var line: List<Vec2> = [start]
  line.extend(via)
  line.push(end)
  Path.through(line)
}

fn length_of(line: [Vec2]) -> F32 {
  var length: F32 = 0
  for k in 1..line.size { length += (line[k] - line[k - 1]).length() }
  length
}

fn evenly_spaced(line: [Vec2]) -> List<Vec2> {
  length = length_of(line)
  steps = (length / rough_spacing).round().to_int_clamped(1, 10_000)
  spacing = length / F32(steps)
  var points: List<Vec2> = [line[0]], passed: F32 = 0
  for k in 1..line.size {
    stretch = (line[k] - line[k - 1]).length()
    while points.size < steps and F32(points.size) * spacing < passed + stretch {
      points.push(line[k - 1].mix(line[k], (F32(points.size) * spacing - passed) / stretch))
    }

    passed += stretch
  }

  points.push(line[line.size - 1])
  points
}

// What the whole path is worth in miles of open snow.
pub fn Path.miles(self) -> Int { @effort().round().to_int_clamped(1, 100_000) }

fn Path.effort(self) -> F32 { @efforts[@efforts.size - 1] }

fn Path.spacing(self) -> F32 { @length / F32(@points.size - 1) }

// How far along a team is when it has done this share of the work. It gains ground quickly on ice,
// and slowly on a hill.
pub fn Path.distance_after(self, share: F32) -> F32 {
  effort = saturate(share) * @effort()
  k = @efforts.partition_point(so_far => so_far < effort).clamp(1, @efforts.size - 1)
  part = (effort - @efforts[k - 1]) / max(@efforts[k] - @efforts[k - 1], 0.001)
  mix(F32(k - 1), F32(k), part) * @spacing()
}

// Beyond either end, this is that end.
pub fn Path.point_at(self, distance: F32) -> Vec2 {
  steps = distance / max(@spacing(), 0.001)
  k = steps.to_int_clamped(0, @points.size - 2)
  @points[k].mix(@points[k + 1], saturate(steps - F32(k)))
}

pub fn Path.direction_at(self, distance: F32) -> Vec2 {
  inside = distance.clamp(0, @length)
  (@point_at(inside + 1) - @point_at(inside - 1)).normalize_or_zero()
}

// The position in `points` of the one that's nearest to a place.
pub fn Path.nearest(self, at: Vec2) -> Size {
  var best: Size = 0
  for k, point in @points {
    if (point - at).length_squared() < (@points[best] - at).length_squared() { best = k }
  }

  best
}

pub fn Path.distance_to(self, at: Vec2) -> F32 { (@points[@nearest(at)] - at).length() }
