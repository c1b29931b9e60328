test "zooming keeps the same place under the pointer" {
  var camera = Camera(1200, 750)
  before = camera.place_under(500, 400)
  camera.follow(Motion { x: 500, y: 400, scale: 2 })
  expect (camera.place_under(500, 400) - before).length() < 0.01
  expect camera.shown().size.y.is_near(75, 0.01)

  (x, y) = camera.pixel_of(before)
  expect x.is_near(500, 0.1) and y.is_near(400, 0.1)
}

test "the window never shows anything beyond the valley, its apron and its sky" (
  width: u16,
  height: u16,
  moves: List<(i16, i16, u8)>,
) {
  var camera = Camera(F64(width) + 1, F64(height) + 1)
  for (dx, dy, zoom) in moves {
    camera.follow(Motion { x: 0, y: 0, dx: F64(dx), dy: F64(dy), scale: (F64(zoom) + 1) / 16 })
  }

  (top_left, bottom_right) =
    (camera.place_under(0, 0), camera.place_under(camera.width, camera.height))
  expect top_left.x > -0.1 and top_left.y > -44.1
  expect bottom_right.x < 320.1 and bottom_right.y < 172.1
}
