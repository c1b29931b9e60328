fn pieces(first: Int, count: Size) -> List<Track> {
  List.filled_by(count, k => Track {
    from: Vec2.zero(),
    to: vec2(1, 0),
    laid_at: F32(first + k),
    depth: 1,
  })
}

test "when the ring is full, new tracks take the places of the oldest" {
  var laid = Laid()
  laid.add(pieces(0, capacity - 1))
  laid.add(pieces(capacity - 1, 3))
  times = laid.pieces.items().map(piece => piece.laid_at.to_int_clamped())
  expect times[..3] == [capacity, capacity + 1, 2] and times.last() == capacity - 1
}

test "a track fades, and is gone after six minutes" {
  track = pieces(100, 1)[0]
  expect track.strength(Dusk(100, 1)) == 1 and track.strength(Dusk(280, 1)) == 0.5
  expect track.strength(Dusk(460, 1)) == 0
}
