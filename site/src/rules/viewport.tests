test "a tall picture fills the frame's height, in the middle" {
  viewport = Viewport { size: Dimensions { width: 300, height: 1200 } }
  expect viewport.place_at(0.0, 0.0) == (-810.0, 0.0)
  expect viewport.place_at(1.0, 1.0) == (1110.0, 1200.0)
}

test "any picture fits at first, and each corner can be brought in at single pixels" (
  size: Dimensions,
) {
  var viewport = Viewport { size }
  corners = [Point { x: 0, y: 0 }, Point { x: size.width, y: size.height }]
  expect corners.all(corner => viewport.past_edges(corner, 0.0) == (0.0, 0.0))

  for corner in corners {
    closer = Motion { x: 480.0, y: 300.0, dx: 0.0, dy: 0.0, scale: 1000.0 }
    viewport.zoom = viewport.followed(closer, frame_width, frame_height)
    expect 1.0 / viewport.unit() > 7.999

    (dx, dy) = viewport.past_edges(corner, 60.0)
    toward = Motion { ..closer, dx: -dx, dy: -dy, scale: 1.0 }
    viewport.zoom = viewport.followed(toward, frame_width, frame_height)
    expect viewport.past_edges(corner, 0.0) == (0.0, 0.0)
  }
}
