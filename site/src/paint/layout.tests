test "on every frame, the 17% of the shot that notices.css lays the notices over is below the wall" {
  frame = each(Frame.all)
  expect shot(frame).bottom() - wall_area(frame).bottom() >= 0.17 * shot(frame).height
}
