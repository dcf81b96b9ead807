// Paints one frame of the roadside, from the back to the front.
import browser
import ../rules/game { Game }
import ./desert
import ./frame
import ./layout { Area }
import ./shapes { Pen }

pub fn paint(pen: Pen, game: Game, seconds: F64) {
  seen = aim(pen, layout.shot(game.wall.frame))
  desert.paint(pen, seen, seconds, 0.0)
  frame.paint(pen, game.wall.frame, seconds)
}

// Fits the shot to the canvas, and returns all that can then be seen.
fn aim(pen: Pen, shot: Area) -> Area {
  (width, height) = (F64(pen.canvas.width), F64(pen.canvas.height))
  scale = min(width / shot.width, height / shot.height)
  seen = Area(-width / scale / 2.0, shot.bottom() - height / scale, width / scale, height / scale)
  pen.set_transform(scale, 0, 0, scale, -seen.x * scale, -seen.y * scale)
  seen
}
