// Paints one frame of the roadside, from the back to the front.
import browser
import ../rules/game { Game }
import ../rules/screens { Screen }
import ./desert
import ./frame
import ./layout { Area }
import ./picture { Picture }
import ./sets
import ./shapes { Pen }

// `screens` follows from the game, and is kept here so that it isn't worked out for every frame.
pub data Scene { game: Game, screens: List<Screen> }

pub fn paint(pen: Pen, edit picture: Picture, scene: Scene, seconds: F64) {
  built = scene.game.wall.frame
  seen = aim(pen, layout.shot(built))
  desert.paint(pen, seen, seconds, 0)
  frame.paint(pen, built, seconds)

  // The picture covers just the sets that are there, so it grows with the wall.
  covered = layout.area_around(built, scene.screens.map(screen => screen.cell))
  picture.play(covered, F64(pen.canvas.width) / seen.width, seconds)
  sets.paint(pen, scene.game, scene.screens, picture, seconds)
}

// Fits the shot to the canvas, and returns all that can then be seen.
fn aim(pen: Pen, shot: Area) -> Area {
  (width, height) = (F64(pen.canvas.width), F64(pen.canvas.height))
  scale = min(width / shot.width, height / shot.height)
  seen = Area(-width / scale / 2.0, shot.bottom() - height / scale, width / scale, height / scale)
  pen.set_transform(scale, 0, 0, scale, -seen.x * scale, -seen.y * scale)
  seen
}
