// Paints one frame of the roadside, from the back to the front.
import browser
import ../rules/game { Game }
import ../rules/screens { Screen }
import ../rules/takings { Takings }
import ./cable
import ./desert
import ./fireworks
import ./frame
import ./layout { Area }
import ./motion { Motion }
import ./parking { Parking }
import ./picture { Picture }
import ./props
import ./sets
import ./shapes { Pen }
import ./tapes/tapes { Tape }
import ./visitors

// The screens and takings follow from the game. They're here so that they aren't worked out for
// every frame.
pub data Scene {
  game: Game,
  screens: List<Screen>,
  takings: Takings,
  tape: Tape,
  shows_cable: Bool,
}

pub fn paint(pen: Pen, edit picture: Picture, scene: Scene, motion: Motion) {
  (seconds, show) = (motion.seconds(), motion.show_progress())
  built = scene.game.wall.frame
  seen = aim(pen, layout.shot(built))
  darkness = show.map(progress => min(8 * min(progress, 1 - progress), 1.0)) else 0.0
  desert.paint(pen, seen, seconds, darkness)
  if show is some(progress) and scene.takings.admission() == built.cells().size {
    fireworks.paint(pen, layout.wall_area(built), progress)
  }

  paint_yard(pen, scene, seconds)
  paint_wall(pen, edit picture, scene, F64(pen.canvas.width) / seen.width, motion)
  if show is some(progress) {
    paint_show(pen, scene, progress, motion)
  } else {
    visitors.passing_car(pen, seen, seconds)
  }
}

fn paint_show(pen: Pen, scene: Scene, progress: F64, motion: Motion) {
  claim before visitors.audience(_, parking, admission, _, _) {
    parking.cars.size == scene.takings.cars and admission == scene.takings.admission()
  }

  claim before visitors.bus(_, _, visit, _, _) { scene.takings.visit == visit }

  area = layout.wall_area(scene.game.wall.frame)
  parked = Parking(area, scene.takings.cars, scene.takings.visit is not none)
  visitors.audience(pen, parked, scene.takings.admission(), progress, motion)
  if scene.takings.visit is some(visit) { visitors.bus(pen, parked.bus, visit, progress, motion) }
  if motion.has_flying_coins() {
    visitors.tossed_coins(pen, area, scene.takings.tips, progress)
  }
}

fn paint_yard(pen: Pen, scene: Scene, seconds: F64) {
  area = layout.wall_area(scene.game.wall.frame)
  reach = 90 + 85 * F64(scene.takings.admission()).sqrt()
  shapes.glow(pen, 0, -reach * 0.4, reach * 1.1, "110 200 255", 0.3)
  props.sign(pen, area, scene.takings.admission(), scene.game.stars)
  props.tip_jar(pen, area, scene.takings.tips)
  props.tape_deck(pen, area, seconds)
  props.scrap_bin(pen, area, scene.game.stock.places.count(place => place == :scrap_bin))
}

fn paint_wall(pen: Pen, edit picture: Picture, scene: Scene, sharpness: F64, motion: Motion) {
  (built, seconds) = (scene.game.wall.frame, motion.seconds())
  frame.paint(pen, built, seconds)

  // The picture covers just the sets that are there, so it grows with the wall.
  covered = layout.area_around(built, scene.screens.map(screen => screen.cell))
  picture.play(scene.tape, covered, sharpness, seconds)
  sets.paint(pen, scene.game, scene.screens, picture, motion)
  if scene.takings.admission() > 0 {
    props.marquee(pen, layout.stretch_area(built, scene.takings.stretch), seconds)
  }

  if scene.shows_cable { cable.paint(pen, built, scene.screens) }
}

// Fits the shot to the canvas, and returns all that can then be seen.
fn aim(pen: Pen, shot: Area) -> Area {
  (width, height) = (F64(pen.canvas.width), F64(pen.canvas.height))
  scale = min(width / shot.width, height / shot.height)
  seen = Area(-width / scale / 2.0, shot.bottom() - height / scale, width / scale, height / scale)
  pen.set_transform(scale, 0, 0, scale, -seen.x * scale, -seen.y * scale)
  seen
}
