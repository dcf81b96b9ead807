// Paints one frame of the roadside, from the back to the front.
import browser
import ../rules/game { Game }
import ../rules/screens { Screen }
import ../rules/takings { Takings }
import ./cable
import ./desert
import ./fireworks
import ./frame
import ./layout { Area }
import ./parking { Parking }
import ./picture { Picture }
import ./props
import ./sets
import ./shapes { Pen }
import ./tapes/tapes { Tape }
import ./visitors

// With less motion, a show is held at this point, when the sky is dark, every car has parked and
// several fireworks are open.
const still_progress = 0.5

// The screens and takings follow from the game. They're here so that they aren't worked out for
// every frame.
pub data Scene {
  game: Game,
  screens: List<Screen>,
  takings: Takings,
  tape: Tape,
  shows_cable: Bool,
}

// `played` is how much of the show has played, if one is on.
pub fn paint(pen: Pen, edit picture: Picture, scene: Scene, seconds: F64, played: F64?) {
  show = played.map(progress => if picture.is_still { still_progress } else { progress })
  built = scene.game.wall.frame
  seen = aim(pen, layout.shot(built))
  darkness = show.map(progress => min(8 * min(progress, 1 - progress), 1.0)) else 0.0
  desert.paint(pen, seen, seconds, darkness)
  if show is some(progress) and scene.takings.admission() == built.cells().size {
    fireworks.paint(pen, layout.wall_area(built), progress)
  }

  paint_yard(pen, scene, seconds)
  paint_wall(pen, edit picture, scene, F64(pen.canvas.width) / seen.width, seconds)
  if show is some(progress) {
    paint_show(pen, scene, progress, picture.is_still)
  } else {
    visitors.passing_car(pen, seen, seconds)
  }
}

fn paint_show(pen: Pen, scene: Scene, progress: F64, is_still: Bool) {
  claim before visitors.audience(_, parking, admission, _, _) {
    parking.cars.size == scene.takings.cars and admission == scene.takings.admission()
  }

  claim before visitors.bus(_, _, visit, _, _) { scene.takings.visit == visit }

  area = layout.wall_area(scene.game.wall.frame)
  parked = Parking(area, scene.takings.cars, scene.takings.visit is not none)
  visitors.audience(pen, parked, scene.takings.admission(), progress, is_still)
  if scene.takings.visit is some(visit) { visitors.bus(pen, parked.bus, visit, progress, is_still) }
  if not is_still {
    visitors.tossed_coins(pen, area, scene.takings.tips, progress)
  }
}

fn paint_yard(pen: Pen, scene: Scene, seconds: F64) {
  area = layout.wall_area(scene.game.wall.frame)
  reach = 90 + 85 * F64(scene.takings.admission()).sqrt()
  shapes.glow(pen, 0, -reach * 0.4, reach * 1.1, "110 200 255", 0.3)
  props.sign(pen, area, scene.takings.admission(), scene.game.stars)
  props.tip_jar(pen, area, scene.takings.tips)
  props.tape_deck(pen, area, seconds)
  props.scrap_bin(pen, area, scene.game.stock.places.count(place => place == :scrap_bin))
}

fn paint_wall(pen: Pen, edit picture: Picture, scene: Scene, sharpness: F64, seconds: F64) {
  built = scene.game.wall.frame
  frame.paint(pen, built, seconds)

  // The picture covers just the sets that are there, so it grows with the wall.
  covered = layout.area_around(built, scene.screens.map(screen => screen.cell))
  picture.play(scene.tape, covered, sharpness, seconds)
  sets.paint(pen, scene.game, scene.screens, picture, seconds)
  if scene.takings.admission() > 0 {
    props.marquee(pen, layout.stretch_area(built, scene.takings.stretch), seconds)
  }

  if scene.shows_cable { cable.paint(pen, built, scene.screens) }
}

// Fits the shot to the canvas, and returns all that can then be seen.
fn aim(pen: Pen, shot: Area) -> Area {
  (width, height) = (F64(pen.canvas.width), F64(pen.canvas.height))
  scale = min(width / shot.width, height / shot.height)
  seen = Area(-width / scale / 2.0, shot.bottom() - height / scale, width / scale, height / scale)
  pen.set_transform(scale, 0, 0, scale, -seen.x * scale, -seen.y * scale)
  seen
}
