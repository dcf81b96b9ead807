// What each weak part does to a screen's piece of the picture.
import browser
import ../rules/screens { Screen }
import ./layout { Area }
import ./picture { Picture }
import ./shapes { Pen, at, box, glow, line, wash, wave }

pub fn paint_screen(pen: Pen, glass: Area, screen: Screen, picture: Picture, seconds: F64) {
  grades = screen.grades
  box(pen, glass, "#0d1014")
  if grades.power == :dead { return }
  if grades.tube == :dead {
    burnt_out(pen, glass)
  } else if grades.sweep == :dead {
    collapsed(pen, glass)
  } else {
    roll = if grades.sweep == :tired { (seconds * 0.35).floor_mod(1) } else { 0.0 }
    rolled_piece(pen, glass, picture, roll)
    if screen.snow > 0 {
      picture.snow(pen, glass, if screen.reception() == :dead { 1 } else { 0.38 }, seconds)
    }

    if grades.tube == :tired { turn_green(pen, glass) }
    scan_lines(pen, glass)
  }

  if grades.power == :tired { flicker(pen, glass, seconds) }
}

// `roll` is how far the picture has slipped, from 0 to 1. A black bar follows it down.
fn rolled_piece(pen: Pen, glass: Area, picture: Picture, roll: F64) {
  period = glass.height + 9
  at(pen, 0, roll * period, () => picture.copy_piece(pen, glass))
  if roll > 0 {
    at(pen, 0, (roll - 1) * period, () => picture.copy_piece(pen, glass))
  }
}

fn turn_green(pen: Pen, glass: Area) {
  pen.global_composite_operation = :color
  box(pen, glass, "rgb(110 190 60 / 0.88)")
  pen.global_composite_operation = :source_over
}

// This dims fewer than three times a second, since a faster flash can cause seizures.
fn flicker(pen: Pen, glass: Area, seconds: F64) {
  sag = max(wave(seconds * 1.9) * wave(seconds * 0.37), 0.0)
  box(pen, glass, "rgb(4 2 10 / {0.14 + 0.5 * sag})")
  hum = Area {
    ..glass,
    y: glass.bottom() - (seconds * 0.4).floor_mod(1) * (glass.height + 36),
    height: 36,
  }

  wash(pen, hum, ["rgb(0 0 0 / 0)", "rgb(0 0 0 / 0.35)", "rgb(0 0 0 / 0)"])
}

fn burnt_out(pen: Pen, glass: Area) {
  (x, y) = glass.middle()
  at(pen, x, y, () => {
    glow(pen, 0, 0, 44, "150 70 230", 0.55)
    line(pen, [(-50, -24), (-16, -10), (8, -14), (24, 6), (54, 14)], "#8d82a8", 0.9)
    line(pen, [(18, -42), (8, -14), (-6, 14), (-2, 42)], "#8d82a8", 0.9)
  })
}

fn collapsed(pen: Pen, glass: Area) {
  (_, y) = glass.middle()
  halo = Area { ..glass, y: y - 10, height: 20 }
  wash(pen, halo, ["rgb(120 200 255 / 0)", "rgb(120 200 255 / 0.6)", "rgb(120 200 255 / 0)"])
  box(pen, Area { ..glass, y: y - 1.2, height: 2.4 }, "white")
}

fn scan_lines(pen: Pen, glass: Area) {
  pen.fill_style = "rgb(0 0 20 / 0.1)"
  for i in 0..26 {
    pen.fill_rect(glass.x, glass.y + F64(i) * 3, glass.width, 1.2)
  }
}
