// The outside of each model of set.
import browser
import ../rules/parts { Grade, Kind, Model }
import ../rules/screens { Grades }
import ./layout { Area }
import ./shapes { Pen, at, box, disc, line, stroke }

// `glass` is measured from the top left corner of the set's cell.
data Look { shell: Text, trim: Text, corner: F64, glass: Area, glass_corner: F64 }

fn look(shell: Str, trim: Str, corner: F64, glass: Area, glass_corner: F64) -> Look {
  Look { shell, trim, corner, glass, glass_corner }
}

table look_of(model: Model) -> Look {
  :regent => look("#74462a", "#dcb66c", 4, Area(8, 8, 91, 78), 13)
  :parlor => look("#4f2a22", "#c49a62", 8, Area(9, 8, 102, 76), 17)
  :comet  => look("#d9542b", "#ffe9c9", 22, Area(9, 9, 102, 77), 20)
  :pop    => look("#d8ceb0", "#1f8f8a", 14, Area(8, 8, 91, 78), 14)
  :studio => look("#25252e", "#5c6072", 3, Area(7, 7, 106, 79), 5)
  :slate  => look("#878e9c", "#2c2f3a", 3, Area(13, 7, 94, 79), 5)
}

pub table lamp_color(grade: Grade) -> Str {
  :good  => "#5fe08b"
  :tired => "#ffc233"
  :dead  => "#ff4d5a"
}

// `paint_screen` is given the glass, and can't draw outside it.
pub fn paint(pen: Pen, cell: Area, model: Model, grades: Grades, paint_screen: fn(Area)) {
  style = look_of(model)
  at(pen, cell.x, cell.y, () => {
    box(pen, Area(1, 1, 118, 98), style.shell, radius: style.corner)
    stroke(pen, "rgb(10 5 18 / 0.7)", 1.5)
    line(pen, [(style.corner + 3, 3), (117 - style.corner, 3)], "rgb(255 255 255 / 0.2)", 1.2)
    box(pen, style.glass.grown(1.6), "#0b0910", radius: style.glass_corner + 1.6)
    stroke(pen, style.trim, 1)
    controls(pen, model, style.trim)
    lamps(pen, grades)
  })

  glass = Area { ..style.glass, x: cell.x + style.glass.x, y: cell.y + style.glass.y }
  pen.save()
  shapes.outline(pen, glass, style.glass_corner)
  pen.clip()
  paint_screen(glass)
  curve_of_glass(pen, glass)
  pen.restore()
}

fn controls(pen: Pen, model: Model, trim: Str) {
  match model {
    :regent | :pop => {
      knob(pen, 109.5, 19, 5, trim)
      knob(pen, 109.5, 35, 5, trim)
      grille(pen, 105, 49, 9, 8, trim)
    }
    :parlor | :comet => {
      knob(pen, 27, 92.5, 3.4, trim)
      knob(pen, 93, 92.5, 3.4, trim)
    }
    :studio => for i in 0..4 { box(pen, Area(86 + F64(i) * 7, 91.5, 5, 3), trim) }
    :slate => {
      grille(pen, 4, 14, 5, 15, trim)
      grille(pen, 111, 14, 5, 15, trim)
    }
  }
}

fn knob(pen: Pen, x: F64, y: F64, radius: F64, color: Str) {
  disc(pen, x, y, radius, color)
  line(pen, [(x, y), (x + radius * 0.5, y - radius * 0.6)], "rgb(0 0 0 / 0.6)", 1.2)
}

fn grille(pen: Pen, x: F64, y: F64, width: F64, slots: Int, color: Str) {
  for slot in 0..slots { box(pen, Area(x, y + F64(slot) * 4.5, width, 1.5), color) }
}

// A dark screen hides its other faults, so each part also has a lamp.
fn lamps(pen: Pen, grades: Grades) {
  box(pen, Area(42, 89.5, 36, 7.5), "#120e18", radius: 3.5)
  for i, kind in Kind.all {
    disc(pen, 48 + F64(i) * 8, 93.2, 2.4, lamp_color(grades.of(kind)))
  }
}

fn curve_of_glass(pen: Pen, glass: Area) {
  (x, y) = glass.middle()
  shade = pen.create_radial_gradient(x, y, 34, x, y, 72)
  shade.add_color_stop(0, "rgb(0 0 10 / 0)")
  shade.add_color_stop(1, "rgb(0 0 10 / 0.45)")
  pen.fill_style = shade
  pen.fill_rect(glass.x, glass.y, glass.width, glass.height)
  pen.begin_path()
  pen.move_to(glass.x + 7, glass.y + 22)
  pen.quadratic_curve_to(glass.x + 8, glass.y + 7, glass.x + 26, glass.y + 6)
  stroke(pen, "rgb(255 255 255 / 0.2)", 2.5)
}
