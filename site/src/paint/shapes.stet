// The few shapes that everything is drawn from.
import browser
import math { tau }
import ./layout { Area }

pub type Pen = CanvasRenderingContext2D

// A pen on a canvas that isn't on the page.
pub fn spare_pen(width: Int, height: Int) -> Pen? {
  canvas = document.create_element("canvas")
  canvas.width = width
  canvas.height = height
  canvas.get_context("2d")
}

// Setting a canvas's size wipes it, so this only does so if the size has changed.
pub fn resize(canvas: HTMLCanvasElement, width: F64, height: F64) {
  (across, down) = (width.round().to_int_clamped(1, 8192), height.round().to_int_clamped(1, 8192))
  if canvas.width != across { canvas.width = across }
  if canvas.height != down { canvas.height = down }
}

// Draws with the origin moved to a point, and then puts the pen back as it was.
pub fn at(pen: Pen, x: F64, y: F64, draw: fn()) {
  pen.save()
  pen.translate(x, y)
  draw()
  pen.restore()
}

pub fn outline(pen: Pen, area: Area, radius: F64) {
  pen.begin_path()
  pen.round_rect(area.x, area.y, area.width, area.height, radius)
}

pub fn box(pen: Pen, area: Area, color: Str, radius: F64 = 0.0) {
  pen.fill_style = color
  outline(pen, area, radius)
  pen.fill()
}

pub fn oval(pen: Pen, x: F64, y: F64, across: F64, down: F64, color: Str) {
  pen.fill_style = color
  pen.begin_path()
  pen.ellipse(x, y, across, down, 0, 0, tau)
  pen.fill()
}

pub fn disc(pen: Pen, x: F64, y: F64, radius: F64, color: Str) {
  oval(pen, x, y, radius, radius, color)
}

fn follow(pen: Pen, points: [(F64, F64)]) {
  pen.begin_path()
  for (x, y) in points { pen.line_to(x, y) }
}

pub fn polygon(pen: Pen, points: [(F64, F64)], color: Str) {
  pen.fill_style = color
  follow(pen, points)
  pen.fill()
}

pub fn stroke(pen: Pen, color: Str, width: F64) {
  pen.stroke_style = color
  pen.line_width = width
  pen.line_cap = :round
  pen.line_join = :round
  pen.stroke()
}

pub fn line(pen: Pen, points: [(F64, F64)], color: Str, width: F64) {
  follow(pen, points)
  stroke(pen, color, width)
}

// Fills an area with colors that blend evenly from its top to its bottom.
pub fn wash(pen: Pen, area: Area, colors: [Str]) {
  blend = pen.create_linear_gradient(0, area.y, 0, area.bottom())
  for i, color in colors { blend.add_color_stop(F64(i) / F64(colors.size - 1), color) }
  pen.fill_style = blend
  pen.fill_rect(area.x, area.y, area.width, area.height)
}

// A soft patch of light. `rgb` is three numbers, such as "255 200 80".
pub fn glow(pen: Pen, x: F64, y: F64, radius: F64, rgb: Str, strength: F64) {
  blend = pen.create_radial_gradient(x, y, 0, x, y, radius)
  blend.add_color_stop(0, "rgb({rgb} / {strength})")
  blend.add_color_stop(1, "rgb({rgb} / 0)")
  pen.fill_style = blend
  pen.fill_rect(x - radius, y - radius, 2.0 * radius, 2.0 * radius)
}

pub fn label(pen: Pen, text: Str, x: F64, y: F64, size: F64, color: Str) {
  pen.font = "bold {size}px 'Trebuchet MS', 'DejaVu Sans', sans-serif"
  pen.text_align = :center
  pen.text_baseline = :middle
  pen.fill_style = color
  pen.fill_text(text, x, y)
}

// A number from 0 to 1 that looks random, but is the same in every frame.
pub fn scatter(index: Int, salt: Int) -> F64 {
  ((F64(index) * 127.1 + F64(salt) * 311.7).sin_full_range() * 43758.5453).floor_mod(1.0)
}

// Swings between -1 and 1, once for each whole number of `turns`.
pub fn wave(turns: F64) -> F64 { (turns.floor_mod(1.0) * tau).sin() }
