// The one picture that all the screens share. It's painted once a frame, off the page, and each
// screen copies the piece that lies behind its glass.
import browser
import ./layout { Area }
import ./shapes { Pen }
import ./tapes/aquarium

// `area` is the part of the scene that the picture covers.
pub type Picture { pen: Pen, area: Area }

pub fn Picture.new() -> Picture? {
  Picture { pen: try shapes.spare_pen(1, 1), area: Area(0, 0, 1, 1) }
}

// A tape is drawn about the origin, in units that make the picture's shorter side 100 long.
pub fn Picture.play(edit self, area: Area, sharpness: F64, seconds: F64) {
  @area = area
  shapes.resize(@pen.canvas, area.width * sharpness, area.height * sharpness)
  (width, height) = (F64(@pen.canvas.width), F64(@pen.canvas.height))
  unit = min(width, height) / 100
  @pen.set_transform(unit, 0, 0, unit, width / 2, height / 2)
  whole = Area(-width / unit / 2, -height / unit / 2, width / unit, height / unit)
  aquarium.paint(@pen, whole, seconds)
}

pub fn Picture.copy_piece(self, pen: Pen, piece: Area) {
  source = @pen.canvas
  scale = F64(source.width) / @area.width
  from = Area(
    (piece.x - @area.x) * scale,
    (piece.y - @area.y) * scale,
    piece.width * scale,
    piece.height * scale,
  )
  pen.draw_image(
    source, from.x, from.y, from.width, from.height, piece.x, piece.y, piece.width, piece.height,
  )
}
