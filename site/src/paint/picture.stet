// The one picture that all the screens share. It's painted once a frame, off the page, and each
// screen copies the piece that lies behind its glass.
import browser
import ./layout { Area }
import ./shapes { Pen, scatter }
import ./tapes/tapes { Tape }

const noise_size = 128

// `area` is the part of the scene that the picture covers. A browser that restarts its graphics
// wipes every canvas, so the `noise` is kept as plain pixels, and put on the `noise_pen`'s canvas
// for each frame.
pub type Picture { pen: Pen, noise: ImageData, noise_pen: Pen, area: Area }

pub fn Picture.new() -> Picture? {
  Picture {
    pen: try shapes.spare_pen(1, 1),
    noise: make_noise(),
    noise_pen: try shapes.spare_pen(noise_size, noise_size),
    area: Area(0, 0, 1, 1),
  }
}

fn make_noise() -> ImageData {
  var pixels = List<u8>()
  for i in 0..noise_size * noise_size {
    gray = u8((15 + 225 * scatter(i, 0)).round().to_int_clamped(0, 255))
    pixels.extend([gray, gray, gray, 255])
  }

  ImageData(pixels, noise_size)
}

// A tape is drawn about the origin, in units that make the picture's shorter side 100 long.
pub fn Picture.play(edit self, tape: Tape, area: Area, sharpness: F64, seconds: F64) {
  @area = area
  @noise_pen.put_image_data(@noise, 0, 0)
  shapes.resize(@pen.canvas, area.width * sharpness, area.height * sharpness)
  (width, height) = (F64(@pen.canvas.width), F64(@pen.canvas.height))
  unit = min(width, height) / 100
  @pen.set_transform(unit, 0, 0, unit, width / 2, height / 2)
  whole = Area(-width / unit / 2, -height / unit / 2, width / unit, height / unit)
  tape.paint(@pen, whole, seconds)
}

pub fn Picture.copy_piece(self, pen: Pen, piece: Area) {
  source = @pen.canvas
  scale = F64(source.width) / @area.width
  from = Area(
    (piece.x - @area.x) * scale,
    (piece.y - @area.y) * scale,
    piece.width * scale,
    piece.height * scale,
  )
  pen.draw_image(
    source, from.x, from.y, from.width, from.height, piece.x, piece.y, piece.width, piece.height,
  )
}

// Covers a piece with snow, which is another patch of the same noise twelve times a second.
pub fn Picture.snow(self, pen: Pen, piece: Area, opacity: F64, seconds: F64) {
  beat = (seconds * 12).to_int_clamped()
  size = F64(noise_size / 2)
  (x, y) = ((scatter(beat, 1) * size).floor(), (scatter(beat, 2) * size).floor())
  pen.global_alpha = opacity
  pen.draw_image(@noise_pen.canvas, x, y, size, size, piece.x, piece.y, piece.width, piece.height)
  pen.global_alpha = 1
}
