// Fireworks, for a show in which the whole frame is lit.
import browser
import ./layout { Area }
import ./shapes { Pen, at, line, scatter, wave }

pub fn paint(pen: Pen, sets: Area, progress: F64) {
  for i in 0..14 {
    age = (progress - 0.15 - F64(i) * 0.045) / 0.24
    if not (0 < age < 1) { continue }
    side = if i % 2 == 0 { -1.0 } else { 1.0 }
    x = side * sets.width * (0.55 + 0.22 * scatter(i, 1))
    y = sets.y - 50 + scatter(i, 2) * sets.height * 0.55
    at(pen, x, y + 30 * age * age, () => burst(pen, sets.width * 0.2, i * 67 % 360, age))
  }
}

fn burst(pen: Pen, size: F64, hue: Int, age: F64) {
  color = "hsl({hue} 100% 72% / {1 - age * age})"
  for spark in 0..28 {
    turn = F64(spark) / 28
    reach = size * age.sqrt() * if spark % 2 == 0 { 1.0 } else { 0.7 }
    (x, y) = (reach * wave(turn), reach * wave(turn + 0.25))
    line(pen, [(x * 0.78, y * 0.78), (x, y)], color, size / 36)
  }
}
