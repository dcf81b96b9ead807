// The tapes that the wall can play. Each frame comes with a new one.
import browser
import ../../rules/wall { Frame }
import ../layout { Area }
import ../shapes { Pen }
import ./aquarium
import ./cat
import ./drive
import ./moonshot

pub table Tape | title: Str {
  aquarium     | "Goldfish"
  drive        | "Night Drive"
  moonshot     | "Moonshot"
  cat          | "Big Cat"
}

pub fn newest(frame: Frame) -> Tape { Tape.all[Int(frame)] }

pub fn owned(frame: Frame) -> List<Tape> { Tape.all.filter(tape => Int(tape) <= Int(frame)) }

pub fn Tape.paint(self, pen: Pen, area: Area, seconds: F64) {
  match self {
    :aquarium => aquarium.paint(pen, area, seconds)
    :drive => drive.paint(pen, area, seconds)
    :moonshot => moonshot.paint(pen, area, seconds)
    :cat => cat.paint(pen, area, seconds)
  }
}
