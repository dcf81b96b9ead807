// The times that a frame is painted at. Someone who has asked for less motion gets a still scene,
// and all that makes it still is here.
import browser
import ./shapes { scatter }

// `clock` is in seconds, and `played` is how much of the show has played, if one is on.
pub type Motion { is_still: Bool, clock: F64, played: F64? }

// The browser is asked for each frame, so that a change of the setting takes effect at once.
pub fn Motion.new(clock: F64, played: F64?) -> Motion {
  Motion { is_still: Window.matches_media("(prefers-reduced-motion: reduce)"), clock, played }
}

// The time for the scenery and the tape.
pub fn Motion.seconds(self) -> F64 {
  if @is_still { 1.0 } else { @clock }
}

// Each set keeps its own time, so that no two roll or flicker in step. Stopped at its own time, a
// set could hide a roll's bar or a flicker's hum at the edge for good, so a still scene stops them
// all when both are near the middle of the glass.
pub fn Motion.seconds_for(self, set: Int) -> F64 {
  if @is_still { 1.5 } else { @clock + 9 * scatter(set, 1) }
}

// A still show is held halfway, when the sky is dark, every car has parked and several fireworks
// are open.
pub fn Motion.show_progress(self) -> F64? {
  played = try @played
  if @is_still { 0.5 } else { played }
}

// No moment of a show has all the fares in plain sight. So in a still one, each is of an age at
// which it has risen clear of its car, and hasn't begun to fade.
pub fn Motion.fare_age(self, age: F64) -> F64 {
  if @is_still { 0.25 } else { age }
}

pub fn Motion.has_flying_coins(self) -> Bool { not @is_still }
