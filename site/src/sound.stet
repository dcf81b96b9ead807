// A few quiet notes for each thing that happens, and the button that turns them off.
import browser
import icons { Icon }
import storage
import ./rules/game { Game }
import ./rules/moves { Move }

pub type Cue = clunk | won | lost | show

// All sound goes through this, so that a test can listen.
pub port Speaker {
  start(cue: Cue)
  stop()
}

live muted = storage.slot("muted", false)

// A browser allows sound only after a click or a key press, so this is made for the first cue.
var audio: AudioContext? = none

// What a move sounds like, given the game that it led to.
pub fn cue_for(move: Move, after: Game) -> Cue? {
  match move {
    :work(_) | :mend(_) | :mend_each_morning(_) => :clunk
    :bid(index, _) => if after.lots[index].outcome == :won { :won } else { :lost }
    :accept(_) | :build => :won
    :show => :show
    :undo(_) => none
  }
}

// Each note is in semitones above middle C.
fn tune(cue: Cue) -> List<F64> {
  match cue {
    :clunk => [-12]
    :won => [7, 12, 16]
    :lost => [-2, -7]
    :show => [0, 4, 7, 12, 9, 12, 16, 19]
  }
}

pub fn play(cue: Cue) {
  claim before Speaker.start(_) { not @muted.value }

  if @muted.value { return }
  Speaker.start(cue)
}

// A tune's notes are all scheduled as it begins, so the later ones would start in spite of Mute.
task cut_the_tune_short {
  run while @muted.value

  Speaker.stop()
}

pub data BrowserSpeaker {}

pub BrowserSpeaker is Speaker {
  fn start(self, cue: Cue) {
    if sound.audio is none and window.supports("AudioContext") { sound.audio = AudioContext() }
    context = sound.audio else return
    for i, note in tune(cue) { pluck(context, note, context.current_time + 0.1 * F64(i)) }
  }

  fn stop(self) { close_audio() }
}

action close_audio() {
  overlap if running

  context = @audio.take() else return
  await context.close()
}

fn pluck(context: AudioContext, note: F64, start: F64) {
  tone = OscillatorNode(context, frequency: 261.63 * (note / 12).exp2(), type: :triangle)
  volume = GainNode(context)
  volume.gain.set_value_at_time(0.12, start)
  volume.gain.exponential_ramp_to_value_at_time(0.001, start + 0.3)
  tone.connect(volume)
  volume.connect(context.destination)
  tone.start(start)
  tone.stop(start + 0.3)
}

fn toggle_mute() { @muted.set(not @muted.value) }

pub view MuteButton() {
  <button
    class="ghost icon small"
    aria-label="Mute"
    data-tip="Mute"
    aria-pressed={@muted.value}
    on.click={toggle_mute()}
  >
    if @muted.value { <Icon name={icons.volume_x}/> } else { <Icon name={icons.volume_2}/> }
  </button>
}
