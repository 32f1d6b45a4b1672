// Hoofbeats and a bugle. Two horses that are in step can be heard to fall into one rhythm.
import browser
import storage
import ./news
import ./rules/horse { Horse }

live muted = storage.slot("muted", false, shows_notice: false)
pub live is_on = not @muted.value

// A browser allows sound only after a click or a key press, so this is made when a ride starts.
var audio: AudioContext? = none

// Where each horse, by its number, was last heard to put a hoof down.
var last_hoofbeats = Map<Int, Int>()

pub fn wake() {
  if @audio is none and window.supports("AudioContext") { @audio = AudioContext() }
}

// The slot's own notice of a failed save would cover the controls.
pub fn toggle() {
  @muted.set(@is_on)
  if @muted.has_failed {
    news.announce("The sound setting couldn't be saved.", :warning)
  }
}

pub fn hoofbeats(runner: Horse, pitch: F64, volume: F64) {
  print = runner.prints.last() else return
  if @last_hoofbeats.get(runner.number) == print.along { return }
  @last_hoofbeats[runner.number] = print.along

  // The forehooves land later in the stride, and sound lower.
  start = pitch * (1.25 - F64(runner.phase) / F64(horse.full_stride))
  play(start, start / 3.0, 0.09, volume)
}

pub fn thud() { play(140.0, 45.0, 0.4, 0.35) }

pub fn change_call() { bugle([392.0, 523.3, 659.3, 784.0]) }

pub fn arrival_call() { bugle([392.0, 523.3, 659.3, 784.0, 659.3, 784.0, 1046.5]) }

fn bugle(notes: [F64]) {
  for index, note in notes {
    seconds = if index == notes.size - 1 { 0.9 } else { 0.25 }
    play(note, note, seconds, 0.2, delay: 0.11 * F64(index))
  }
}

fn play(from_pitch: F64, to_pitch: F64, seconds: F64, volume: F64, delay: F64 = 0.0) {
  if not @is_on { return }
  context = @audio else return
  start = context.current_time + delay
  tone = OscillatorNode(context, type: :triangle)
  tone.frequency.set_value_at_time(from_pitch, start)
  tone.frequency.exponential_ramp_to_value_at_time(to_pitch, start + seconds)
  loudness = GainNode(context)
  loudness.gain.set_value_at_time(volume, start)
  loudness.gain.exponential_ramp_to_value_at_time(0.001, start + seconds)
  tone.connect(loudness)
  loudness.connect(context.destination)
  tone.start(start)
  tone.stop(start + seconds)
}
