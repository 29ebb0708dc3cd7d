// Thuds, breaking ice and the belugas' whistles, all made on the spot.
import browser
import random
import storage
import ./rules/beluga { Beluga }
import ./rules/crossing { Crossing, Strike }
import ./rules/follower { Follower }

live muting = storage.slot("breathing-holes.muted", false)
pub live is_muted = @muting.value

var audio: AudioContext? = none

pub fn toggle() { @muting.set(not @is_muted) }

// A browser allows sound only after a click or a key press, so call this from one.
pub fn wake() {
  if @audio is none and window.supports("AudioContext") { @audio = AudioContext() }
}

// Plays whatever has happened in the crossing's latest tick.
pub fn play_news(crossing: Crossing) {
  if @is_muted { return }
  context = @audio else return
  if crossing.strikes.last() is some(strike) and strike.time == crossing.now() {
    play_strike(context, strike)
  }

  for follower in crossing.party.followers {
    if follower.route.last()?.arrives_at == crossing.now() { play_whistle(context, follower) }
  }
}

fn play_strike(context: AudioContext, strike: Strike) {
  force = 0.25 + F64(strike.blow) / 400.0
  play_tone(context, [130.0, 55.0, 36.0], 0.6, force)
  if strike.has_broken() { play_crash(context, force * 0.6) }
}

table voice(beluga: Beluga) -> F64 {
  :bruno  => 880.0
  :nan    => 1047.0
  :luma   => 1319.0
  :dart   => 1568.0
  :willow => 1760.0
  :pip    => 2093.0
}

// A whistle rises for the sea, falls for the bay, and is only a chirp at a hole.
fn play_whistle(context: AudioContext, follower: Follower) {
  tune: List<F64> = match follower.status() {
    :through => [0.8, 1.2, 1.0, 1.5, 1.25, 1.5, 1.7]
    :returned => [1.0, 0.9, 0.75, 0.8, 0.6, 0.5]
    :waiting | :traveling => [0.85, 1.2, 1.0]
  }

  play_tone(context, tune.map(note => note * voice(follower.beluga)), 0.12 * F64(tune.size), 0.06)
}

// One tone that glides through each of the pitches.
fn play_tone(context: AudioContext, pitches: [F64], seconds: F64, loudness: F64) {
  now = context.current_time
  tone = OscillatorNode(context, frequency: pitches[0], type: :sine)
  for i, pitch in pitches {
    tone.frequency.linear_ramp_to_value_at_time(pitch, now + seconds * F64(i) / F64(pitches.size))
  }

  tone.connect(fading(context, seconds, loudness))
  tone.start(now)
  tone.stop(now + seconds)
}

// Noise that gets duller as it dies away.
fn play_crash(context: AudioContext, loudness: F64) {
  (now, samples) = (context.current_time, 24_000)
  var rng = random.new(1)
  noise = context.create_buffer(1, samples, samples)
  noise.copy_to_channel(List.filled_by(samples, _ => F32(rng.float() * 2.0 - 1.0)), 0)
  source = AudioBufferSourceNode(context, buffer: noise)
  filter = BiquadFilterNode(context, type: :lowpass)
  filter.frequency.set_value_at_time(5000.0, now)
  filter.frequency.exponential_ramp_to_value_at_time(400.0, now + 1.0)
  source.connect(filter)
  filter.connect(fading(context, 1.0, loudness))
  source.start(now)
}

fn fading(context: AudioContext, seconds: F64, loudness: F64) -> GainNode {
  now = context.current_time
  volume = GainNode(context)
  volume.gain.set_value_at_time(0.0, now)
  volume.gain.linear_ramp_to_value_at_time(loudness, now + 0.015)
  volume.gain.exponential_ramp_to_value_at_time(loudness / 100.0, now + seconds)
  volume.connect(context.destination)
  volume
}
