// The sound of a pop: a crack of noise over a short thump. It's off until it's asked for.
import browser
import shading
import ./stage

const pop_seconds = 0.07

// A browser allows sound only after a click, so this is made when it's first turned on.
var audio: AudioContext? = none
pub var is_on = false

pub fn toggle() {
  if @audio is none and window.supports("AudioContext") { @audio = AudioContext() }
  @is_on = not @is_on
}

// `x` is where on the stage the pop is.
pub fn play_pop(x: F32) {
  if not @is_on { return }
  context = @audio else return
  pitch = 0.6 + F64(Random.below(100)) / 100.0
  output = fading_output(context, F64(x / stage.size.x * 2).clamp(-1.0, 1.0))
  crack(context, output, pitch)
  thump(context, output, pitch)
}

fn fading_output(context: AudioContext, side: F64) -> GainNode {
  volume = GainNode(context)
  volume.gain.set_value_at_time(0.4, context.current_time)
  volume.gain.exponential_ramp_to_value_at_time(0.001, context.current_time + pop_seconds)
  panner = StereoPannerNode(context, pan: side)
  volume.connect(panner)
  panner.connect(context.destination)
  volume
}

fn crack(context: AudioContext, output: GainNode, pitch: F64) {
  samples = List.filled_by(2048, k => shading.random(k) * 3 - 1.5)
  buffer = AudioBuffer(length: samples.size, sample_rate: context.sample_rate)
  buffer.copy_to_channel(Float32Array(samples), 0)
  noise = AudioBufferSourceNode(context, buffer: buffer)
  filter = BiquadFilterNode(context, type: :bandpass, frequency: 1700.0 * pitch, q: 1.2)
  noise.connect(filter)
  filter.connect(output)
  noise.start()
}

fn thump(context: AudioContext, output: GainNode, pitch: F64) {
  now = context.current_time
  tone = OscillatorNode(context, type: :triangle)
  tone.frequency.set_value_at_time(520.0 * pitch, now)
  tone.frequency.exponential_ramp_to_value_at_time(110.0, now + pop_seconds / 2.0)
  tone.connect(output)
  tone.start(now)
  tone.stop(now + pop_seconds)
}
