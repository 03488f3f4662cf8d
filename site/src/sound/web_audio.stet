// The real Speaker. Every cue is put on the audio clock before the first one sounds, so a busy page
// can't make a hole of its own.
import browser
import ../rules/cues { Cue, Sound }
import ../rules/drums { Drum }
import ./speaker { Speaker }
import ./voices

// The time that's allowed for scheduling the cues.
const lead_seconds = 0.1

// Nobody is so far to one side that a single earphone loses them.
const stereo_width = 0.5

data Channel { buffer: AudioBuffer, fader: GainNode, panner: StereoPannerNode }

data Desk { context: AudioContext, channels: Map<Sound, Channel> }

// A browser allows sound only after a click or a key press, so this is made for the first cue.
var desk: Desk? = none
var muted: List<Sound> = []

// Each scheduled sound, with its time on the audio clock.
var scheduled: List<(AudioBufferSourceNode, F64)> = []

// The audio clock's time when the cues' clock is at zero.
var origin = 0.0

pub data WebAudio {}

pub WebAudio is Speaker {
  fn play(self, cues: [Cue], from_ms: Int) -> Bool { schedule(cues, from_ms) }
  fn stop(self) { cancel() }
  fn position_ms(self) -> Int { heard_ms() }
  fn mute(self, sounds: [Sound]) { set_faders(sounds) }
}

fn schedule(cues: [Cue], from_ms: Int) -> Bool {
  if @desk is none and window.supports("AudioContext") { @desk = build_desk() }
  Desk { context, channels } = @desk else return false
  cancel()
  wake(context)
  @origin = context.current_time + lead_seconds - F64(from_ms) / 1000.0
  for cue in cues {
    channel = channels.get(cue.sound) else panic("every sound has a channel")
    source = AudioBufferSourceNode(context, buffer: channel.buffer)
    time = @origin + F64(cue.ms) / 1000.0
    channel.panner.pan.value = stereo_width * cue.seat
    source.connect(channel.fader)
    source.start(time)
    @scheduled.push((source, time))
  }

  true
}

// A phone suspends the audio clock for a call, or when the screen locks.
action wake(context: AudioContext) {
  overlap if running

  await context.resume()
}

// Waits for the browser to take the sound away. Sound that's still waking hasn't been taken.
// This isn't part of Speaker, since a port that waits makes each call to its fake take time.
pub fn until_suspended() {
  await until @desk is not none
  context = @desk?.context else panic("the desk has been built")
  while context.state != :running { _ = await context.next_statechange() }
  while context.state == :running { _ = await context.next_statechange() }
}

// Drums that have already been struck are left to ring, unless that would be after a suspension.
fn cancel() {
  context = @desk?.context else return
  now = context.current_time
  for (source, time) in @scheduled {
    if time > now or context.state != :running { source.stop() }
  }

  @scheduled = []
}

// Wireless headphones can be a quarter of a second behind the audio clock.
fn heard_ms() -> Int {
  context = @desk?.context else return 0
  latency = if context.supports("outputLatency") { context.output_latency } else { 0.0 }
  ((context.current_time - latency - @origin) * 1000.0).to_int_clamped()
}

fn set_faders(sounds: [Sound]) {
  @muted = sounds
  Desk { context, channels } = @desk else return
  for sound, channel in channels {
    channel.fader.gain.set_target_at_time(gain_of(sound), context.current_time, 0.005)
  }
}

fn gain_of(sound: Sound) -> F64 {
  if @muted.has(sound) { 0.0 } else { 1.0 }
}

fn build_desk() -> Desk {
  context = AudioContext()
  var channels = Map<Sound, Channel>()
  for sound in Drum.all.map(drum => Sound.stroke(drum)) + [Sound.count_in, Sound.tick] {
    channels[sound] = build_channel(context, sound)
  }

  Desk { context, channels }
}

fn build_channel(context: AudioContext, sound: Sound) -> Channel {
  samples = if sound is :stroke(drum) { voices.stroke(drum) } else { voices.tick() }

  buffer = context.create_buffer(1, samples.size, voices.sample_rate)
  buffer.copy_to_channel(samples, 0)
  fader = GainNode(context, gain: gain_of(sound))
  panner = StereoPannerNode(context)
  fader.connect(panner)
  panner.connect(context.destination)
  Channel { buffer, fader, panner }
}
