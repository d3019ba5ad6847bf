// Plays sounds through the browser's Web Audio. It's behind a port so that tests can listen in.
import browser
import ../rules/cavern { Cavern, Cell }
import ../rules/tuning { Note }
import ./echo { Ear }
import ./score { Sound }
import ./synth { Timbre }

pub port Speaker {
  // A browser allows sound only after a click or a key, so call this in one's handler. It returns
  // false if this browser has no sound. Until it succeeds, the others do nothing.
  switch_on() -> Bool
  set_level(level: F64)
  set_cavern(cavern: Cavern)

  // Plays these exactly `gap` after the last tick's, even if this call is a little early or late.
  play_tick(sounds: [Sound], gap: Duration)
  play_now(sound: Sound)
}

// Every sound goes to `bus`, and from there to `master`, both straight and by way of `echo`.
data Rig { context: AudioContext, bus: GainNode, master: GainNode, echo: ConvolverNode? = none }

var audio_rig: Rig? = none
var recordings = Map<(Timbre, Note), AudioBuffer>()
var last_tick_at = 0.0
var is_sound_waiting = false

// The volume of each bell's latest strike.
var ringing = Map<(Cell, Note), GainNode>()

// Ticks are played this many seconds ahead, so that a late timer doesn't make the rhythm stumble.
const lead = 0.06

pub data WebAudio {}

pub WebAudio is Speaker {
  fn switch_on(self) -> Bool {
    if speaker.audio_rig is none and window.supports("AudioContext") {
      speaker.audio_rig = new_rig()
    }

    rig = speaker.audio_rig else return false
    if rig.context.state != :running { resume(rig.context) }
    true
  }

  fn set_level(self, level: F64) {
    rig = speaker.audio_rig else return
    rig.master.gain.set_target_at_time(level, rig.context.current_time, 0.03)
  }

  fn set_cavern(self, cavern: Cavern) {
    if edit speaker.audio_rig is some(rig) {
      // The old echo keeps its way out, so it dies away and isn't cut off.
      if rig.echo is some(earlier) { rig.bus.disconnect(earlier) }
      node = new_echo(rig.context, cavern)
      rig.bus.connect(node).connect(rig.master)
      rig.echo = node
    }
  }

  fn play_tick(self, sounds: [Sound], gap: Duration) {
    now = speaker.audio_rig?.context.current_time else return
    on_beat = speaker.last_tick_at + F64(gap.ms()) / 1000.0
    speaker.last_tick_at = if now < on_beat < now + 3.0 * lead { on_beat } else { now + lead }
    for sound in sounds { play_at(sound, speaker.last_tick_at) }
  }

  fn play_now(self, sound: Sound) {
    play_at(sound, speaker.audio_rig?.context.current_time else return)
  }
}

fn play_at(sound: Sound, time: F64) {
  Rig { context, bus, .. } = copy @audio_rig else return

  // A stopped context's clock stands still, so all that it's given would come at once when it goes
  // on. One sound may wait, since the first tap's is played while the context is still starting.
  is_stopped = context.state != :running
  if is_stopped and @is_sound_waiting { return }
  @is_sound_waiting = is_stopped

  volume = GainNode(context, gain: sound.loudness)
  source = AudioBufferSourceNode(context, buffer: recording(sound))
  source.connect(volume).connect(StereoPannerNode(context, pan: sound.pan)).connect(bus)
  source.start(time)

  // A new strike damps the same hollow's last one, or a cup's run would pile up into a roar.
  if sound.timbre == :bell {
    bell = (sound.source, sound.note)
    if @ringing.get(bell) is some(earlier) { earlier.gain.set_target_at_time(0, time, 0.05) }
    @ringing[bell] = volume
  }
}

fn recording(sound: Sound) -> AudioBuffer {
  if @recordings.get((sound.timbre, sound.note)) is some(made) { return made }
  samples = synth.samples_of(sound.timbre, sound.note)
  buffer = AudioBuffer(length: samples.size, sample_rate: synth.sample_rate)
  buffer.copy_to_channel(samples, 0)
  @recordings[(sound.timbre, sound.note)] = buffer
  buffer
}

fn new_rig() -> Rig {
  context = AudioContext()
  bus = GainNode(context)
  master = GainNode(context, gain: 0)

  // This keeps a crowded cave from clipping.
  limiter =
    DynamicsCompressorNode(context, threshold: -9, knee: 6, ratio: 20, attack: 0.002, release: 0.25)
  bus.connect(master).connect(limiter).connect(context.destination)
  Rig { context, bus, master }
}

fn new_echo(context: AudioContext, cavern: Cavern) -> ConvolverNode {
  sample_rate = context.sample_rate
  channels = Ear.all.map(ear => echo.impulse_response(cavern, ear, sample_rate))
  buffer = AudioBuffer(length: channels[0].size, number_of_channels: 2, sample_rate: sample_rate)
  for index, samples in channels { buffer.copy_to_channel(samples, index) }
  ConvolverNode(context, buffer: buffer, disable_normalization: true)
}

action resume(context: AudioContext) {
  restart if running

  // If the browser refuses, the next click tries again.
  await context.resume() catch _ {}
}
