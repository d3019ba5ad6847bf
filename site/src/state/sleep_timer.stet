// Fades the cave out and pauses it, for someone who's falling asleep.
import ./playback

pub const choices = [5, 15, 30, 60]

const fade_seconds = 60

// A deep hollow in the largest cavern is silent by then.
const longest_sound = 16s

pub var minutes: Int? = none
var seconds_left: Int? = none

pub live minutes_left = @seconds_left.map(seconds => seconds.ceil_div(60))

// What the volume is multiplied by.
pub live fade = F64(min(@seconds_left else fade_seconds, fade_seconds)) / F64(fade_seconds)

pub action start(chosen: Int) {
  restart if running

  @minutes = chosen
  for seconds in reverse 1..=chosen * 60 {
    @seconds_left = seconds
    await sleep(1s)
  }

  @minutes = none
  @seconds_left = 0
  playback.pause()

  // The volume stays down until the last notes have died away, or they'd come back at full.
  await sleep(longest_sound)
  @seconds_left = none
}

pub fn cancel() {
  start.stop()
  @minutes = none
  @seconds_left = none
}

// Someone who presses Play just after the end wants to hear it at once.
task end_hush {
  run while @seconds_left == 0 and not playback.is_paused

  cancel()
}
