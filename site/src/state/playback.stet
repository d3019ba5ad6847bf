// Keeps the cave's time.
import ../rules/spires { Spires }
import ../rules/water { Strike }
import ./audio
import ./session

pub const tick_length = 100ms

// A strike's ripples and glow have faded by then.
const ticks_to_fade = 18

// `count_before` is that of the spire which the drop met.
pub data RecentStrike { key id: Int, strike: Strike, count_before: Int, age: Int = 0 }

pub var is_paused = false
pub var recent: List<RecentStrike> = []

// How much of the present tick has passed, from 0 to 1, so that drops can glide between ticks.
pub var phase = 0.0

var last_tick_at = Clock.monotonic()
var strike_count = 0

pub fn pause() { @is_paused = true }

pub fn toggle_pause() {
  @is_paused = not @is_paused
  if not @is_paused { audio.wake() }
}

// This runs on a timer and not on frames, so that the cave plays on while its tab is hidden.
task keep_time {
  run while not @is_paused

  @last_tick_at = Clock.monotonic()
  loop {
    due = @last_tick_at + tick_length
    await sleep(max(due - Clock.monotonic(), 0s))

    // A short delay is made up. After a long one, as when a laptop wakes, the cave doesn't hurry.
    now = Clock.monotonic()
    @last_tick_at = if now - due > tick_length { now } else { due }
    spires_before = copy session.spires
    strikes = session.tick()
    audio.play_tick(strikes, tick_length)
    remember(strikes, spires_before)
  }
}

task follow_frames {
  run while not @is_paused

  loop {
    _ = await Window.next_frame()
    @phase = (F64((Clock.monotonic() - @last_tick_at).ms()) / F64(tick_length.ms())).clamp(0.0, 1.0)
  }
}

fn remember(strikes: [Strike], spires_before: Spires) {
  for edit earlier in @recent { earlier.age += 1 }
  @recent.retain(earlier => earlier.age < ticks_to_fade)
  for strike in strikes {
    @strike_count += 1
    count_before = spires_before.count(session.layout, strike.cell)
    @recent.push(RecentStrike { id: @strike_count, strike, count_before })
  }
}
