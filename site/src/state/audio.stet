// What the player hears, and how loudly.
import storage
import widgets/toasts
import ../rules/cavern { Cell }
import ../rules/water { Impact, Strike }
import ../sound/score { sound_of }
import ../sound/speaker { Speaker }
import ./session
import ./sleep_timer

pub type Status = waiting | playing | unavailable
pub type Volume = Int where 0 <= it <= 100

pub var status = Status.waiting

live saved_volume = storage.slot<Volume>("volume", 70, shows_notice: false)
pub var volume: Volume = @saved_volume.value

// The ear hears a squared volume as an even slope.
live level = (F64(@volume) / 100.0).powi(2) * sleep_timer.fade

pub fn set_volume(chosen: Volume) {
  @volume = chosen
  @saved_volume.set(chosen)
  wake()
}

pub fn wake() {
  if @status == :unavailable { return }
  @status = if Speaker.switch_on() { :playing } else { :unavailable }
  if @status == :unavailable {
    toasts.show("This browser can't make sound, so the cave is silent.")
  }
}

task follow_level {
  run while @status == :playing
  restart on @level

  Speaker.set_level(@level)
}

task follow_cavern {
  run while @status == :playing
  restart on session.layout.cavern

  Speaker.set_cavern(session.layout.cavern)
}

pub fn play_tick(strikes: [Strike], gap: Duration) {
  if @status != :playing { return }
  var sounds = strikes.map(strike => sound_of(strike, session.layout))

  // No two drops land quite alike.
  for edit sound in sounds { sound.loudness *= 0.75 + F64(Random.below(26)) / 100.0 }
  Speaker.play_tick(sounds, gap)
}

// Sounds the piece at this cell, so that the player needn't wait for a drop to hear it.
pub fn audition(cell: Cell) {
  impact: Impact = match session.layout.at(cell) else return {
    :hollow(_) => :ring
    :ledge(_) => :ledge
    :cup(mark) => :fill(mark - 1)
  }

  wake()
  Speaker.play_now(sound_of(Strike { cell, impact }, session.layout))
}
