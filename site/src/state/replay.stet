// The moment of the log that the board shows.
import ../log/timestamps { Time }
import ./workspace

// However long the log is, the replay has this many steps.
pub const last_step = 1200
const tick = 100ms

pub table Speed | label: Str | steps_a_tick: Int {
  slow          | "Slow"     | 1
  normal        | "Normal"   | 3
  fast          | "Fast"     | 8
}

pub var step = last_step
pub var speed = Speed.normal
pub var is_playing = false

pub live now: Time =
  workspace.current.start + (workspace.current.end - workspace.current.start) * @step / last_step

task advance {
  run while @is_playing

  while @step < last_step {
    await sleep(tick)
    @step = min(@step + @speed.steps_a_tick, last_step)
  }

  @is_playing = false
}

pub fn play_or_pause() {
  if not @is_playing and @step == last_step { @step = 0 }
  @is_playing = not @is_playing
}

pub fn stop_at(chosen: Int) { (@step, @is_playing) = (chosen.clamp(0, last_step), false) }

pub fn set_speed(chosen: Speed) { @speed = chosen }

// Someone who has asked for less motion sees how the log ends, and can press Replay herself.
pub fn introduce() {
  stop_at(last_step)
  if not Window.matches_media("(prefers-reduced-motion: reduce)") { play_or_pause() }
}
