// The controls of the replay.
import icons { Icon }
import ../state/replay { Speed }
import ./words

pub view Player() {
  <div class="player">
    <button class="play" on.click={replay.play_or_pause()}>
      if replay.is_playing {
        <Icon name={icons.pause}/>
        "Pause"
      } else {
        <Icon name={icons.play}/>
        if replay.step == replay.last_step { "Replay" } else { "Play" }
      }
    </button>
    <input
      type="range"
      aria-label="Time in the log"
      aria-valuetext={words.date_and_time(replay.now)}
      min="0"
      max={replay.last_step}
      value={replay.step}
      on.input={replay.stop_at(value)}
    />
    <span class="clock">{words.date_and_time(replay.now)}</span>
    <div class="segmented" role="group" aria-label="Speed">
      for speed in Speed.all {
        <button
          class="small"
          aria-pressed={speed == replay.speed}
          on.click={replay.set_speed(speed)}
        >
          {speed.label}
        </button>
      }
    </div>
  </div>
}
