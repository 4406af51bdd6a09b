// The time that's shown, from the epoch to one lap after it.

const milliseconds_a_lap = 12_000.0
const longest_frame = 250.0

pub var laps = 0.0
pub var is_playing = false

pub fn stop_at(lap: F64) {
  @laps = lap
  @is_playing = false
}

pub fn play_or_pause() {
  if @laps == 1.0 { @laps = 0.0 }
  @is_playing = not @is_playing
}

task fly {
  run while @is_playing

  var last_frame = await Window.next_frame()
  while @laps < 1.0 {
    now = await Window.next_frame()

    // A hidden tab gets no frames, and shouldn't leap ahead when it's shown again.
    @laps = min(@laps + min(now - last_frame, longest_frame) / milliseconds_a_lap, 1.0)
    last_frame = now
  }

  @is_playing = false
}
