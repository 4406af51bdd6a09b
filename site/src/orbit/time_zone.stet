// The clock that times are written and read by. A `second` is counted in UTC from 1970, and a
// `wall_time` is what that clock shows, counted in the same way.
import locale

const day = 86_400

// A local zone is looked up by its name, so its times can't disagree with the name beside them.
// An empty name stands for the device's zone, where the browser has no name for it.
pub type TimeZone = utc | local(name: Text)

// The word after a time that says which clock it's by. It's both written and read.
pub fn TimeZone.mark(self) -> Str {
  if self == :utc { "UTC" } else { "local" }
}

// How many seconds the clock is ahead of UTC.
pub fn TimeZone.offset(self, second: Int) -> Int {
  :local(name) = self else return 0
  ahead = locale.utc_offset(Moment.from_seconds(second), name)
  (ahead else panic("the browser knows its own zone")).ms() / 1000
}

pub fn TimeZone.wall_time(self, second: Int) -> Int { second + @offset(second) }

// There are none where the clocks go forward, and two where they go back. No zone is a day from
// UTC, or changes twice in two days, so only two offsets need trying.
pub fn TimeZone.seconds_at(self, wall_time: Int) -> List<Int> {
  tested claim every second in result { @wall_time(second) == wall_time }
  claim if self == :utc { result == [wall_time] }

  (before, after) = (wall_time - @offset(wall_time - day), wall_time - @offset(wall_time + day))
  tried: List<Int> = if before == after { [before] } else { [before, after] }
  tried.filter(second => @wall_time(second) == wall_time)
}

pub fn TimeZone.written_offset(self, second: Int) -> Text { spell_offset(@offset(second)) }

// Such as "-05:00". The minus is a plain one, so that it can be typed.
pub fn spell_offset(ahead: Int) -> Text {
  (sign, size) = (if ahead < 0 { "-" } else { "+" }, ahead.abs())
  seconds = if size % 60 == 0 { "" } else { ":{(size % 60).zero_pad(2)}" }
  "{sign}{(size / 3600).zero_pad(2)}:{(size / 60 % 60).zero_pad(2)}{seconds}"
}
