import messages { Intl }
import tzdata
import ../orbit/time_zone { Device, changes }

with Intl = messages.English {}

test "around every change of every zone, a time is written as lib/zone has it, and reads back" {
  set_time_limit(120s)

  for name in tzdata.names() {
    rules = Device(name).rules
    local = TimeZone.local(name)
    with Intl = Device(name) {
      for change in changes(name) {
        epoch = Moment.from_seconds(change)
        jump = (local.offset(change) - local.offset(change - 1)).abs()
        for second in [
          change - jump - 1,
          change - jump,
          change - 1,
          change,
          change + jump - 1,
          change + jump,
        ] {
          text = written(second, local)
          expect text.starts_with(rules.format("%F %T", Moment.from_seconds(second)))
          expect instant.read(text, epoch, local) == second
          expect stamp(:second(second), epoch, local) == "{text} local"
          expect instant.read("{text} local", epoch, local) == second
        }
      }
    }
  }
}

test "only a time that comes twice has an offset, and the epoch is rounded before it's converted" {
  new_york = TimeZone.local("America/New_York")
  change = 1_225_605_600
  with Intl = Device("America/New_York") {
    expect [-3601, -3600, 3599, 3600].map(after => written(change + after, new_york)) == [
      "2008-11-02 00:59:59",
      "2008-11-02 01:00:00 -04:00",
      "2008-11-02 01:59:59 -05:00",
      "2008-11-02 02:00:00",
    ]
    expect stamp(:epoch, Moment.from_seconds(change) - 500ms, new_york)
      == "2008-11-02 01:00:00 -05:00 local"
    expect stamp(:epoch, Moment.from_seconds(change) - 501ms, new_york)
      == "2008-11-02 01:59:59 -04:00 local"
  }
}

test "the calendar ends by the clock that's in use" {
  (name, ahead) = each<(Str, Int)>(("Asia/Tokyo", 9), ("Pacific/Honolulu", -10))
  last = time.max_millis / 1000 - ahead * 3600
  with Intl = Device(name) {
    expect stamp(:second(last), Moment.epoch(), :local(name)) == "9999-12-31 23:59:59 local"
    expect stamp(:second(last + each(1, 1 << 50)), Moment.epoch(), :local(name))
      == "beyond the year 9999"
  }
}
