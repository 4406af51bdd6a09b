import messages { Intl }
import tzdata
import ../orbit/time_zone { Device, changes }

with Intl = messages.English {}

test "around every change of every zone, a time is written as lib/zone has it, and reads back" {
  set_time_limit(120s)

  for name in tzdata.names() {
    rules = Device(name).rules
    local = TimeZone.local(name)
    with Intl = Device(name) {
      for change in changes(name) {
        epoch = Moment.from_seconds(change)
        jump = (local.offset(change) - local.offset(change - 1)).abs()
        for second in [
          change - jump - 1,
          change - jump,
          change - 1,
          change,
          change + jump - 1,
          change + jump,
        ] {
          text = written(second, local)
          expect text.starts_with(rules.format("%F %T", Moment.from_seconds(second)))
          expect typed_time.read(text, epoch, local) == second
          expect stamp(:second(second), epoch, local) == "{text} local"
          expect typed_time.read("{text} local", epoch, local) == second
        }
      }
    }
  }
}

test "only a time that comes twice has an offset, and the epoch is rounded before it's converted" {
  new_york = TimeZone.local("America/New_York")
  change = 1_225_605_600
  with Intl = Device("America/New_York") {
    expect [-3601, -3600, 3599, 3600].map(after => written(change + after, new_york)) == [
      "2008-11-02 00:59:59",
      "2008-11-02 01:00:00 -04:00",
      "2008-11-02 01:59:59 -05:00",
      "2008-11-02 02:00:00",
    ]
    expect stamp(:epoch, Moment.from_seconds(change) - 500ms, new_york)
      == "2008-11-02 01:00:00 -05:00 local"
    expect stamp(:epoch, Moment.from_seconds(change) - 501ms, new_york)
      == "2008-11-02 01:59:59 -04:00 local"
  }
}

expect stamp(:epoch, Moment.from_ms(86_399_999), :utc) == "1970-01-02 00:00:00 UTC"

test "the calendar ends by the clock that's in use" {
  (name, ahead) = each<(Str, Int)>(("Asia/Tokyo", 9), ("Pacific/Honolulu", -10))
  last = time.max_millis / 1000 - ahead * 3600
  with Intl = Device(name) {
    expect stamp(:second(last), Moment.epoch(), :local(name)) == "9999-12-31 23:59:59 local"
    expect stamp(:second(last + each(1, 1 << 50)), Moment.epoch(), :local(name))
      == "beyond the year 9999"
  }
}

fn refusal(typed: Str, epoch: Moment, zone: TimeZone) -> Text? {
  _ = typed_time.read(typed, epoch, zone) catch bad { return describe(bad, epoch, zone) }
  none
}

// The times that a refusal gives in full, each with its offset if it has one.
fn offered(reason: Str) -> List<Text> {
  words = reason.words().list().map(word => word.trim_suffix("."))
  var found = List<Text>()
  for index, word in words {
    if time.Date.parse(word) is none { continue }
    has_offset = words.get(index + 2) is some(next) and next[0] is '+' | '-'
    found.push(words[index..index + (if has_offset { 3 } else { 2 })].join(" "))
  }

  found
}

// Other ways to put an offset such as "-05:00" after a time.
fn respellings(offset: Str) -> List<Text> {
  (sign, hours) = (offset[..1], offset[1..3].trim_prefix("0"))
  [
    Text(offset), " {sign}{hours}", " {offset[..3]}", " {offset.replace(":", "")}",
    " {sign} {offset[1..]}", " {offset[..6]}:00", " UTC{offset}", " GMT{sign}{hours}",
    " −{offset[1..]}", " -00:00", " -04:60", " {sign}",
  ]
}

test "around a change of the clocks, what's said of an offset is true, and its advice is taken" {
  set_time_limit(120s)

  name = each("America/New_York", "Europe/London", "Australia/Lord_Howe", "Africa/Monrovia")
  local = TimeZone.local(name)
  with Intl = Device(name) {
    for change in changes(name).reversed().chunks(25).map(some_years => some_years[0]) {
      for second in [change - 7200, change - 1, change, change + 7200] {
        plain = written(second, local)[..19]
        meant = local.seconds_at(local.wall_time(second))

        // These put the change inside the 30 days, at each end of them, and outside them.
        for days in [0, -30, 30, 40] {
          epoch = Moment.from_seconds(change + days * 86_400) + 500ms
          for spelling in respellings(local.written_offset(second)) {
            reason = refusal("{plain}{spelling}", epoch, local) else panic("{spelling} was taken")
            expect reason.starts_with("Write the offset")
            expect reason.contains(local.written_offset(second))
          }

          reason = refusal("{plain} +03:00", epoch, local) else panic("+03:00 was taken")
          expect reason.starts_with("That isn’t your clock’s offset")
          expect offered(reason).all(other => refusal(other, epoch, local) is none)
          if reason.contains("leaving it out") {
            expect meant.size == 1 and refusal(plain, epoch, local) is none
          } else {
            expect not offered(reason).is_empty()
            for other in meant {
              expect offered(reason).has(written(other, local))
                == time_limit.is_in_reach(other, epoch)
            }
          }
        }
      }
    }
  }
}

test "any stray text after part of a local time is refused with a reason" (kept: u8, rest: Text) {
  start = "2008-11-02 01:30:00 -05:00".first_bytes(Int(kept) % 27)
  (epoch, name) = (Moment.from_seconds(1_225_605_600), "America/New_York")
  with Intl = Device(name) {
    expect refusal("{start}{rest}é", epoch, :local(name)) is not none
  }
}
