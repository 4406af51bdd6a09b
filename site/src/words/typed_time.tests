import messages { Intl }
import ../examples { Example }
import ../orbit/time_zone { Device }

with Intl = messages.English {}

fn station_epoch() -> Moment { Example.station.satellite().set.epoch() }

test "a time is read with or without its seconds, its spaces or UTC" {
  typed = each("2008-09-23 12:00", " 2008-09-23 12:00:00 ", "2008-09-23 12:00:00 UTC")
  expect read(typed, station_epoch(), :utc) == 1_222_171_200
}

test "the limit is 30 days on each side of the epoch, which isn't a whole second" {
  epoch = station_epoch()
  expect read("2008-10-20 12:25:40", epoch, :utc) == time_limit.latest(epoch)
  expect read("2008-08-21 12:25:41", epoch, :utc) == time_limit.earliest(epoch)
  expect read(
    each("2008-10-20 12:25:41", "2008-08-21 12:25:40", "0000-01-01 00:00"),
    epoch,
    :utc,
  ) fails BadTime.too_far
}

test "a time that doesn't exist isn't rolled over" {
  typed = each(
    "2008-09-31 00:00",
    "2008-09-23 24:00",
    "2008-09-23 12:60",
    "2008-09-23 23:59:60",
    "2008-13-01 00:00",
    "2008-10-00 00:00",
    "2009-02-29 00:00",
  )
  expect read(typed, station_epoch(), :utc) fails BadTime.no_such_time
}

test "any other form isn't guessed at" {
  typed = each(
    "",
    "noon",
    "2008-09-23",
    "08-09-23 12:00",
    "2008-09-23 12:00:00.5",
    "2008-09-23 12:00+02:00",
    "2008-09-23 12:00 +00:00",
    "2008-09-23 12:00 local",
    "2008-09-23 12:0é",
  )
  expect read(typed, station_epoch(), :utc) fails BadTime.unreadable
}

fn at(stamp: Str) -> Moment { time.parse(stamp) else panic("that isn't a time") }

fn read_in_new_york(typed: Str, epoch: Str) -> Int {
  with Intl = Device("America/New_York") { read(typed, at(epoch), :local("America/New_York")) }
}

test "a local time has the offset of its own day, and one with UTC after it has none" {
  for (typed, meant) in [
    ("2008-11-01 08:00", "2008-11-01T12:00:00Z"),
    ("2008-11-03 08:00", "2008-11-03T13:00:00Z"),
    (" 2008-11-03 08:00:00 local ", "2008-11-03T13:00:00Z"),
    ("2008-11-03 08:00 -05:00", "2008-11-03T13:00:00Z"),
    ("2008-11-03 08:00 UTC", "2008-11-03T08:00:00Z"),
    ("2008-11-02 01:30 UTC", "2008-11-02T01:30:00Z"),
    ("2008-11-02 01:30 -04:00", "2008-11-02T05:30:00Z"),
    ("2008-11-02 01:30:00 -05:00 local", "2008-11-02T06:30:00Z"),
  ] {
    expect read_in_new_york(typed, "2008-11-01T00:00:00Z") == at(meant).seconds()
  }
}

test "a local time that's skipped, repeated or given the wrong offset isn't guessed at" {
  (spring, fall) = ("2008-03-01T00:00:00Z", "2008-11-01T00:00:00Z")
  expect read_in_new_york("2008-03-09 02:30", spring) fails BadTime.skipped
  expect read_in_new_york("2008-11-02 01:30", fall) fails BadTime.repeated(
    1_225_603_800,
    1_225_607_400,
  )
  expect read_in_new_york("2008-11-03 01:30 -04:00", fall) fails BadTime.wrong_offset(1_225_675_800)
  expect read_in_new_york("2008-11-03 01:30 -05:00 UTC", fall) fails BadTime.unreadable
  expect read_in_new_york("2008-11-03 01:30 local UTC", fall) fails BadTime.unreadable
}

test "text that only looks like an offset is blamed on the time's form" {
  typed =
    each("2008-11-03-01:30", "2008-11-03 -05:00", "-5", "2008-11-03é01:30 -5", "2008-11-03 1:30 -5")
  expect read_in_new_york(typed, "2008-11-01T00:00:00Z") fails BadTime.unreadable
}

test "an offset is read only as the page would write it" {
  expect [" -05:00", " +05:45", " +00:00", "  -00:44:30"].map(text => read_offset(text))
    == [some(-18_000), some(20_700), some(0), some(-2670)]
  other =
    each("-05:00", " -5:00", " 05:00", " +100:00", " -04:60", " -05:00:00", " -04:59:60", " -00:00")
  expect read_offset(other) is none
}

test "a repeated time needs no offset if the limit rules one out" {
  expect read_in_new_york("2008-11-02 01:30", "2008-10-03T06:00:00Z") == 1_225_603_800
  expect read_in_new_york("2008-11-02 01:30", "2008-12-02T06:00:00Z") == 1_225_607_400
  expect read_in_new_york("2008-11-02 01:30 -05:00", "2008-10-03T06:00:00Z") fails BadTime.too_far
  expect read_in_new_york("2008-11-02 01:30", "2008-10-03T05:00:00Z") fails BadTime.too_far
}
