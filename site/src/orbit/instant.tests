import ../examples { Example }

fn station() -> Ellipse { Ellipse(Example.station.satellite().set) }

test "a time is read with or without its seconds, its spaces or UTC" {
  typed = each("2008-09-23 12:00", " 2008-09-23 12:00:00 ", "2008-09-23 12:00:00 UTC")
  expect read(typed, station().epoch) == 1_222_171_200
}

test "the limit is 30 days on each side of the epoch, which isn't a whole second" {
  epoch = station().epoch
  expect read("2008-10-20 12:25:40", epoch) == latest(epoch)
  expect read("2008-08-21 12:25:41", epoch) == earliest(epoch)
  expect read(
    each("2008-10-20 12:25:41", "2008-08-21 12:25:40", "0000-01-01 00:00"),
    epoch,
  ) fails BadTime.too_far
}

test "a time that doesn't exist isn't rolled over" {
  typed = each(
    "2008-09-31 00:00",
    "2008-09-23 24:00",
    "2008-09-23 12:60",
    "2008-09-23 23:59:60",
    "2008-13-01 00:00",
    "2008-10-00 00:00",
    "2009-02-29 00:00",
  )
  expect read(typed, station().epoch) fails BadTime.no_such_time
}

test "any other form isn't guessed at" {
  typed = each(
    "",
    "noon",
    "2008-09-23",
    "08-09-23 12:00",
    "2008-09-23 12:00:00.5",
    "2008-09-23 12:00+02:00",
    "2008-09-23 12:0é",
  )
  expect read(typed, station().epoch) fails BadTime.unreadable
}

test "a lap is flown in whole seconds, from an epoch before 1970 too" {
  expect Instant.epoch.after_laps(station(), 0.0) == :epoch
  expect Instant.epoch.after_laps(station(), 1.0) == :second(1_221_913_540 + 5496)
  expect Instant.second(100).after_laps(station(), 0.5) == :second(100 + 2748)
  expect Instant.second(-1).seconds_after(Moment.from_ms(-2250)) == 1.25
}
