import ../examples { Example }
import ./orbit { Orbit }

test "a lap is flown in whole seconds, from an epoch before 1970 too" {
  station = Orbit(Example.station.satellite().set)
  (period, epoch) = (station.period_seconds, station.epoch)
  expect Instant.epoch.after_laps(0.0, period, epoch) == :epoch
  expect Instant.epoch.after_laps(1.0, period, epoch) == :second(1_221_913_540 + 5496)
  expect Instant.second(100).after_laps(0.5, period, epoch) == :second(100 + 2748)
  expect Instant.second(-1).seconds_after(Moment.from_ms(-2250)) == 1.25
}
