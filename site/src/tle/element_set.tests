import time

const first = "1 25544U 98067A   08264.51782528 -.00002182  00000-0 -11606-4 0  2927"
const second = "2 25544  51.6416 247.4627 0006703 130.5360 325.0288 15.72125391563537"

// The space station's lines, with one piece of text changed wherever it's found.
fn station(from: Str = "25544", to: Str = "25544") -> ElementSet {
  one = Line.of(:one, first.replace(from, to)) else panic("line 1 is refused")
  two = Line.of(:two, second.replace(from, to)) else panic("line 2 is refused")
  ElementSet(one, two)
}

fn epoch_of(written: Str) -> Text { time.format_ms(station("08264.51782528", written).epoch()) }

test "each number comes from its own columns" {
  set = station()
  angles = [Field.inclination, Field.node, Field.perigee, Field.mean_anomaly]
  expect angles.map(field => set.degrees(field)) == [51.6416, 247.4627, 130.536, 325.0288]
  expect (set.eccentricity, set.mean_motion) == (6703, 1_572_125_391)
}

test "a wrong digit or a lost minus sign fails its own line's check" {
  expect station().failed_checks() == []
  expect station("51.6416", "51.6417").failed_checks() == [Row.two]
  expect station("-.00002182", " .00002182").failed_checks() == [Row.one]
}

test "epochs count from day 1, and years turn over at 1957" {
  expect epoch_of("08264.51782528") == "2008-09-20T12:25:40.104Z"
  expect epoch_of("57001.00000000") == "1957-01-01T00:00:00.000Z"
  expect epoch_of("56366.50000000") == "2056-12-31T12:00:00.000Z"
  expect epoch_of("98  0.00000000") == "1997-12-31T00:00:00.000Z"
  expect epoch_of("19366.25000000") == "2020-01-01T06:00:00.000Z"
}

test "numbers that mean nothing are refused" {
  expect station(" 51.6416", "180.0000").degrees(:inclination) == 180.0
  expect station("247.4627", "360.0000").degrees(:node) == 360.0
  expect station(" 51.6416", "180.0001") fails :out_of_range(:inclination)
  expect station("247.4627", "360.0001") fails :out_of_range(:node)
  expect station("130.5360", "360.0001") fails :out_of_range(:perigee)
  expect station("325.0288", "360.0001") fails :out_of_range(:mean_anomaly)
  expect station("264.51782528", "367.00000000") fails :out_of_range(:epoch_day)
  expect station("15.72125391", " 0.00000000") fails :out_of_range(:mean_motion)
  expect station("2 25544", "2 25545") fails :different_satellites
}

test "a catalog number may begin with a letter" {
  expect catalog_number(station(to: "A0001").one) == 100_001
  expect catalog_number(station(to: "J2931").one) == 182_931
  expect catalog_number(station(to: "Z9999").two) == 339_999
}
