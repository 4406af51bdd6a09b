import ../examples { Example }
import ../samples { reshaped }
import ../tle/element_set { Eccentricity, MeanMotion }
import ../tle/paste
import ../words/times { written }
import ../words/typed_time

const greenwich = Site { latitude: 51.5, longitude: 0.0 }

fn search(
  example: Example,
  site: Site = greenwich,
  lowest: F64 = 10.0,
  from: Str? = none,
) -> Search {
  orbit = Orbit(example.satellite().set)
  typed = from else return Search { orbit, site, lowest, from: :epoch }
  Search { orbit, site, lowest, from: :second(typed_time.read(typed, orbit.epoch, :utc)) }
}

fn times(pass: Pass) -> Text {
  "{written(pass.first, :utc)} {written(pass.highest, :utc)[11..]} {written(pass.last, :utc)[11..]}"
}

// These were worked out in Python.
test "the space station's passes match a separate calculation" {
  expect find(search(:station)).map(times) == [
    "2008-09-20 19:53:45 19:56:22 19:59:00",
    "2008-09-20 21:28:31 21:31:30 21:34:28",
    "2008-09-20 23:03:53 23:06:52 23:09:50",
    "2008-09-21 00:39:21 00:42:00 00:44:38",
    "2008-09-21 18:46:07 18:47:53 18:49:40",
    "2008-09-21 20:19:51 20:22:46 20:25:42",
    "2008-09-21 21:55:05 21:58:05 22:01:03",
    "2008-09-21 23:30:27 23:33:23 23:36:16",
    "2008-09-22 01:06:34 01:08:14 01:09:53",
    "2008-09-22 19:11:27 19:14:08 19:16:50",
    "2008-09-22 20:46:18 20:49:18 20:52:17",
    "2008-09-22 22:21:40 22:24:39 22:27:37",
    "2008-09-22 23:57:11 23:59:46 00:02:20",
  ]
}

test "a second that's exactly at the lowest elevation is a pass, and one just below isn't" {
  station = search(:station, from: "2008-10-20 10:00")
  top = find(station)[0].highest
  peak = station.elevation(top)
  expect find(Search { ..station, lowest: peak }) == [Pass { first: top, highest: top, last: top }]
  expect find(Search { ..station, lowest: peak.nextafter(90.0) }) == []
}

test "the span is 72 hours with both its ends, or as much as the limit leaves" {
  (from, first, last, stops) = each<(Str?, Str, Str, Bool)>(
    (none, "2008-09-20 12:25:41", "2008-09-23 12:25:40", false),
    ("2008-10-17 12:25:40", "2008-10-17 12:25:40", "2008-10-20 12:25:40", false),
    ("2008-10-17 12:25:41", "2008-10-17 12:25:41", "2008-10-20 12:25:40", true),
    ("2008-10-20 12:25:40", "2008-10-20 12:25:40", "2008-10-20 12:25:40", true),
  )
  span = search(:station, from: from).span()
  expect (written(span.first, :utc), written(span.last, :utc), span.stops_at_limit)
    == (first, last, stops)
}

test "a pass is already up, or still up, only if the span cuts it" {
  (from, is_cut) = each(("2008-09-20 19:53:45", false), ("2008-09-20 19:53:46", true))
  starting = search(:station, from: from)
  expect starting.is_already_up(find(starting)[0]) == is_cut

  ending =
    search(:station, from: if is_cut { "2008-09-17 19:58:59" } else { "2008-09-17 19:59:00" })
  last = find(ending).last() else panic("there are no passes")
  expect last.last == ending.span().last and ending.is_still_up(last) == is_cut
}

// From the pole, a circle round the equator is always equally far below the horizon.
test "the earliest second wins a tie" {
  text = Example.geostationary.text().replace("0.0019", "0.0000").replace("0000335", "0000000")
  orbit = Orbit(paste.decode(text).set)
  from = Instant.second(time_limit.latest(orbit.epoch) - 2000)
  level = Search { orbit, site: Site { latitude: 90.0, longitude: 0.0 }, lowest: -90.0, from }
  [pass] = find(level) else panic("it should always be up")
  peak = level.elevation(pass.highest)
  expect every second in pass.first..pass.highest { level.elevation(second) < peak }
  expect any second in pass.highest + 1..=pass.last { level.elevation(second) == peak }
}

type Tenths = Int where -900 <= it <= 900

// The limit cuts the span to ten minutes, which is when drift and decay have done the most.
test "on any orbit, a second is in a pass just when typing it puts the satellite up" (
  shape: Eccentricity,
  motion: MeanMotion,
  north: Tenths,
  east: Tenths,
) {
  set_time_limit(120s)

  text = reshaped(shape, motion).replace(" .00000099", "-.99999999")
  orbit = Orbit(paste.decode(text).set)
  site = Site { latitude: F64(north) / 10.0, longitude: F64(east) / 5.0 }
  first = time_limit.latest(orbit.epoch) - 600
  elevations = List.filled_by(601, later => {
    typed = Instant.second(typed_time.read(written(first + later, :utc), orbit.epoch, :utc))
    site.look(Position(orbit, typed.seconds_after(orbit.epoch))).elevation
  })

  // This is halfway through the span, so a pass usually begins or ends there.
  lowest = elevations[300]
  found = find(Search { orbit, site, lowest, from: :second(first) })
  for later, elevation in elevations {
    expect found.count(pass => pass.has(first + later)) == Int(elevation >= lowest)
  }
}
