import messages { Intl }
import time
import tzdata
import zone { Zone }

// Stands in for a browser that's in this zone, with Stet's own copy of the tz database.
pub type Device { pub rules: Zone }

pub fn Device.new(name: Str) -> Device { Device { rules: tzdata.load(name) else panic("no zone") } }

pub Device is Intl {
  fn utc_offset_seconds(self, at: Moment, _zone: messages.Zone) -> Int? {
    @rules.offset_at(at).seconds
  }

  forward format,
    format_parts,
    translate,
    format_number,
    format_moment,
    format_relative_time,
    format_list,
    zone_name,
    first_weekday,
    decimal_mark,
    date_order,
    ranks,
    language_tag,
    language_prefix
}

// The first second after each change of the clocks, in all the years that an epoch can reach.
pub fn changes(name: Str) -> List<Int> {
  rules = Device(name).rules
  var found = List<Int>(), at = time.parse("1956-11-01T00:00:00Z") else panic("that's a time")
  while rules.next_change(at) is some(next) and time.date(next).year <= 2057 {
    found.push(next.seconds())
    at = next
  }

  found
}

test "at every change of every zone, a wall time has the seconds that lib/zone gives it"
    with Intl = messages.English {} {
  set_time_limit(120s)

  for name in tzdata.names() {
    rules = Device(name).rules
    local = TimeZone.local(name)
    with Intl = Device(name) {
      for change in changes(name) {
        (last, first) = (local.wall_time(change - 1), local.wall_time(change))
        for wall_time in [last, last + 1, first - 1, first] {
          expected: List<Int> = match rules.to_moment(
            Zone.new_utc().to_local(Moment.from_seconds(wall_time))
          ) {
            :unique(only) => [only.seconds()]
            :ambiguous(earlier, later) => [earlier.seconds(), later.seconds()]
            :skipped(_, _) => []
          }

          expect local.seconds_at(wall_time) == expected
        }
      }
    }
  }
}

test "an offset has a sign, hours and minutes, and seconds if it needs them"
    with Intl = messages.English {} {
  for (name, written) in [
    ("America/St_Johns", "-03:30"), ("Asia/Tokyo", "+09:00"), ("Africa/Accra", "+00:00"),
    ("Africa/Monrovia", "-00:44:30"),
  ] {
    with Intl = Device(name) { expect TimeZone.local(name).written_offset(0) == written }
  }
}
