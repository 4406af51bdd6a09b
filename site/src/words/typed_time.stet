// Reads the time that's typed in its box, or that Now puts there, or says why it can't be chosen.
import time
import ../orbit/time_limit { is_in_reach, is_within_30_days }
import ../orbit/time_zone { TimeZone }

// In a form, 9 stands for any digit.
const date_form = "9999-99-99"
const time_of_day_start = date_form.size + " ".size

const digits_and_colon = ascii_set("0123456789:")

pub type BadTime =
  | unreadable
  | no_such_time
  | skipped
  | repeated(first: Int, again: Int)
  | unreadable_offset(wall_time: Int)
  | wrong_offset(wall_time: Int)
  | too_far
  | now_too_far(age: Duration)

// Reads "2008-09-23 12:00:00". The seconds are optional, and so is what the page writes after
// them: "UTC", which overrules the zone, or else a local time's offset and "local".
pub fn read(typed: Str, epoch: Moment, zone: TimeZone) -> Int {
  claim if succeeds { is_within_30_days(result, epoch) }

  text = typed.trim()
  if zone == :utc or text.ends_with(TimeZone.utc.mark()) {
    return only_in_reach([read_wall_time(without_mark(text, :utc))], epoch)
  }

  (plain, offset) = cut_offset(without_mark(text, zone))
  wall_time = read_wall_time(plain)
  seconds = zone.seconds_at(wall_time)
  if seconds.is_empty() { fail BadTime.skipped }
  if offset.is_empty() { return only_in_reach(seconds, epoch) }
  ahead = read_offset(offset) else fail BadTime.unreadable_offset(wall_time)
  meant = seconds.filter(second => zone.offset(second) == ahead)
  if meant.is_empty() { fail BadTime.wrong_offset(wall_time) }
  only_in_reach(meant, epoch)
}

fn without_mark(text: Str, zone: TimeZone) -> Str {
  (text.strip_suffix(zone.mark()) else text).trim()
}

// An offset is whatever follows the time of day, if that has a sign in it. So "-5" and "UTC−5" are
// offsets, and can be told the right form. The search starts after the date, whose hyphens aren't
// signs. With no offset, the second part is empty.
fn cut_offset(text: Str) -> (Str, Str) {
  if text.size <= time_of_day_start { return (text, "") }
  end = text.bytes.skip(time_of_day_start, digits_and_colon)
  rest = text.bytes[end..]
  has_time_of_day = end > time_of_day_start
  has_sign = rest.contains("+") or rest.contains("-") or rest.contains("−")
  if has_time_of_day and has_sign { (text[..end], text[end..]) } else { (text, "") }
}

// The seconds by which an offset is ahead of UTC, if it's written just as the page would write it.
// A refusal can then say that it's the wrong offset, and never be speaking of the right one in
// another spelling, such as "-04:00:00", "-03:60" or "-00:00".
fn read_offset(spaced: Str) -> Int? {
  text = spaced.trim()
  if not spaced.ends_with(" {text}") { return none }
  form = form_of(text).replace("-", "+")
  if form != "+99:99".bytes and form != "+99:99:99".bytes { return none }

  parts = text[1..].split(':').list().filter_map(part => part.to_int())
  size = parts[0] * 3600 + parts[1] * 60 + (if parts.size == 3 { parts[2] } else { 0 })
  ahead = if text.starts_with("-") { -size } else { size }
  if time_zone.spell_offset(ahead) == text { ahead } else { none }
}

fn read_wall_time(text: Str) -> Int {
  form = form_of(text)
  if form != "{date_form} 99:99".bytes and form != "{date_form} 99:99:99".bytes {
    fail BadTime.unreadable
  }

  date = time.Date.parse(text.bytes[..date_form.size]) else fail BadTime.no_such_time
  time_of_day = time.TimeOfDay.parse(text.bytes[time_of_day_start..]) else fail BadTime.no_such_time
  date.at(time_of_day).seconds()
}

fn form_of(text: Str) -> List<u8> {
  text.bytes.map(character => if character.is_digit() { '9' } else { character })
}

// Of the seconds that some text could mean, one is never picked by a guess.
fn only_in_reach(seconds: [Int], epoch: Moment) -> Int {
  claim succeeds == (seconds.count(second => is_within_30_days(second, epoch)) == 1)
  claim if succeeds { seconds.has(result) and is_within_30_days(result, epoch) }

  match seconds.filter(second => is_in_reach(second, epoch)) {
    [] => fail BadTime.too_far
    [only] => only
    [first, again, ..] => fail BadTime.repeated(first, again)
  }
}

pub fn accept_now(now: Moment, epoch: Moment) -> Int {
  claim succeeds == is_within_30_days(now.seconds(), epoch)
  claim if succeeds { result == now.seconds() }

  if not is_in_reach(now.seconds(), epoch) { fail BadTime.now_too_far(now - epoch) }
  now.seconds()
}
