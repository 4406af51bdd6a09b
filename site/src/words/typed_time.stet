// Reads the time that's typed in its box, or that Now puts there, or says why it can't be chosen.
import time
import ../orbit/time_limit { is_in_reach, is_within_30_days }
import ../orbit/time_zone { TimeZone }

const digits_and_colon = ascii_set("0123456789:")

pub type BadTime =
  | unreadable
  | no_such_time
  | skipped
  | repeated(first: Int, again: Int)
  | unreadable_offset(reading: Int)
  | wrong_offset(reading: Int)
  | too_far
  | now_too_far(age: Duration)

// Reads "2008-09-23 12:00:00". The seconds are optional, and so is what the page writes after
// them: "UTC", which overrules the zone, or else a local time's offset and "local".
pub fn read(typed: Str, epoch: Moment, zone: TimeZone) -> Int {
  claim if succeeds { is_within_30_days(result, epoch) }

  text = typed.trim()
  if zone == :utc or text.ends_with("UTC") {
    return only_in_reach([read_reading(without(text, "UTC"))], epoch)
  }

  (plain, offset) = cut_offset(without(text, "local"))
  reading = read_reading(plain)
  seconds = zone.seconds_at(reading)
  if seconds.is_empty() { fail BadTime.skipped }
  if offset.is_empty() { return only_in_reach(seconds, epoch) }
  if not is_in_form(offset) { fail BadTime.unreadable_offset(reading) }
  meant = seconds.filter(second => zone.written_offset(second) == offset.trim())
  if meant.is_empty() { fail BadTime.wrong_offset(reading) }
  only_in_reach(meant, epoch)
}

fn without(text: Str, label: Str) -> Str { (text.strip_suffix(label) else text).trim() }

// An offset is whatever follows the time of day, if that has a sign in it, as "-5" and "UTC−5" do.
fn cut_offset(text: Str) -> (Str, Str) {
  end = text.bytes.skip(min(11, text.size), digits_and_colon)
  rest = text.bytes[end..]
  has_sign = rest.contains("+") or rest.contains("-") or rest.contains("−")
  if end > 11 and has_sign { (text[..end], text[end..]) } else { (text, "") }
}

// Whether it's spaced and spelled as the page would write it, so that no other text means the same.
fn is_in_form(spaced: Str) -> Bool {
  offset = spaced.trim()
  form = form_of(offset).replace("-", "+")
  spaced.ends_with(" {offset}")
    and (form == "+99:99".bytes or (form == "+99:99:99".bytes and "01" <= offset[7..] < "60"))
    and offset[4] < '6'
    and offset != "-00:00"
}

fn form_of(text: Str) -> List<u8> {
  text.bytes.map(character => if character.is_digit() { '9' } else { character })
}

fn read_reading(text: Str) -> Int {
  form = form_of(text)
  if form != "9999-99-99 99:99".bytes and form != "9999-99-99 99:99:99".bytes {
    fail BadTime.unreadable
  }

  date = time.Date.parse(text.bytes[..10]) else fail BadTime.no_such_time
  time_of_day = time.TimeOfDay.parse(text.bytes[11..]) else fail BadTime.no_such_time
  date.at(time_of_day).seconds()
}

// Of the seconds that some text could mean, one is never picked by a guess.
fn only_in_reach(seconds: [Int], epoch: Moment) -> Int {
  claim succeeds == (seconds.count(second => is_within_30_days(second, epoch)) == 1)
  claim if succeeds { seconds.has(result) and is_within_30_days(result, epoch) }

  match seconds.filter(second => is_in_reach(second, epoch)) {
    [] => fail BadTime.too_far
    [only] => only
    [first, again, ..] => fail BadTime.repeated(first, again)
  }
}

pub fn accept_now(now: Moment, epoch: Moment) -> Int {
  claim succeeds == is_within_30_days(now.seconds(), epoch)
  claim if succeeds { result == now.seconds() }

  if not is_in_reach(now.seconds(), epoch) { fail BadTime.now_too_far(now - epoch) }
  now.seconds()
}
