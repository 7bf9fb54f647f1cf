// Times on the session's clock, such as 09:30:00.000125, counted in nanoseconds from midnight.

pub const second = 1_000_000_000
pub const minute = 60 * second
pub const hour = 60 * minute

// Hours have two digits and may pass 23, so that a session can run through midnight.
pub type Time = Int where 0 <= it <= 100 * hour

fn two_digits(text: Str) -> Int? {
  if text.size != 2 { return none }
  Int(try text.parse_digits(10))
}

fn parse_fraction(digits: Str) -> Int? {
  if digits.size > 9 { return none }
  Int(try digits.parse_digits(10)) * 10.pow(9 - digits.size)
}

// Reads HH:MM:SS, with up to nine decimal places.
pub fn parse(text: Str) -> Time? {
  (whole, fraction) = text.cut('.')
  [hours_text, minutes_text, seconds_text] = whole.split(':').list() else return none
  hours = try two_digits(hours_text)
  minutes = try two_digits(minutes_text)
  seconds = try two_digits(seconds_text)
  if minutes > 59 or seconds > 59 { return none }

  nanoseconds = if fraction is some(digits) { try parse_fraction(digits) } else { 0 }
  hours * hour + minutes * minute + seconds * second + nanoseconds
}

// The fewest decimal places, out of 0, 3, 6 and 9, that show these nanoseconds exactly.
pub fn places_for(nanoseconds: Int) -> Int {
  [0, 3, 6].first_where(places => nanoseconds % 10.pow(9 - places) == 0) else 9
}

pub fn format_with(time: Time, places: Int) -> Text {
  require places_for(time) <= places <= 9

  whole = [time / hour, time / minute % 60, time / second % 60].map(n => n.zero_pad(2)).join(":")
  if places == 0 { whole } else { "{whole}.{(time % second).zero_pad(9)[..places]}" }
}

pub fn format(time: Time) -> Text { format_with(time, places_for(time)) }

expect parse("09:30:01.25") == 9 * hour + 30 * minute + 1_250_000_000
expect format(25 * hour + 1000) == "25:00:00.000001"

test "a malformed time is refused" {
  text = each("", "9:30:00", "09:30", "09:60:00", "09:30:60", "09:30:00.", "09:30:00.0123456789")
  expect parse(text) is none
}

test "a time reads back as it was written" (time: Time) {
  if time < 100 * hour { expect parse(format(time)) == time }
}
