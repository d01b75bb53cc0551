// Times of day, counted in whole minutes from midnight.
import time { Date }
import unicode

pub const minutes_in_day = 24 * 60

pub type Minute = Int where 0 <= it < minutes_in_day

// The present minute, by her own clock.
pub data Now { date: Date, minute: Minute }

pub fn Now.has_reached(self, date: Date, minute: Minute) -> Bool {
  date < @date or (date == @date and minute <= @minute)
}

// Writes a time on the 24-hour clock. One that runs past midnight goes on to 24:10, as it does in
// a Japanese timetable.
pub fn show(minute: Int) -> Text { "{minute.floor_div(60)}:{minute.floor_mod(60).zero_pad(2)}" }

// Reads "7:42", "07:42" or "7.42", and also "742", which is all that a phone's number pad can type.
pub fn parse(typed: Str) -> Minute? {
  text = narrowed(unicode.trim(typed)).replace(".", ":")
  (hours, minutes) = match text.bytes.cut(':') {
    (before, some(after)) => (before, after)
    (digits, none) if digits.size >= 3 => (digits[..digits.size - 2], digits[digits.size - 2..])
    else => return none
  }

  if hours.size > 2 or minutes.size != 2 { return none }
  (hour, minute) = (try hours.parse_digits(10), try minutes.parse_digits(10))
  if hour > 23 or minute > 59 { return none }
  Minute.of(Int(hour) * 60 + Int(minute))
}

// A Japanese keyboard types full-width digits, colons and spaces. This gives the ASCII ones.
pub fn narrowed(text: Str) -> Text {
  var plain = ""
  for char in text.chars {
    match char {
      '：' => plain.push(':')
      '\u{3000}' => plain.push(' ')
      else => if unicode.digit_value(char) is some(digit) {
        plain.add("{digit}")
      } else {
        plain.push_char(char)
      }
    }
  }

  plain
}

// Says how a vehicle kept to its timetable.
pub fn show_delay(minutes: Int) -> Text {
  if minutes == 0 { return "on time" }
  if minutes > 0 { "{minutes} min late" } else { "{-minutes} min early" }
}
