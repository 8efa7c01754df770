// The numbers that walk-ins go by.
import time { Date }

pub const last_number = 9999

pub type Number = Int where 1 <= it <= last_number

const first_day = Date { year: 2027, month: 1, day: 1 }

// The page writes 1,000 with a comma, so that's read too.
pub fn parse_number(text: Str) -> Number? {
  digits = match text.trim().cut(',') {
    (whole, none) => "{whole}"
    (first, some(rest)) if first.size == 1 and first != "0" and rest.size == 3 => "{first}{rest}"
    else => return none
  }

  Number.of(try digits.parse_digits(10))
}

pub fn number_of_the_day(date: Date) -> Number {
  spec days = date.day_number() - first_day.day_number()
  claim result == if days < 0 { 1 } else if days > 9998 { 9999 } else { days + 1 }

  (Int(date.day_number()) - first_day.day_number() + 1).clamp(1, last_number)
}
