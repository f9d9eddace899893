// Cutoffs as bulletins print them, such as 15MAR22, C and U.
import time
import unicode
import ./cutoffs { Cutoff }
import ./months { earliest_year }

// Two digits stand for a year from this one on.
const first_short_year = 1980

fn month_code(month: Int) -> Text { time.month_names[month - 1][..3].upper_ascii() }

pub fn write(cutoff: Cutoff) -> Text {
  match cutoff {
    :current => "C"
    :unavailable => "U"
    :before(date) => {
      is_short = first_short_year <= date.year < first_short_year + 100
      year = if is_short { (date.year % 100).zero_pad(2) } else { date.year.zero_pad(4) }
      "{date.day.zero_pad(2)}{month_code(date.month)}{year}"
    }
  }
}

// Reads C, U, 15MAR22, 15 Mar 2022 or 2022-03-15. It leaves out 3/4/22, which could be two dates.
pub fn read(typed: Str) -> Cutoff? {
  text = unicode.trim(typed).upper_ascii()
  match text {
    "C" | "CURRENT" => :current
    "U" | "UNAVAILABLE" => :unavailable
    else => :before(try (time.Date.parse(text) else read_date(text)))
  }
}

// Reads a day, three letters of a month and a year, however they're spaced.
pub fn read_date(typed: Str) -> time.Date? {
  text = typed.upper_ascii().replace(" ", "").replace("-", "")
  for month in 1..=12 {
    (day, some(year)) = text.cut_text(month_code(month)) else continue
    if day.size > 2 { return none }
    return time.Date.of(try read_year(year), month, try day.parse_digits(10))
  }

  none
}

fn read_year(text: Str) -> Int? {
  year = try text.parse_digits(10)
  match text.size {
    2 => first_short_year + (year - first_short_year).floor_mod(100)
    4 => year
    else => none
  }
}

// What has been typed for one queue in one month.
pub type Entry = blank | cutoff(Cutoff) | unreadable | too_early | too_late

pub fn Entry.as_cutoff(self) -> Cutoff? {
  if self is :cutoff(cutoff) { cutoff } else { none }
}

// A cutoff that's later than its own month is a slip, and one that would let everybody through.
pub fn entry(typed: Str, month: time.YearMonth) -> Entry {
  claim if result is :cutoff(cutoff) { read(typed) == cutoff }
  claim if result is :cutoff(:before(date)) { date <= month.last_day() }

  if unicode.trim(typed).is_empty() { return :blank }
  match read(typed) {
    none => :unreadable
    some(:before(date)) if date > month.last_day() => :too_late
    some(:before(date)) if date.year < earliest_year => :too_early
    some(cutoff) => :cutoff(cutoff)
  }
}
