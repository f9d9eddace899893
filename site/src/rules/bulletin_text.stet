// Cutoffs as bulletins print them, such as 15MAR22, C and U.
import time
import ./cutoffs { Cutoff }

// Two digits stand for a year from this one on.
const first_short_year = 1980

fn month_code(month: Int) -> Text { time.month_names[month - 1][..3].upper_ascii() }

pub fn write(cutoff: Cutoff) -> Text {
  match cutoff {
    :current => "C"
    :unavailable => "U"
    :before(date) => {
      is_short = first_short_year <= date.year < first_short_year + 100
      year = if is_short { (date.year % 100).zero_pad(2) } else { date.year.zero_pad(4) }
      "{date.day.zero_pad(2)}{month_code(date.month)}{year}"
    }
  }
}
