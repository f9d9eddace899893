// Today's date, and the month whose table the board is showing.
import locale
import time { Date, YearMonth }

pub var today = read_today()

// While this is none the board follows the calendar, even if it's left open past a month's end.
var chosen: YearMonth? = none

pub live this_month = @today.year_month()
pub live month = @chosen else @this_month
pub live is_this_month = @month == @this_month

// A board that shows this month offers no way back to it, and so has to be following the calendar.
tested claim @is_this_month == (@chosen is none)

fn read_today() -> Date {
  locale.local_date(Clock.now()) else panic("the clock is far off")
}

// A new month brings the board back from whichever one it was left on.
fn catch_up() {
  now = read_today()
  if now.year_month() != @this_month { @chosen = none }
  @today = now
}

fn until_midnight(today: Date) -> Duration? {
  midnight = try locale.moment_at(try today.plus_days(1), time.TimeOfDay.from_ms_since_midnight(0))
  midnight - Clock.now()
}

// Timers stop while a laptop sleeps, so this never trusts one for long.
task follow_the_clock {
  loop {
    await sleep(max(1s, min(until_midnight(@today) else 10m, 10m)))
    catch_up()
  }
}

task catch_up_on_return {
  loop {
    await Window.wait_for(["focus", "visibilitychange"])
    catch_up()
  }
}

pub fn show(month: YearMonth) {
  @chosen = if month == @this_month { none } else { month }
}
