// Short ways to write the values that tests need.
import time { Date, YearMonth }
import ./cutoffs { Cutoff }

pub fn day(text: Str) -> Date { Date.parse(text) else panic("that isn't a date") }

pub fn month(text: Str) -> YearMonth { YearMonth.parse(text) else panic("that isn't a month") }

pub fn before(text: Str) -> Cutoff { :before(day(text)) }
