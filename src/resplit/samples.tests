// Short ways for tests to write their data.
import time { Date, YearMonth }

pub fn day(text: Str) -> Date { Date.read(text) else panic("that isn't a date") }
pub fn month_of(text: Str) -> YearMonth { YearMonth.read(text) else panic("that isn't a month") }
