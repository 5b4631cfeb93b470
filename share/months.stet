// The names of months and days, and counting from one month to another.
import time { Date, YearMonth }

const names: List<Text> = [
  "January", "February", "March", "April", "May", "June", "July", "August", "September", "October",
  "November", "December",
]

pub fn month_name(month: YearMonth) -> Text { "{names[month.month - 1]} {month.year}" }

// This is for the server's sentences, which are in English whoever reads them. The page knows the
// reader's locale, so it writes its own days with `show.day`.
pub fn day_name(date: Date) -> Text { "{names[date.month - 1].first_bytes(3)} {date.day}" }

pub fn month_after(month: YearMonth) -> YearMonth {
  claim 12 * result.year + result.month == 12 * month.year + month.month + 1

  months_ahead(month, 1)
}

pub fn month_before(month: YearMonth) -> YearMonth {
  claim 12 * result.year + result.month == 12 * month.year + month.month - 1

  months_back(month, 1)
}

pub fn months_ahead(month: YearMonth, count: Int) -> YearMonth {
  claim 12 * result.year + result.month == 12 * month.year + month.month + count

  month.plus_months(count) else panic("the books don't reach the year 9999")
}

pub fn months_back(month: YearMonth, count: Int) -> YearMonth {
  claim 12 * result.year + result.month == 12 * month.year + month.month - count

  month.plus_months(-count) else panic("the books don't reach the year 0")
}

expect month_name(YearMonth { year: 2027, month: 12 }) == "December 2027"
