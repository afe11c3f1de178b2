// Date arithmetic for clocks and deadlines.
import time { Date }

// A date that was worked out isn't in the years 0 to 9999.
pub data OutsideCalendar {}

// If the later month is too short for the day, this gives its last day.
pub fn months_after(start: Date, months: Int) -> Date {
  start.plus_months(months) else fail OutsideCalendar {}
}

pub fn days_after(start: Date, days: Int) -> Date {
  claim if succeeds { time.days_between(start, result) == days }

  start.plus_days(days) else fail OutsideCalendar {}
}

pub fn later(date: Date, other: Date?) -> Date {
  if other is some(rival) and rival > date { rival } else { date }
}

// A day that comes once a year, written as 06-30. 02-29 is the last day of February in any year.
pub data AnnualDay { month: time.Month, day: time.Day }

const leap_year = 2000

AnnualDay is Shown {
  fn text(self) -> Text { "{@month.zero_pad(2)}-{@day.zero_pad(2)}" }
}

pub AnnualDay is FromText {
  misfit = "must be a month and a day, such as 06-30"

  fn read(text: Str) -> AnnualDay? {
    date = try Date.read("{leap_year}-{text}")
    AnnualDay { month: date.month, day: date.day }
  }
}

fn AnnualDay.in_year(self, year: Int) -> Date {
  first_of_month = Date.of(year, @month, 1) else fail OutsideCalendar {}
  first_of_month.with_day(@day)
}

internal fn AnnualDay.first_on_or_after(self, start: Date) -> Date {
  claim if succeeds { start <= result and result.year <= start.year + 1 }
  claim if succeeds { @is_first_from(start, result) }

  this_year = @in_year(start.year)
  if this_year >= start { this_year } else { @in_year(start.year + 1) }
}

internal spec fn AnnualDay.is_first_from(self, start: Date, date: Date) -> Bool {
  start <= date and @falls_on(date) and not @falls_between(start, date)
}

// From `start` up to the day before `end`.
internal spec fn AnnualDay.falls_between(self, start: Date, end: Date) -> Bool {
  any date: Date { @falls_on(date) and start <= date and date < end }
}

spec fn AnnualDay.falls_on(self, date: Date) -> Bool {
  date.month == @month and date.day == min(@day, time.days_in_month(date.year, date.month))
}
