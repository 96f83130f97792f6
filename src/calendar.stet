// Days, as numbers that can be counted through. Messages and saved rows have dates instead.
import time
import tzdata
import zone

pub type Day = time.DayNumber

pub const first_possible_day: Day = -719_528  // January 1 of the year 0
pub const last_possible_day: Day = 2_932_896  // December 31, 9999

pub fn date_of(day: Day) -> time.Date { time.Date.from_day_number(day) }

pub type Weekday = mon | tue | wed | thu | fri | sat | sun

// These two lines let a weekday be the key of a JSON object.
pub Weekday is Shown {
  fn text(self) -> Text { @name }
}

pub Weekday is FromText {
  misfit = "must be mon, tue, wed, thu, fri, sat or sun"
  fn read(text: Str) -> Weekday? { Weekday.from_name(text) }
}

pub fn weekday_of(date: time.Date) -> Weekday { Weekday.all[date.weekday() - 1] }

pub type TimeZone { name: Text, rules: zone.Zone }

pub TimeZone is Shown {
  fn text(self) -> Text { @name }
}

pub TimeZone is FromText {
  misfit = "must be a time zone, such as America/Chicago"
  fn read(text: Str) -> TimeZone? { TimeZone { name: text, rules: try tzdata.load(text) } }
}

pub fn TimeZone.today(self, now: Moment) -> Day { @rules.to_local(now).date.day_number() }
pub fn TimeZone.time_of_day(self, now: Moment) -> time.TimeOfDay { @rules.to_local(now).time }
