// Days, as numbers that can be counted through. Messages and saved rows have dates instead.
import time

pub type Day = time.DayNumber

pub fn date_of(day: Day) -> time.Date { time.Date.from_day_number(day) }
