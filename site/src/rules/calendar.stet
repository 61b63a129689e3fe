// The days of the week, and the hours that everyone keeps.

pub table Weekday | title: Str  | short: Str {
  monday          | "Monday"    | "Mon"
  tuesday         | "Tuesday"   | "Tue"
  wednesday       | "Wednesday" | "Wed"
  thursday        | "Thursday"  | "Thu"
  friday          | "Friday"    | "Fri"
  saturday        | "Saturday"  | "Sat"
  sunday          | "Sunday"    | "Sun"
}

// A time of day is a number of minutes since midnight. The hours from bedtime to dawn are skipped.
pub const hour = 60
pub const dawn = 5 * hour
pub const closing_time = 15 * hour
pub const bedtime = 21 * hour

// The world moves on by this many minutes at a time.
pub const tick_minutes = 5

// Days are counted from 0, which is the Monday of week 1.
pub fn weekday_of(day: Size) -> Weekday { Weekday.all[day % 7] }
pub fn week_of(day: Size) -> Int { day / 7 + 1 }

pub fn time_text(minute: Int) -> Text {
  "{(minute / hour).zero_pad(2)}:{(minute % hour).zero_pad(2)}"
}

expect time_text(dawn + 5) == "05:05"
expect weekday_of(6) == :sunday and week_of(6) == 1
expect weekday_of(7) == :monday and week_of(7) == 2
