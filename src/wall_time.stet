// A date and time as a clerk reads them off the wall, to the minute.
import time { Date, TimeOfDay }
import zone

// `reading` is the Moment at which UTC would show the same. That makes these easy to compare, but
// it isn't when anything happened. Only `Clocks.instant` can tell that.
pub data WallTime { reading: Moment }

pub fn WallTime.date(self) -> Date { time.date(@reading) }

pub WallTime is Shown {
  fn text(self) -> Text { zone.format("%Y-%m-%d %H:%M", @reading) }
}

pub WallTime is FromText {
  misfit = "must be a date and time, such as 2027-03-14 09:30"

  fn read(text: Str) -> WallTime? {
    (date, rest) = text.cut(if text.has('T') { 'T' } else { ' ' })
    clock = try rest
    if clock.size != "HH:MM".size { return none }
    WallTime { reading: (try Date.parse(date)).at(try TimeOfDay.parse(clock)) }
  }
}

test "a time is written with a space or a T, and printed with a space" {
  expect WallTime.read(each("2027-03-14 09:30", "2027-03-14T09:30"))?.text() == "2027-03-14 09:30"
  expect WallTime.read("0000-01-01 00:00")?.text() == "0000-01-01 00:00"
}

test "anything else isn't a time" {
  expect WallTime.read(each("", "2027-03-14", "2027-02-29 09:30", "2027-03-14 24:00")) is none
  expect WallTime.read(each("2027-03-14 9:30", "2027-03-14 09:30:15", "2027-03-14T09:30Z")) is none
}
