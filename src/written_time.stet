// A pickup or a return as a clerk writes it: a wall time, and a word if the clocks showed it twice.
import time { Date, parsed_date }
import ./wall_time { Fields, WallTime }

// Whether it's before the clocks went back, or afterwards.
pub type Showing = first | second

pub data WrittenTime { wall: WallTime, showing: Showing? = none }

// How a return was written.
pub type Form = in_full | date_alone

// `time` is in full, whichever form it was written in.
pub data WrittenReturn { time: WrittenTime, form: Form }

// What follows the time, for the claims below.
pub spec fn WrittenTime.ending(self) -> [u8] {
  match @showing {
    none => ""
    some(:first) => " first"
    some(:second) => " second"
  }
}

// The text is the time and then its ending, in any letter case.
pub spec fn WrittenTime.is_in(self, text: Str) -> Bool {
  size = "YYYY-MM-DD HH:MM".size
  text.slice(0, size) is some(start)
    and WallTime.read(start) == @wall
    and text.bytes[size..].equals_no_case_ascii(@ending())
}

pub WrittenTime is Shown {
  fn text(self) -> Text {
    claim result == @wall.text() + @ending()

    if @showing is some(showing) { "{@wall} {showing.name}" } else { "{@wall}" }
  }
}

pub fn WrittenTime.read(text: Str) -> WrittenTime? {
  claim every written: WrittenTime { written.is_in(text) == (result == written) }

  size = "YYYY-MM-DD HH:MM".size
  wall = try WallTime.read(try text.slice(0, size))
  ending = text.bytes[size..]
  if ending.is_empty() { return WrittenTime { wall } }
  if ending.equals_no_case_ascii(" first") { return WrittenTime { wall, showing: :first } }
  if ending.equals_no_case_ascii(" second") { return WrittenTime { wall, showing: :second } }
  none
}

// A return is a time in full, or a date alone, which gets the pickup's hour and minute. That has no
// word, so in a repeated hour it's refused and not guessed at.
pub fn WrittenReturn.read(text: Str, pickup: WallTime) -> WrittenReturn? {
  claim every written: WrittenTime {
    if written.is_in(text) { result?.time == written }
  }

  claim match parsed_date(text) {
    none => result?.time == WrittenTime.read(text)
    some(date) => result?.time is some(written)
      and written.showing is none
      and every fields: Fields {
        if pickup.has(fields) { written.wall.has(Fields { ..fields, date }) }
      }
  }

  claim if result is some(returned) {
    (returned.form is :date_alone) == (parsed_date(text) is not none)
  }

  match Date.parse(text) {
    some(date) => WrittenReturn {
      time: WrittenTime { wall: pickup.with_date(date) },
      form: :date_alone,
    }
    none => WrittenReturn { time: try WrittenTime.read(text), form: :in_full }
  }
}

test "a word is read in any case, and printed in lower case" {
  time = each("2027-11-07 01:30", "2027-11-07T01:30")
  expect WrittenTime.read(time)?.text() == "2027-11-07 01:30"
  expect WrittenTime.read("{time} {each("first", "FIRST")}")?.text() == "2027-11-07 01:30 first"
  expect WrittenTime.read("{time} {each("second", "seCond")}")?.text() == "2027-11-07 01:30 second"
}

test "only one space and one of the two words may follow a time" {
  expect WrittenTime.read(
    "2027-11-07 01:30{each("first", "  first", "\tfirst", "Tfirst", " ", "é")}"
  ) is none
  expect WrittenTime.read(
    "2027-11-07 01:30 {each("third", "1st", "firs", "seconds", "first second")}"
  ) is none
  expect WrittenTime.read(each("first", "2027-11-07 first", "2027-11-07 01:3é first")) is none
}

test "a date alone gets the pickup's time of day, in any year" {
  clock = each("00:00", "09:30", "23:59")
  dates = ["0000-01-01", "1969-12-31", "2028-02-29", "9999-12-31"]
  pickup = WallTime.read("{each(dates)} {clock}") else panic("that's a time")
  date = each(dates)
  expect WrittenReturn.read(date, pickup)?.time.text() == "{date} {clock}"
}

test "a date alone has four digits, two and two, and nothing after them" {
  pickup = WallTime.read("2027-05-01 09:00") else panic("that's a time")
  text = each("2027-5-6", "20270506", "2027/05/06", "+027-05-06", "12027-05-06", "2027-05-é")
  expect WrittenReturn.read(text, pickup) is none
  expect WrittenReturn.read("2027-05-06{each("T", "Z", " 09", " first")}", pickup) is none
}
