// A date and time as a clerk reads them off the wall, to the minute.
import time { Date, TimeOfDay }

// `reading` is the Moment at which UTC would show the same. That makes these easy to compare, but
// it isn't when anything happened. Only `Clocks.instant` can tell that.
pub data WallTime { reading: Moment }

pub fn WallTime.date(self) -> Date {
  claim every date: Date {
    if 0 <= @reading.micros() - time.epoch_day(date) * 24h.micros() < 24h.micros() {
      result == date
    }
  }

  time.date(@reading)
}

// The same time of day on another date, whatever the clocks did in between.
pub fn WallTime.with_date(self, date: Date) -> WallTime {
  claim every fields: Fields {
    if @has(fields) { result.has(Fields { ..fields, date }) }
  }

  WallTime { reading: date.at(time.time_of_day(@reading)) }
}

// What a clerk writes down, for the claims below.
pub data Fields { date: Date, hour: time.Hour, minute: time.MinuteOrSecond }

// The form 2027-03-14 09:30, with some separator in place of the space.
pub spec fn Fields.written(self, separator: u8) -> [u8] {
  time.date_text(@date) + [separator] + zero_padded(@hour, 2) + ":" + zero_padded(@minute, 2)
}

pub spec fn Fields.are_in(self, text: Str) -> Bool {
  text == @written(' ') or text == @written('T')
}

pub spec fn WallTime.has(self, fields: Fields) -> Bool {
  @reading.micros()
    == time.epoch_day(fields.date) * 24h.micros()
      + fields.hour * 1h.micros()
      + fields.minute * 1m.micros()
}

pub WallTime is Shown {
  fn text(self) -> Text {
    claim every fields: Fields {
      if @has(fields) { result == fields.written(' ') }
    } by {
      time.epoch_day_round_trip(fields.date)
    }

    clock = time.time_of_day(@reading)
    "{@date()} {clock.hour.zero_pad(2)}:{clock.minute.zero_pad(2)}"
  }
}

pub WallTime is FromText {
  misfit = "must be a date and time, such as 2027-03-14 09:30"

  fn read(text: Str) -> WallTime? {
    claim if result is some(wall) {
      any fields: Fields { fields.are_in(text) and wall.has(fields) }
    }

    claim every fields: Fields {
      if fields.are_in(text) { result is some(wall) and wall.has(fields) }
    }

    fields = try fields_in(text)
    WallTime {
      reading: fields.date.at(TimeOfDay {
        hour: fields.hour,
        minute: fields.minute,
        second: 0,
        ms: 0,
      }),
    }
  }
}

fn fields_in(text: Str) -> Fields? {
  claim every fields: Fields { fields.are_in(text) == (result == fields) } by {
    has_its_parts(fields, ' ')
  }

  claim if result is some(fields) { fields.are_in(text) }

  bytes = text.bytes
  if bytes.size != "YYYY-MM-DD HH:MM".size or bytes[10] is not ' ' | 'T' or bytes[13] != ':' {
    return none
  }

  Fields {
    date: try Date.parse(bytes[..10]),
    hour: try time.Hour.of(try two_digits(bytes[11..13])),
    minute: try time.MinuteOrSecond.of(try two_digits(bytes[14..])),
  }
}

fn two_digits(pair: [u8]) -> Int? {
  require pair.size == 2
  claim if result is some(number) { pair == zero_padded(number, 2) }
  claim every number in 0..100 {
    if pair == zero_padded(number, 2) { result == number }
  }

  if not (pair[0].is_digit() and pair[1].is_digit()) { return none }
  Int(pair[0] - '0') * 10 + Int(pair[1] - '0')
}

proof fn has_its_parts(fields: Fields, separator: u8) {
  spec text = fields.written(separator)
  claim text.size == 16 and text[10] == separator and text[13] == ':'
  claim time.parsed_date(text[..10]) == fields.date
  claim text[11..13] == zero_padded(fields.hour, 2) and text[14..] == zero_padded(fields.minute, 2)

  time.date_text_round_trip(fields.date, [])
}

test "a time is written with a space or a T, and printed with a space" {
  expect WallTime.read(each("2027-03-14 09:30", "2027-03-14T09:30"))?.text() == "2027-03-14 09:30"
  expect WallTime.read("0000-01-01 00:00")?.text() == "0000-01-01 00:00"
}

test "a time needs a real date, an hour and a minute, and takes nothing more" {
  expect WallTime.read(each("", "2027-03-14", "2027-02-29 09:30", "2027-03-14 24:00")) is none
  expect WallTime.read(each("2027-03-14 9:30", "2027-03-14 09:30:15", "2027-03-14T09:30Z")) is none
}

test "each field has just its digits, and a minute is below 60" {
  expect WallTime.read(
    "2027-03-14 {each("09:60", "09.30", "+9:30", "09:-1", " 9:30", "0a:30", "09:3:")}"
  ) is none
  expect WallTime.read(
    each("2027-03-14t09:30", "2027-03-14_09:30", "2027-3-14  09:30", "2027-03-1é09:30")
  ) is none
}
