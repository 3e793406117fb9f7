// The daylight-saving changes, which stand between the wall clock and elapsed time.
import csv
import time
import zone { LocalTime, Offset, OffsetSeconds, Zone }
import ./sheet { Mistake, Row }
import ./wall_time { WallTime }

// When the clocks reach `from`, they're set to `to`.
pub data Change { from: WallTime, to: WallTime }

// The change skips or repeats the readings from `low` up to, but not including, `high`.
fn Change.low(self) -> Moment { min(@from.reading, @to.reading) }
fn Change.high(self) -> Moment { max(@from.reading, @to.reading) }

// Only the time between two instants matters to a bill, so nobody has to give an offset from UTC.
// `zone` counts as UTC until the first change.
pub type Clocks { zone: Zone, changes: List<Change> }

// Why a wall time doesn't name one instant.
pub type BadTime = skipped(Change) | ambiguous(Change) | out_of_range

pub BadTime is Shown {
  fn text(self) -> Text {
    match self {
      :skipped(change) =>
        "never happened: the clocks went forward from {change.from} to {change.to}"
      :ambiguous(change) => "happened twice: the clocks went back from {change.from} to {change.to}"
      :out_of_range => "is outside the years 1 to 9998"
    }
  }
}

pub fn Clocks.wall_time(self, instant: Moment) -> WallTime {
  WallTime { reading: instant + 1s * @zone.offset_at(instant).seconds }
}

// In the calendar's first and last years, an instant may fall off the end, and Zone then gives
// wrong answers.
pub fn is_in_range(wall: WallTime) -> Bool { 0 < wall.date().year < 9999 }

pub spec fn Clocks.shows_only_at(self, wall: WallTime, instant: Moment) -> Bool {
  every other: Moment { (@wall_time(other) == wall) == (other == instant) }
}

// Returns the one instant at which the clocks showed `wall`.
pub fn Clocks.instant(self, wall: WallTime) -> Moment {
  require wall.reading.micros() % 1m.micros() == 0
  claim if succeeds { @shows_only_at(wall, result) }
  claim if fails and is_in_range(wall) {
    every other: Moment { not @shows_only_at(wall, other) }
  }

  if not is_in_range(wall) { fail BadTime.out_of_range }

  local = LocalTime { date: wall.date(), time: time.time_of_day(wall.reading) }
  match @zone.to_moment(local) {
    :unique(instant) => instant
    :skipped(..) => fail BadTime.skipped(@change_over(wall))
    :ambiguous(..) => fail BadTime.ambiguous(@change_over(wall))
  }
}

fn Clocks.change_over(self, wall: WallTime) -> Change {
  @changes.first_where(change => change.low() <= wall.reading < change.high())
    else panic("only a change can skip or repeat a time")
}

type ShiftMinutes = Int where 1 <= it <= 1440

data ChangeCells { when: WallTime, direction: Text, minutes: ShiftMinutes }
ChangeCells is csv.Csv

fn change_of(row: Row<ChangeCells>) -> Change {
  if not is_in_range(row.cells.when) {
    fail Mistake { line: row.line, message: "when {BadTime.out_of_range}" }
  }

  shift = match row.cells.direction.lower_ascii() {
    "forward" => 1m * row.cells.minutes
    "back" => -1m * row.cells.minutes
    else => fail Mistake { line: row.line, message: "direction must be forward or back" }
  }

  Change { from: row.cells.when, to: WallTime { reading: row.cells.when.reading + shift } }
}

pub fn Clocks.read(text: Str) -> Clocks {
  var rows = sheet.read<ChangeCells>(text)
  rows.sort_by(row => row.cells.when.reading)

  var changes = List<Change>(), offsets = List<(Moment, Offset)>(), ahead = 0s
  for at, row in rows {
    change = change_of(row)

    // Otherwise the order of the two would be unclear, and a repeated row would count twice.
    if changes.last() is some(previous) and change.low() <= previous.high() {
      fail Mistake {
        line: row.line,
        message: "this change overlaps the one on line {rows[at - 1].line}",
      }
    }

    instant = change.from.reading - ahead
    ahead += change.to.reading - change.from.reading
    seconds = OffsetSeconds.of(ahead.seconds())
      else fail Mistake { line: row.line, message: "the changes add up to more than a week" }
    offsets.push((instant, Offset { seconds, name: "" }))
    changes.push(change)
  }

  Clocks { zone: Zone.from_changes(Offset { seconds: 0, name: "" }, offsets), changes }
}
