// Reads and checks the clocks file. It's a part of clocks.stet, so that it can make a `Clocks`.
part of clocks

import csv
import ./sheet { Mistake, Row }

// The changes have to add up to less than this, either way. It's a week and two hours, because
// that's the limit on an offset in Stet's `zone` library, which once held the changes. Real ones
// come nowhere near it, so its message rounds it to "more than a week". That's true of every list
// that's refused, though one that's less than two hours over a week is accepted.
const drift_limit = 170h

type ShiftMinutes = Int where 1 <= it <= 1440

data ChangeCells { when: WallTime, direction: Text, minutes: ShiftMinutes }
ChangeCells is csv.Csv

spec fn ChangeCells.is_valid(self) -> Bool {
  is_in_range(@when)
    and (@direction.lower_ascii() == "forward" or @direction.lower_ascii() == "back")
}

// The change that the row stands for.
spec fn ChangeCells.change(self) -> Change {
  to = if @direction.lower_ascii() == "forward" {
    @when.reading + 1m * @minutes
  } else {
    @when.reading - 1m * @minutes
  }

  Change { from: @when, to: WallTime { reading: to } }
}

spec fn listed(rows: [Row<ChangeCells>]) -> [Change] { rows.map(row => row.cells.change()) }

// In whatever order they're listed, no two changes overlap or touch, and they never add up to too
// much.
spec fn is_valid_list(rows: [Row<ChangeCells>]) -> Bool {
  every at, row in rows {
    row.cells.is_valid()
      and moved_by(listed(rows), row.cells.when).abs() < drift_limit.micros()
      and every earlier in 0..at { rows[earlier].cells.change().is_clear_of(row.cells.change()) }
  }
}

spec fn Change.is_clear_of(self, other: Change) -> Bool {
  max(@from.reading, @to.reading) < min(other.from.reading, other.to.reading)
    or max(other.from.reading, other.to.reading) < min(@from.reading, @to.reading)
}

fn change_of(row: Row<ChangeCells>) -> Change {
  claim succeeds == row.cells.is_valid()
  claim if succeeds { result == row.cells.change() }

  if not is_in_range(row.cells.when) {
    fail Mistake { line: row.line, message: "when {BadTime.out_of_range}" }
  }

  shift = match row.cells.direction.lower_ascii() {
    "forward" => 1m * row.cells.minutes
    "back" => -1m * row.cells.minutes
    else => fail Mistake { line: row.line, message: "direction must be forward or back" }
  }

  Change { from: row.cells.when, to: WallTime { reading: row.cells.when.reading + shift } }
}

pub fn Clocks.read(text: Str) -> Clocks {
  claim if succeeds { sheet.read<ChangeCells>(text) succeeds }
  claim if sheet.read<ChangeCells>(text) returns file {
    succeeds == is_valid_list(file.rows)
      and if succeeds { is_permutation(result.changes, listed(file.rows)) }
  }

  var rows = sheet.read<ChangeCells>(text).rows
  spec unsorted = rows
  rows.sort_by(row => row.cells.when.reading)
  proof order_is_ignored(rows, unsorted)
  Clocks.of_sorted(rows)
}

spec fn are_in_order(rows: [Row<ChangeCells>]) -> Bool {
  every at, row in rows {
    every earlier in 0..at { rows[earlier].cells.when.reading <= row.cells.when.reading }
  }
}

fn Clocks.of_sorted(rows: [Row<ChangeCells>]) -> Clocks {
  proved require are_in_order(rows)
  claim succeeds == is_valid_list(rows)
  claim if succeeds { result.changes == listed(rows) }

  var changes = List<Change>(), made_at = List<Moment>(), ahead = 0s
  for at, row in rows {
    invariant changes == listed(rows[..at])
    invariant are_apart(changes) and are_timed(changes, made_at)
    invariant ahead.micros() == ahead_after(changes, changes.size) and ahead.abs() < drift_limit

    change = change_of(row)

    // Otherwise the order of the two would be unclear, and a repeated row would count twice.
    if changes.last() is some(previous) and change.low() <= previous.high() {
      fail Mistake {
        line: row.line,
        message: "this change overlaps the one on line {rows[at - 1].line}",
      }
    }

    made_at.push(change.from.reading - ahead)
    changes.push(change)
    ahead += change.to.reading - change.from.reading
    if ahead.abs() >= drift_limit {
      proof drift_is_invalid(rows, changes, at)
      fail Mistake { line: row.line, message: "the changes add up to more than a week" }
    }
  }

  prove every at, row in rows {
    moved_by(changes, row.cells.when) == ahead_after(changes, at + 1)
  }

  Clocks { changes, made_at }
}
