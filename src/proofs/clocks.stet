// Why the tables in `Clocks` agree with a clock that is changed as listed.
part of clocks

// The clocks run evenly in the stretch between one change and the next.
spec fn Clocks.stretch_of(self, instant: Moment) -> Int {
  @made_at.partition_point(at => at <= instant)
}

proof fn shown_in_stretch(clocks: Clocks, instant: Moment) {
  claim clocks.shown_at(instant)
    == instant.micros() + ahead_after(clocks.changes, clocks.stretch_of(instant))

  runs_to_stretch(clocks, instant, clocks.stretch_of(instant))
}

proof fn runs_to_stretch(clocks: Clocks, instant: Moment, count: Int) {
  require 0 <= count <= clocks.stretch_of(instant)
  decreases count
  claim clocks.shown_at(instant)
    == run_on(clocks.changes, count, instant.micros() + ahead_after(clocks.changes, count))

  if count > 0 { runs_to_stretch(clocks, instant, count - 1) }
}

// The clocks pass `wall` in the stretch after this many changes.
spec fn Clocks.passes(self, wall: WallTime, count: Int) -> Bool {
  0 <= count <= @changes.size
    and (count == 0 or @changes[count - 1].to.reading <= wall.reading)
    and (count == @changes.size or wall.reading < @changes[count].from.reading)
}

spec fn Clocks.passes_at(self, wall: WallTime, count: Int, instant: Moment) -> Bool {
  @passes(wall, count) and instant.micros() == wall.reading.micros() - ahead_after(@changes, count)
}

// A time can only be shown just before or just after the last change that reaches down to it.
proof fn shown_when(clocks: Clocks, wall: WallTime, count: Int) {
  require 0 <= count <= clocks.changes.size
  require every at, change in clocks.changes { (change.low() <= wall.reading) == (at < count) }
  claim every instant: Moment {
    clocks.shows(wall, instant)
      == (clocks.passes_at(wall, count - 1, instant) or clocks.passes_at(wall, count, instant))
  } by {
    shown_in_stretch(clocks, instant)
  }
}

// A time that a change goes back over is shown once on each side of it, and never again.
proof fn shown_twice(clocks: Clocks, wall: WallTime, at: Int) {
  require 0 <= at < clocks.changes.size
  require clocks.changes[at].to.reading <= wall.reading < clocks.changes[at].from.reading
  claim clocks.shows_just_at(
    wall,
    clocks.made_at[at] - (clocks.changes[at].from.reading - wall.reading),
    clocks.made_at[at] + (wall.reading - clocks.changes[at].to.reading),
  )

  shown_when(clocks, wall, at + 1)
}

proof fn order_is_ignored(rows: [Row<ChangeCells>], others: [Row<ChangeCells>]) {
  require is_permutation(rows, others)
  claim is_permutation(listed(rows), listed(others))
  claim is_valid_list(rows) == is_valid_list(others)
}

proof fn moved_up_to(changes: [Change], wall: WallTime, count: Int) {
  require 0 <= count <= changes.size
  require every at, change in changes { (change.from.reading <= wall.reading) == (at < count) }
  claim moved_by(changes, wall) == ahead_after(changes, count)
}

proof fn moved_before_second(changes: [Change], wall: WallTime, count: Int) {
  require 0 <= count <= changes.size
  require every at, change in changes { (change.to.reading <= wall.reading) == (at < count) }
  claim moved_before(changes, WrittenTime { wall, showing: :second }) == ahead_after(changes, count)
}

proof fn drift_is_invalid(rows: [Row<ChangeCells>], changes: [Change], at: Int) {
  require 0 <= at < rows.size and are_in_order(rows) and changes == listed(rows[..at + 1])
  claim if is_valid_list(rows) { ahead_after(changes, at + 1).abs() < drift_limit.micros() }

  if is_valid_list(rows) {
    prove listed(rows)[..at + 1] == changes
    moved_up_to(listed(rows), rows[at].cells.when, at + 1)
  }
}
