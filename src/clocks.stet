// The daylight-saving changes, which stand between the wall clock and elapsed time.
// This file turns wall times into instants and back, and clocks_file.stet reads the list.
part clocks_file, proofs/clocks

import ./wall_time { WallTime }
import ./written_time { WrittenTime }

// When the clocks reach `from`, they're set to `to`.
pub data Change { from: WallTime, to: WallTime }

// The change skips or repeats the readings from `low` up to, but not including, `high`.
fn Change.low(self) -> Moment { min(@from.reading, @to.reading) }
fn Change.high(self) -> Moment { max(@from.reading, @to.reading) }

// How far the change puts the clocks forward. Like every number in the specs here, it's in
// microseconds.
pub spec fn Change.shift(self) -> Int { @to.reading.micros() - @from.reading.micros() }

// Only the time between two instants matters to a bill, so nobody has to give an offset from UTC.
// The clocks count as UTC until the first change. `made_at` has the instant of each change.
pub type Clocks { pub readonly changes: List<Change>, made_at: List<Moment> }
  claim are_apart(@changes)
  claim are_timed(@changes, @made_at)

// The changes are in order, and no reading is skipped or repeated by two of them.
spec fn are_apart(changes: [Change]) -> Bool {
  every at, change in changes {
    is_in_range(change.from)
      and change.shift().abs() <= 24h.micros()
      and every earlier in 0..at { changes[earlier].high() < change.low() }
  }
}

// How far ahead the clocks are after this many changes.
spec fn ahead_after(changes: [Change], count: Int) -> Int {
  changes[..count.clamp(0, changes.size)].sum(change => change.shift())
}

spec fn are_timed(changes: [Change], made_at: [Moment]) -> Bool {
  made_at.size == changes.size and every at, instant in made_at {
    instant.micros() == changes[at].from.reading.micros() - ahead_after(changes, at)
      and ahead_after(changes, at + 1).abs() < drift_limit.micros()
      and every earlier in 0..at { made_at[earlier] < instant }
  }
}

// What the clocks show, going by the list alone: they run until they reach a change's `from`, are
// set to its `to`, and run on from there.
pub spec fn Clocks.shown_at(self, instant: Moment) -> Int { run_on(@changes, 0, instant.micros()) }

// What the clocks show when they'd show `reading` but for the changes from `next` on.
pub spec fn run_on(changes: [Change], next: Int, reading: Int) -> Int {
  decreases max(changes.size - next, 0)

  change = changes.get(next) else return reading
  if reading < change.from.reading.micros() { return reading }
  run_on(changes, next + 1, reading + change.shift())
}

// Why a written time doesn't name one instant.
pub type BadTime = skipped(Change) | ambiguous(Change) | not_repeated | out_of_range

pub BadTime is Shown {
  fn text(self) -> Text {
    match self {
      :skipped(change) =>
        "never happened: the clocks went forward from {change.from} to {change.to}"
      :ambiguous(change) => "happened twice: the clocks went back from {change.from} to {change.to}"
      :not_repeated => "happened only once, so it has no first or second: "
        + "either the time or the list of clock changes is wrong"
      :out_of_range => "is outside the years 1 to 9998"
    }
  }
}

pub fn Clocks.wall_time(self, instant: Moment) -> WallTime {
  // Beyond these limits, which are 18,000 years from 1970, a Moment can't hold the answer.
  claim result.reading.micros() == @shown_at(instant).clamp(-(1 << 59), 1 << 59) by {
    shown_in_stretch(self, instant)
  }

  count = @made_at.partition_point(at => at <= instant)
  if count == 0 { return WallTime { reading: instant } }
  WallTime { reading: @changes[count - 1].to.reading + (instant - @made_at[count - 1]) }
}

const start_of_year_1 = Moment.from_seconds(-62_135_596_800)
const start_of_year_9999 = Moment.from_seconds(253_370_764_800)

// In the calendar's first and last years, a change could set the clocks to a time that has no date.
pub fn is_in_range(wall: WallTime) -> Bool { start_of_year_1 <= wall.reading < start_of_year_9999 }

pub spec fn Clocks.shows(self, wall: WallTime, instant: Moment) -> Bool {
  @shown_at(instant) == wall.reading.micros()
}

pub spec fn Clocks.shows_only_at(self, wall: WallTime, instant: Moment) -> Bool {
  every other: Moment { @shows(wall, other) == (other == instant) }
}

pub spec fn Clocks.shows_just_at(self, wall: WallTime, first: Moment, second: Moment) -> Bool {
  first < second
    and every other: Moment { @shows(wall, other) == (other == first or other == second) }
}

pub spec fn Clocks.shows_twice(self, wall: WallTime) -> Bool {
  any first: Moment {
    any second: Moment { @shows_just_at(wall, first, second) }
  }
}

// A time with no word means the only instant at which the clocks showed it. One with a word means
// the earlier or the later of just two.
pub spec fn Clocks.means(self, written: WrittenTime, instant: Moment) -> Bool {
  match written.showing {
    none => @shows_only_at(written.wall, instant)
    some(:first) => any later: Moment { @shows_just_at(written.wall, instant, later) }
    some(:second) => any earlier: Moment { @shows_just_at(written.wall, earlier, instant) }
  }
}

// What the reason says is so, and the change that it names is a listed one that did it.
pub spec fn Clocks.is_true_of(self, written: WrittenTime, reason: BadTime) -> Bool {
  wall = written.wall
  match reason {
    :skipped(change) => @changes.has(change)
      and change.from.reading <= wall.reading < change.to.reading
      and every instant: Moment { not @shows(wall, instant) }
    :ambiguous(change) => written.showing is none
      and @changes.has(change)
      and change.to.reading <= wall.reading < change.from.reading
      and @shows_twice(wall)
    :not_repeated => written.showing is not none
      and any instant: Moment { @shows_only_at(wall, instant) }
    :out_of_range => not is_in_range(wall)
  }
}

// Returns the one instant that `written` means.
pub fn Clocks.instant(self, written: WrittenTime) -> Moment {
  claim if succeeds {
    every other: Moment { @means(written, other) == (other == result) }
  }

  claim if fails and is_in_range(written.wall) {
    every other: Moment { not @means(written, other) }
  }

  claim if fails reason { @is_true_of(written, reason) }
  claim if succeeds {
    result.micros() == written.wall.reading.micros() - moved_before(@changes, written)
  }

  // Whatever the rules above say, no time that a listed change skips is accepted. One that's
  // accepted has a word just if a listed change repeats it.
  claim if succeeds {
    is_in_range(written.wall) and every change in @changes {
      not (change.from.reading <= written.wall.reading < change.to.reading)
    }
  }

  claim if succeeds {
    (written.showing is not none) == any change in @changes {
      change.to.reading <= written.wall.reading < change.from.reading
    }
  }

  wall = written.wall
  if not is_in_range(wall) { fail BadTime.out_of_range }

  count = @changes.partition_point(change => change.low() <= wall.reading)
  proof shown_when(self, wall, count)
  if count > 0 {
    change = @changes[count - 1]
    if wall.reading < change.to.reading { fail BadTime.skipped(change) }
    if wall.reading < change.from.reading {
      first = @made_at[count - 1] - (change.from.reading - wall.reading)
      second = @made_at[count - 1] + (wall.reading - change.to.reading)
      proof shown_twice(self, wall, count - 1)
      prove @shows(wall, first) and @shows(wall, second)
      proof moved_before_second(@changes, wall, count)
      return match written.showing {
        none => fail BadTime.ambiguous(change)
        some(:first) => first
        some(:second) => second
      }
    }
  }

  // The changes that come up to `wall` are the first `count`. Saying so saves a long search.
  proof moved_up_to(@changes, wall, count)
  only = if count == 0 {
    wall.reading
  } else {
    @made_at[count - 1] + (wall.reading - @changes[count - 1].to.reading)
  }

  prove @shows_only_at(wall, only)
  if written.showing is not none { fail BadTime.not_repeated }
  only
}

// How far the changes that come up to `wall` have put the clocks forward. Their order doesn't
// matter.
pub spec fn moved_by(changes: [Change], wall: WallTime) -> Int {
  changes.sum(change => if change.from.reading <= wall.reading { change.shift() } else { 0 })
}

// The same for a written time, whose second showing also comes after the change that repeats it.
pub spec fn moved_before(changes: [Change], written: WrittenTime) -> Int {
  if written.showing is not some(:second) { return moved_by(changes, written.wall) }
  changes.sum(change => if change.to.reading <= written.wall.reading { change.shift() } else { 0 })
}

// A clock change never adds or removes time: what elapses between two times is what the wall clock
// suggests, less however far the clocks were put forward in between.
pub proof fn changes_add_no_time(clocks: Clocks, earlier: WrittenTime, later: WrittenTime) {
  claim if clocks.instant(earlier) returns start and clocks.instant(later) returns end {
    (end - start).micros()
      == (later.wall.reading - earlier.wall.reading).micros()
        - (moved_before(clocks.changes, later) - moved_before(clocks.changes, earlier))
  }

  // So a return is after its pickup just when it's written as later, unless one is a first showing
  // and the other a second.
  claim if clocks.instant(earlier) returns start and clocks.instant(later) returns end {
    if earlier.showing is none or later.showing is none or earlier.showing == later.showing {
      (start < end) == (earlier.wall.reading < later.wall.reading)
    }
  }
}
