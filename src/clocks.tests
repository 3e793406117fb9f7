import ./samples { clocks_of, new_york, written }

fn elapsed(from: Str, to: Str) -> Duration {
  clocks = clocks_of(new_york)
  clocks.instant(written(to)) - clocks.instant(written(from))
}

test "elapsed time is what a stopwatch would show" {
  expect elapsed("2027-03-13 10:00", "2027-03-14 10:00") == 23h
  expect elapsed("2027-11-06 10:00", "2027-11-07 10:00") == 25h
  expect elapsed("2027-01-01 10:00", "2028-01-01 10:00") == 24h * 365
  expect elapsed("2027-03-14 01:59", "2027-03-14 03:00") == 1m
  expect elapsed("2027-11-07 00:59", "2027-11-07 02:00") == 121m
}

test "first is before the clocks went back, and second is afterwards" {
  expect elapsed("2027-11-07 00:59", "2027-11-07 01:00 first") == 1m
  expect elapsed("2027-11-07 01:59 first", "2027-11-07 01:00 second") == 1m
  expect elapsed("2027-11-07 01:59 second", "2027-11-07 02:00") == 1m
  expect elapsed("2027-11-07 01:45 first", "2027-11-07 01:15 second") == 30m
}

fn explanation(rows: Str, time_text: Str) -> Text {
  clocks = clocks_of(rows)
  _ = clocks.instant(written(time_text)) catch why { return "{why}" }
  "none"
}

test "a skipped or ambiguous time is explained" {
  expect explanation(new_york, each("2027-03-14 02:00", "2027-03-14 02:59"))
    == "never happened: the clocks went forward from 2027-03-14 02:00 to 2027-03-14 03:00"
  expect explanation(new_york, each("2027-11-07 01:00", "2027-11-07 01:59"))
    == "happened twice: the clocks went back from 2027-11-07 02:00 to 2027-11-07 01:00"
  expect explanation("2027-04-04 00:00,back,30", "2027-04-03 23:30")
    == "happened twice: the clocks went back from 2027-04-04 00:00 to 2027-04-03 23:30"
}

test "changes work at both ends of the range" {
  rows = "0001-01-01 02:00,back,60\n0001-01-03 00:00,back,1440\n9998-12-31 22:00,forward,60"
  expect explanation(rows, each("0001-01-01 00:00", "9998-12-31 23:59")) == "none"
  expect explanation(rows, "0001-01-01 01:00").starts_with("happened twice")
  expect explanation(rows, "9998-12-31 22:30").starts_with("never happened")
}

test "the calendar's first and last years are refused" {
  // With these, a return at 9999-12-31 23:00 was once taken to be an hour later.
  expect mistake_in_changes("9999-12-22 04:39,back,600\n9999-12-31 20:14,back,60")
    == "2: when is outside the years 1 to 9998"
  expect explanation(new_york, each("0000-12-31 23:59", "9999-01-01 00:00", "9999-12-31 23:00"))
    == "is outside the years 1 to 9998"
}

fn mistake_in_changes(rows: Str) -> Text {
  _ = clocks_of(rows) catch mistake { return "{mistake.line}: {mistake.message}" }
  "nothing"
}

test "bad changes are explained" {
  expect mistake_in_changes("2027-03-14,forward,60")
    == "2: when must be a date and time, such as 2027-03-14 09:30"
  expect mistake_in_changes("2027-03-14 02:00,up,60") == "2: direction must be forward or back"
  expect mistake_in_changes("2027-03-14 02:00,back,{each(-60, 0, 1441)}")
    == "2: minutes must be 1 to 1440"
  expect mistake_in_changes("{new_york}\n{new_york}") == "5: this change overlaps the one on line 3"
  expect mistake_in_changes("2027-03-14 02:00,forward,60\n2027-03-14 03:30,back,60")
    == "3: this change overlaps the one on line 2"

  drifting = List.filled_by(8, year => "{2020 + year}-01-01 00:00,forward,1440").join("\n")
  expect mistake_in_changes(drifting) == "9: the changes add up to more than a week"
}

test "the changes may add up to a week and nearly two hours, either way" {
  direction = each("forward", "back")
  week = List.filled_by(7, year => "{2020 + year}-01-01 00:00,{direction},1440").join("\n")
  expect mistake_in_changes("{week}\n2027-01-01 00:00,{direction},119") == "nothing"
  expect mistake_in_changes("{week}\n2027-01-01 00:00,{direction},120")
    == "9: the changes add up to more than a week"
}

type FewMinutes = Int where 1 <= it <= 12
data Jump { gap: FewMinutes, is_back: Bool, minutes: FewMinutes }
type Jumps = List<Jump> where it.size <= 12

fn minute(number: Int) -> WallTime {
  WallTime { reading: written("2027-12-31 23:00").wall.reading + 1m * number }
}

test "the listed changes agree with a clock that ticks and is set by hand" (jumps: Jumps) {
  // `shown` is what the clock says at each tick.
  var shown = List<Int>(), hand = 0, rows = "", highest = 0
  for jump in jumps {
    from = highest + jump.gap + if jump.is_back { jump.minutes } else { 0 }
    while hand < from {
      shown.push(hand)
      hand += 1
    }

    hand += if jump.is_back { -jump.minutes } else { jump.minutes }
    highest = max(from, hand)
    rows = "{minute(from)},{if jump.is_back { "back" } else { "forward" }},{jump.minutes}\n{rows}"
  }

  while hand <= highest {
    shown.push(hand)
    hand += 1
  }

  clocks = clocks_of(rows)
  start = clocks.instant(WrittenTime { wall: minute(0) })
  for tick, number in shown { expect clocks.wall_time(start + 1m * tick) == minute(number) }
  for number in 0..=highest {
    plain = WrittenTime { wall: minute(number) }
    first = WrittenTime { ..plain, showing: :first }
    second = WrittenTime { ..plain, showing: :second }
    match shown.count(other => other == number) {
      0 => for time in [plain, first, second] { expect clocks.instant(time) fails :skipped(_) }
      1 => {
        expect shown.find(number) == (clocks.instant(plain) - start) / 1m
        for time in [first, second] { expect clocks.instant(time) fails :not_repeated }
      }
      else => {
        expect clocks.instant(plain) fails :ambiguous(_)
        expect shown.find(number) == (clocks.instant(first) - start) / 1m
        expect shown.find_last_where(other => other == number)
          == (clocks.instant(second) - start) / 1m
      }
    }
  }
}
