// Compares receipts with a slow model, from the files' text to the printed lines. The model is
// written from the spec, and counts quarter hours from the start of January 2027.
import ./card { Card }
import ./totals { Totals }

const ticks_per_day = 96

type DayPrice = Int where 0 <= it <= 9
type WeekPrice = Int where 0 <= it <= 50
type Day = Int where 0 <= it <= 13

// Times stay within three hours of midnight, so that they often meet a change or the end of grace.
type NearMidnight = Int where -12 <= it <= 12
type FewTicks = Int where 0 <= it <= 8

data Season { day: DayPrice, week: WeekPrice, allows_weeks: Bool }
data Time { day: Day, tick: NearMidnight }

// The seasons take turns, three days at a time. The clocks change once, and change back later.
data Shop { seasons: [Season; 4], change: Time, is_back_first: Bool, grace: FewTicks }

fn Time.ticks(self) -> Int { (@day + 1) * ticks_per_day + @tick }
fn date_text(ticks: Int) -> Text { "2027-01-{(ticks / ticks_per_day + 1).zero_pad(2)}" }

fn time_text(ticks: Int) -> Text {
  "{date_text(ticks)} {(ticks % ticks_per_day / 4).zero_pad(2)}:{(ticks % 4 * 15).zero_pad(2)}"
}

fn Shop.season(self, ticks: Int) -> Season { @seasons[ticks / ticks_per_day / 3 % 4] }
fn Shop.second_change(self) -> Int { @change.ticks() + 4 * ticks_per_day }

// What the wall clock shows after this many quarter hours.
fn Shop.shown(self, instant: Int) -> Int {
  shift = if @is_back_first { -4 } else { 4 }
  if @change.ticks() <= instant < @second_change() - shift { instant + shift } else { instant }
}

fn Shop.instants(self, wall: Int) -> List<Int> {
  [wall - 4, wall, wall + 4].filter(instant => @shown(instant) == wall)
}

table Word | ending: Str {
  unmarked | ""
  first    | " first"
  second   | " second"
}

// A time in the bookings file.
data Entry { wall: Int, word: Word = :unmarked }

fn Entry.text(self) -> Text { "{time_text(@wall)}{@word.ending}" }

fn Shop.meant_by(self, entry: Entry) -> Int? {
  match (entry.word, @instants(entry.wall)[..]) {
    (:unmarked, [only]) => only
    (:first, [earlier, _]) => earlier
    (:second, [_, later]) => later
    else => none
  }
}

data Mix { total: Int, lines: List<Text> }

// Tries every way to go on from `start`, and keeps the week if they tie.
fn Shop.best_mix(self, start: Int, returned: Int, quantity: Int, is_first: Bool) -> Mix {
  if not is_first and returned <= start + @grace { return Mix { total: 0, lines: [] } }

  wall = @shown(start)
  season = @season(wall)
  var choices: List<(Str, Int, Int)> = [("day", 1, season.day)]
  if season.allows_weeks { choices.insert(0, ("week", 7, season.week)) }
  mixes = choices.map(((unit, days, price)) => {
    rest = @best_mix(start + days * ticks_per_day, returned, quantity, false)
    var line = "{unit} from {time_text(wall)} {price * quantity}.00 S{wall / ticks_per_day / 3}"
    if quantity > 1 { line.add(", {quantity} at {price}.00") }
    Mix { total: price * quantity + rest.total, lines: [line] + rest.lines }
  })

  mixes.min_by(mix => mix.total) else panic("a day is always a choice")
}

const rate_headings = "band,first_date,last_date,day_price,week_price,weeks_allowed"

fn Shop.rate_row(self, band: Int) -> Text {
  first = band * 3 * ticks_per_day
  season = @season(first)
  "S{band},{date_text(first)},{date_text(first + 2 * ticks_per_day)},"
    + "{season.day},{season.week},{if season.allows_weeks { "yes" } else { "no" }}"
}

fn Shop.tariff(self, missing_band: Int? = none) -> Tariff {
  var rates = "{rate_headings}\n"
  for band in 0..10 {
    if missing_band != band { rates.add("{@rate_row(band)}\n") }
  }

  (first_way, second_way) = if @is_back_first { ("back", "forward") } else { ("forward", "back") }
  changes = """
    when,direction,minutes
    {time_text(@change.ticks())},{first_way},60
    {time_text(@second_change())},{second_way},60
    """
  Tariff { card: Card.read(rates).value, clocks: Clocks.read(changes), grace: 15m * @grace }
}

// The receipt's charges and total, without their padding and notes.
fn items_of(page: Str) -> List<Text> {
  page.lines()[3..].map(line => line.cut('(').0.words().list().join(" "))
}

fn counted(count: Int, noun: Str) -> Text { "{count} {noun}{if count == 1 { "" } else { "s" }}" }

fn length_text(ticks: Int) -> Text {
  var parts = List<Text>()
  if ticks >= ticks_per_day { parts.push(counted(ticks / ticks_per_day, "day")) }
  if ticks % ticks_per_day >= 4 { parts.push(counted(ticks % ticks_per_day / 4, "hour")) }
  if ticks % 4 > 0 { parts.push(counted(ticks % 4 * 15, "minute")) }
  parts.join(" ")
}

// The instant at which each day that's owed begins.
fn Shop.day_starts(self, pickup: Int, returned: Int) -> List<Int> {
  var starts: List<Int> = [pickup], next = pickup + ticks_per_day
  while returned > next + @grace {
    starts.push(next)
    next += ticks_per_day
  }

  starts
}

// The two lines above the charges.
fn Shop.remarks(self, pickup: Int, returned: Int) -> List<Text> {
  moved = match (@shown(returned) - returned) - (@shown(pickup) - pickup) {
    4 => " (the clocks went forward 1 hour)"
    -4 => " (the clocks went back 1 hour)"
    else => ""
  }

  days = @day_starts(pickup, returned).size
  late = returned - pickup - days * ticks_per_day
  grace = if late > 0 { " ({length_text(late)} late, within grace)" } else { "" }
  ["  out for {length_text(returned - pickup)}{moved}", "  owes {counted(days, "day")}{grace}"]
}

// Why a time isn't accepted, given that it doesn't name one instant.
fn Shop.objection(self, column: Str, cell: Str, wall: Int) -> Text {
  remedy = if cell.has(':') {
    "add first or second after the time to say which"
  } else {
    "write the return in full, with first or second after the time"
  }

  changes = (@change.ticks(), @second_change())
  (back, forward) = if @is_back_first { changes } else { (changes.1, changes.0) }
  why = match @instants(wall).size {
    0 => "never happened: the clocks went forward from {time_text(forward)} to {time_text(forward + 4)}"
    1 => "happened only once, so it has no first or second: "
      + "either the time or the list of clock changes is wrong"
    else => "happened twice: the clocks went back from {time_text(back)} to {time_text(back - 4)}"
      + "; {remedy}"
  }

  "the {column} time {time_text(wall)} {why}"
}

fn booking_for(from: Entry, to: Entry, quantity: Int = 1) -> Booking {
  read(
    "booking,pickup,return,quantity\nB,{from.text()},{to.text()},{quantity}",
    false,
  ).value[0].cells
}

fn reason_for(booking: Booking, tariff: Tariff) -> Text {
  _ = booking.receipt(tariff) catch refusal { return "{refusal}" }
  "none"
}

fn Shop.expect_agreement(self, from: Entry, to: Entry, quantity: Int = 1) {
  @expect_outcome(booking_for(from, to, quantity), from, to, quantity)
}

// However the booking is written, it gets the model's answer for these two times.
fn Shop.expect_outcome(self, booking: Booking, from: Entry, to: Entry, quantity: Int) {
  tariff = @tariff()
  match (@meant_by(from), @meant_by(to)) {
    (some(pickup), some(returned)) if pickup < returned => {
      page = booking.receipt(tariff).page
      best = @best_mix(pickup, returned, quantity, true)
      expect page.lines()[0] == "B: {from.text()} to {to.text()}"
      expect page.lines()[1..3].map(line => Text(line)) == @remarks(pickup, returned)
      expect items_of(page) == best.lines + ["total {best.total}.00"]
    }
    (some(_), some(_)) => expect reason_for(booking, tariff) == "the return isn't after the pickup"
    (some(_), none) =>
      expect reason_for(booking, tariff) == @objection("return", booking.returned, to.wall)
    else => expect reason_for(booking, tariff) == @objection("pickup", booking.pickup, from.wall)
  }
}

test "a receipt matches a slow model" (shop: Shop, from: Time, length: Time) {
  to = from.ticks() + length.ticks() - ticks_per_day
  shop.expect_agreement(Entry { wall: from.ticks() }, Entry { wall: to })
}

test "a receipt for several items matches the model" (
  shop: Shop,
  from: Time,
  length: Time,
  quantity: Quantity,
) {
  to = from.ticks() + length.ticks()
  shop.expect_agreement(Entry { wall: from.ticks() }, Entry { wall: to }, quantity)
}

test "a rental that starts or ends beside a change matches the model" (
  shop: Shop,
  near: NearMidnight,
  other: Time,
) {
  for change in [shop.change.ticks(), shop.second_change()] {
    for word in Word.all {
      beside = Entry { wall: change + near / 2, word }
      far = Entry { wall: other.ticks() }
      if beside.wall < far.wall {
        shop.expect_agreement(beside, far)
      } else {
        shop.expect_agreement(far, beside)
      }
    }
  }
}

// From just before the repeated hour to just after it.
type AroundRepeat = Int where -5 <= it <= 0

test "a rental that starts and ends around the repeated hour matches the model" (
  shop: Shop,
  from: AroundRepeat,
  to: AroundRepeat,
) {
  back = if shop.is_back_first { shop.change.ticks() } else { shop.second_change() }
  for from_word in Word.all {
    for to_word in Word.all {
      shop.expect_agreement(
        Entry { wall: back + from, word: from_word },
        Entry { wall: back + to, word: to_word },
      )
    }
  }
}

fn Shop.expect_date_alone(self, from: Entry, days_later: Int, quantity: Int) {
  to = Entry { wall: from.wall + days_later * ticks_per_day }
  booking = Booking { ..booking_for(from, to, quantity), returned: date_text(to.wall) }
  @expect_outcome(booking, from, to, quantity)
}

test "a date alone matches the model, with either end beside a change" (
  shop: Shop,
  near: NearMidnight,
  other: Day,
  quantity: Quantity,
) {
  for change in [shop.change.ticks(), shop.second_change()] {
    beside = change + near / 2
    days = other - beside / ticks_per_day  // It may be the same date, or an earlier one.
    for word in Word.all {
      shop.expect_date_alone(Entry { wall: beside, word }, days, quantity)
    }

    shop.expect_date_alone(Entry { wall: beside + days * ticks_per_day }, -days, quantity)
  }
}

// Does just what the reason says, or returns none if it gives no advice.
fn with_advice_taken(booking: Booking, reason: Str, to: Entry, word: Word) -> Booking? {
  match reason.cut_text("; ").1 {
    none => none
    some("add first or second after the time to say which") => if reason.starts_with("the pickup") {
      Booking { ..booking, pickup: "{booking.pickup}{word.ending}" }
    } else {
      Booking { ..booking, returned: "{booking.returned}{word.ending}" }
    }
    some("write the return in full, with first or second after the time") => Booking {
      ..booking,
      returned: Entry { ..to, word }.text(),
    }
    some(_) => panic("that advice is new")
  }
}

test "a clerk who takes a refusal's advice ends up with times that are accepted" (
  shop: Shop,
  near: AroundRepeat,
  is_date_alone: Bool,
) {
  back = if shop.is_back_first { shop.change.ticks() } else { shop.second_change() }
  if back + near < ticks_per_day { return }  // The model has no day before its first.

  tariff = shop.tariff()
  for (before, after) in [(0, 0), (1, 0), (0, 1)] {
    from = Entry { wall: back + near - before * ticks_per_day }
    to = Entry { wall: back + near + after * ticks_per_day }
    for word in [Word.first, Word.second] {
      var booking = booking_for(from, to)
      if is_date_alone { booking.returned = date_text(to.wall) }

      // There may be advice for each of the two times.
      for _ in 0..2 {
        booking = with_advice_taken(booking, reason_for(booking, tariff), to, word) else break
      }

      expect reason_for(booking, tariff)
        == if from == to { "the return isn't after the pickup" } else { "none" }
    }
  }
}

type EarlyBand = Int where 0 <= it <= 5

test "a gap in the card refuses just the bookings with a day in it" (
  shop: Shop,
  missing: EarlyBand,
  from: Time,
  length: Time,
) {
  to = from.ticks() + length.ticks()
  ([pickup], [returned]) = (shop.instants(from.ticks())[..], shop.instants(to)[..]) else return
  in_gap = shop.day_starts(pickup, returned)
    .map(start => shop.shown(start))
    .filter(wall => wall / ticks_per_day / 3 == missing)
  booking = booking_for(Entry { wall: from.ticks() }, Entry { wall: to })
  expect reason_for(booking, shop.tariff(missing)) == match in_gap.first() {
    some(wall) => "the rate card has no band for {date_text(wall)}"
    none => "none"
  }
}

test quantity_of {
  ""                           => 1
  "1"                          => 1
  "9999"                       => 9999
  "00000000000000000000000007" => 7
  "0"                          => none
  "10000"                      => none
  "18446744073709551617"       => none
}

test "a quantity is in digits alone" {
  expect quantity_of(each("+2", "-2", "1.5", "2.0", "1e2", "1,000", "1_0", "1 0", "x", "٢")) is none
}

type Kind = van | car | bike

data Order { kind: Kind, quantity: Quantity, from: Time, length: Time }
type Orders = List<Order> where it.size <= 6

test "a shop with classes matches a model of each class by itself, and so do its totals" (
  shop: Shop,
  seasons: [[Season; 4]; 3],
  orders: Orders,
) {
  models = seasons.map(own => Shop { ..shop, seasons: own })

  // The classes' rows are mixed, the latest come first, and only those are in capitals.
  var rates = "class,{rate_headings}\n"
  for band in reverse 0..10 {
    for at, kind in Kind.all {
      name = if band == 9 { kind.name.upper_ascii() } else { Text(kind.name) }
      rates.add("{name},{models[at].rate_row(band)}\n")
    }
  }

  tariff = Tariff { ..shop.tariff(), card: Card.read(rates).value }
  var sums = Totals(tariff.card), bills = List<(Kind, Int)>()
  for order in orders {
    from = Entry { wall: order.from.ticks() }
    to = Entry { wall: from.wall + order.length.ticks() }
    (some(pickup), some(returned)) = (shop.meant_by(from), shop.meant_by(to)) else continue
    best = models[Int(order.kind)].best_mix(pickup, returned, order.quantity, true)
    bills.push((order.kind, best.total))

    booking = Booking { ..booking_for(from, to, order.quantity), class: order.kind.name }
    billed = booking.receipt(tariff)
    class_line = "  class {order.kind.name.upper_ascii()}"
    expect billed.page.lines()[1] == class_line
    expect items_of(billed.page.replace("{class_line}\n", ""))
      == best.lines + ["total {best.total}.00"]
    sums.add(billed)
  }

  var block = "total for {counted(bills.size, "booking")}: {bills.sum(one => one.1)}.00\n"
  for kind in Kind.all {
    own = bills.filter(one => one.0 == kind)
    if own.is_empty() { continue }
    block.add("  {kind.name.upper_ascii()}: {counted(own.size, "booking")}, ")
    block.add("{own.sum(one => one.1)}.00\n")
  }

  expect sums.text(tariff.card, 0) == block
}
