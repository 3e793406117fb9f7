// Compares receipts with a slow model, from the files' text to the printed lines. The model is
// written from the spec, and counts quarter hours from the start of January 2027.
import ./card { Card }
import ./sheet

const ticks_per_day = 96

type DayPrice = Int where 0 <= it <= 9
type WeekPrice = Int where 0 <= it <= 50
type Day = Int where 0 <= it <= 13

// Times stay within three hours of midnight, so that they often meet a change or the end of grace.
type NearMidnight = Int where -12 <= it <= 12
type FewTicks = Int where 0 <= it <= 8

data Season { day: DayPrice, week: WeekPrice, allows_weeks: Bool }
data Time { day: Day, tick: NearMidnight }

// The seasons take turns, three days at a time. The clocks change once, and change back later.
data Shop { seasons: [Season; 4], change: Time, is_back_first: Bool, grace: FewTicks }

fn Time.ticks(self) -> Int { (@day + 1) * ticks_per_day + @tick }
fn date_text(ticks: Int) -> Text { "2027-01-{(ticks / ticks_per_day + 1).zero_pad(2)}" }

fn time_text(ticks: Int) -> Text {
  "{date_text(ticks)} {(ticks % ticks_per_day / 4).zero_pad(2)}:{(ticks % 4 * 15).zero_pad(2)}"
}

fn Shop.season(self, ticks: Int) -> Season { @seasons[ticks / ticks_per_day / 3 % 4] }
fn Shop.second_change(self) -> Int { @change.ticks() + 4 * ticks_per_day }

// What the wall clock shows after this many quarter hours.
fn Shop.shown(self, instant: Int) -> Int {
  shift = if @is_back_first { -4 } else { 4 }
  if @change.ticks() <= instant < @second_change() - shift { instant + shift } else { instant }
}

fn Shop.instants(self, wall: Int) -> List<Int> {
  [wall - 4, wall, wall + 4].filter(instant => @shown(instant) == wall)
}

data Mix { total: Int, lines: List<Text> }

// Tries every way to go on from `start`, and keeps the week if they tie.
fn Shop.best_mix(self, start: Int, returned: Int, is_first: Bool) -> Mix {
  if not is_first and returned <= start + @grace { return Mix { total: 0, lines: [] } }

  wall = @shown(start)
  season = @season(wall)
  var choices: List<(Str, Int, Int)> = [("day", 1, season.day)]
  if season.allows_weeks { choices.insert(0, ("week", 7, season.week)) }
  mixes = choices.map(((unit, days, price)) => {
    rest = @best_mix(start + days * ticks_per_day, returned, false)
    line = "{unit} from {time_text(wall)} {price}.00 S{wall / ticks_per_day / 3}"
    Mix { total: price + rest.total, lines: [line] + rest.lines }
  })

  mixes.min_by(mix => mix.total) else panic("a day is always a choice")
}

fn Shop.terms(self) -> Terms {
  var rates = "band,first_date,last_date,day_price,week_price,weeks_allowed\n"
  for band in 0..10 {
    first = band * 3 * ticks_per_day
    season = @season(first)
    rates.add("S{band},{date_text(first)},{date_text(first + 2 * ticks_per_day)},")
    rates.add("{season.day},{season.week},{if season.allows_weeks { "yes" } else { "no" }}\n")
  }

  (first_way, second_way) = if @is_back_first { ("back", "forward") } else { ("forward", "back") }
  changes = """
    when,direction,minutes
    {time_text(@change.ticks())},{first_way},60
    {time_text(@second_change())},{second_way},60
    """
  Terms { card: Card.read(rates), clocks: Clocks.read(changes), grace: 15m * @grace }
}

// The receipt's charges and total, without their padding and notes.
fn items_of(page: Str) -> List<Text> {
  page.lines()[3..].map(line => line.cut('(').0.words().list().join(" "))
}

test "a receipt matches a slow model" (shop: Shop, from: Time, length: Time) {
  terms = shop.terms()
  to = from.ticks() + length.ticks() - ticks_per_day
  rows = sheet.read<Booking>("booking,pickup,return\nB,{time_text(from.ticks())},{time_text(to)}")
  booking = rows[0].cells

  match (shop.instants(from.ticks())[..], shop.instants(to)[..]) {
    ([pickup], [returned]) if pickup < returned => {
      best = shop.best_mix(pickup, returned, true)
      expect items_of(booking.receipt(terms)) == best.lines + ["total {best.total}.00"]
    }
    else => expect booking.receipt(terms) fails Refusal(_)
  }
}
