// Lays out a bill for a clerk to read, or to hand to the customer.
import printf { replace_control_chars }
import ./bill { Bill, Quantity, Rental, Terms }
import ./mix { Charge, Money }
import ./written_time { WrittenTime }

// What a receipt's first line says.
pub data Title { booking: Str, pickup: WrittenTime, returned: WrittenTime }

// Writes a length of time as in "8 days 20 minutes".
fn in_words(length: Duration) -> Text {
  counts = [(length / 24h, "day"), (length % 24h / 1h, "hour"), (length % 1h / 1m, "minute")]
  var words = ""
  for (count, noun) in counts {
    if count <= 0 { continue }
    if not words.is_empty() { words.add(" ") }
    words.add(count.with_noun(noun))
  }

  words
}

// Explains why the time out isn't what the wall clock suggests, if it isn't.
fn clock_note(elapsed: Duration, by_the_wall: Duration) -> Text {
  if by_the_wall > elapsed {
    return " (the clocks went forward {in_words(by_the_wall - elapsed)})"
  }

  if by_the_wall < elapsed {
    return " (the clocks went back {in_words(elapsed - by_the_wall)})"
  }

  ""
}

fn grace_note(bill: Bill) -> Text {
  late = bill.elapsed - 24h * bill.days.size
  if late > 0s { " ({in_words(late)} late, within grace)" } else { "" }
}

// The two lines that say how long the rental was out, and how many days are owed.
fn remarks(terms: Terms, rental: Rental, bill: Bill) -> Text {
  by_the_wall =
    terms.clocks.wall_time(rental.returned).reading - terms.clocks.wall_time(rental.pickup).reading
  out = "  out for {in_words(bill.elapsed)}{clock_note(bill.elapsed, by_the_wall)}\n"
  "{out}  owes {bill.days.size.with_noun("day", "days")}{grace_note(bill)}\n"
}

// The line for one charge. Its amount is for all of the items, and is lined up with the total.
spec fn item(terms: Terms, bill: Bill, quantity: Quantity, charge: Charge) -> [u8] {
  day = bill.days.get(charge.first_day) else return []
  band = terms.class.bands.get(day.band) else return []
  unit = if charge.unit is :week { "week" } else { "day " }
  price = amount(charge.price, quantity).pad_start(amount(bill.total, quantity).size, ' ')
  rate = "  {replace_control_chars(band.name)}" + quantity_note(charge.price, quantity)
  note = spare_note(charge.unit.days, bill.days.size - charge.first_day)
  "  {unit} from {day.start}  " + price + rate + note + "\n"
}

spec fn amount(money: Money, times: Int) -> [u8] { fixed_point_text(money.units * times, 2) }

spec fn quantity_note(price: Money, quantity: Quantity) -> [u8] {
  if quantity == 1 { "" } else { ", {quantity} at " + amount(price, 1) }
}

spec fn spare_note(paid: Int, needed: Int) -> [u8] {
  if needed >= paid { return "" }
  if needed == 1 { " (only 1 day needed)" } else { " (only {needed} days needed)" }
}

// The page has the booking's name and times, any class, the remarks, each charge once and in order,
// and the total. It has nothing else.
pub spec fn shows(
  page: Str,
  terms: Terms,
  title: Title,
  rental: Rental,
  bill: Bill,
  quantity: Quantity,
) -> Bool {
  first_line = "{replace_control_chars(title.booking)}: {title.pickup} to {title.returned}\n"
  class = if terms.class.name is some(name) { "  class {name}\n" } else { "" }
  items = bill.charges.flat_map(charge => item(terms, bill, quantity, charge))
  total = "  total                       " + amount(bill.total, quantity) + "\n"
  page == first_line + class + remarks(terms, rental, bill) + items + total
}

pub fn text(terms: Terms, title: Title, rental: Rental, bill: Bill, quantity: Quantity) -> Text {
  claim shows(result, terms, title, rental, bill, quantity)

  var page = "{replace_control_chars(title.booking)}: {title.pickup} to {title.returned}\n"
  if terms.class.name is some(name) { page.add("  class {name}\n") }
  page.add(remarks(terms, rental, bill))

  total = (bill.total * quantity).text()
  spec top = page
  for at, charge in bill.charges {
    invariant page == top + bill.charges[..at].flat_map(done => item(terms, bill, quantity, done))

    add_item(edit page, terms, bill, quantity, charge, total.size)
  }

  page.add("  {"total".pad_end("week from YYYY-MM-DD HH:MM".size)}  {total}\n")
  page
}

fn add_item(
  edit page: Text,
  terms: Terms,
  bill: Bill,
  quantity: Quantity,
  charge: Charge,
  width: Size,
) {
  proved require width == amount(bill.total, quantity).size
  claim page == old page + item(terms, bill, quantity, charge)

  day = bill.days[charge.first_day]
  price = (charge.price * quantity).text().pad_start(width)
  band = replace_control_chars(terms.class.bands[day.band].name)
  unit: Str = if charge.unit is :week { "week" } else { "day " }
  page.add("  {unit} from {day.start}  {price}  {band}")
  if quantity > 1 { page.add(", {quantity} at {charge.price}") }

  days_left = bill.days.size - charge.first_day
  if days_left < charge.unit.days {
    prove days_left.with_noun("day", "days")
      == if days_left == 1 { "1 day" } else { "{days_left} days" }

    page.add(" (only {days_left.with_noun("day", "days")} needed)")
  }

  page.add("\n")
}
