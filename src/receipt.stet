// Lays out a bill for a clerk to read, or to hand to the customer.
import printf { replace_control_chars }
import ./bill { Bill, Rental, Terms }

// Writes a length of time as in "8 days 20 minutes".
fn in_words(length: Duration) -> Text {
  counts = [(length / 24h, "day"), (length % 24h / 1h, "hour"), (length % 1h / 1m, "minute")]
  counts
    .filter(((count, _)) => count > 0)
    .map(((count, noun)) => count.with_noun(noun, "{noun}s"))
    .join(" ")
}

// Explains why the time out isn't what the wall clock suggests, if it isn't.
fn clock_note(elapsed: Duration, by_the_wall: Duration) -> Text {
  if by_the_wall > elapsed {
    return " (the clocks went forward {in_words(by_the_wall - elapsed)})"
  }

  if by_the_wall < elapsed {
    return " (the clocks went back {in_words(elapsed - by_the_wall)})"
  }

  ""
}

fn grace_note(bill: Bill) -> Text {
  late = bill.elapsed - 24h * bill.days.size
  if late > 0s { " ({in_words(late)} late, within grace)" } else { "" }
}

pub fn text(terms: Terms, booking: Str, rental: Rental, bill: Bill) -> Text {
  pickup = terms.clocks.wall_time(rental.pickup)
  returned = terms.clocks.wall_time(rental.returned)
  by_the_wall = returned.reading - pickup.reading
  var page = "{replace_control_chars(booking)}: {pickup} to {returned}\n"
  page.add("  out for {in_words(bill.elapsed)}{clock_note(bill.elapsed, by_the_wall)}\n")
  page.add("  owes {bill.days.size.with_noun("day", "days")}{grace_note(bill)}\n")

  total = bill.total.text()
  for charge in bill.charges {
    day = bill.days[charge.first_day]
    price = charge.price.text().pad_start(total.size)
    band = replace_control_chars(terms.card.bands[day.band].name)
    page.add("  {charge.unit.name.pad_end(4)} from {day.start}  {price}  {band}")

    days_left = bill.days.size - charge.first_day
    if days_left < charge.unit.days {
      page.add(" (only {days_left.with_noun("day", "days")} needed)")
    }

    page.add("\n")
  }

  page.add("  {"total".pad_end("week from YYYY-MM-DD HH:MM".size)}  {total}\n")
  page
}
