// Turns each row of the bookings file into a receipt, or says why it can't be billed.
import csv
import time { Year, parsed_date }
import ./bill { Bill, Quantity, Rental, Tariff, Terms, Unpriceable }
import ./clocks { BadTime, Clocks }
import ./mix { Charge, Money }
import ./receipt { Title }
import ./sheet { Row }
import ./wall_time { WallTime }
import ./warning { Warned }
import ./written_time { Form, WrittenReturn, WrittenTime }

// The cells are still text, so that a bad one refuses its booking and not the whole file.
pub data Booking {
  booking: Text,
  pickup: Text,
  returned: Text,
  class: Text = "",
  quantity: Text = "",
}

pub Booking is csv.Csv { returned as "return" }

pub fn read(text: Str, has_classes: Bool) -> Warned<List<Row<Booking>>> {
  unwanted: List<Str> = if has_classes { [] } else { ["class"] }
  file = sheet.read<Booking>(text, optional: ["quantity"], unwanted: unwanted)
  Warned { value: file.rows, warnings: warning.about_columns(file.ignored) }
}

// `class` is a position in the card's classes, and `total` is what the page's last line says.
pub data Receipt { page: Text, class: Size, total: Money, pickup_year: Year, return_year: Year }

pub type Column = pickup | returned

pub type Refusal =
  | no_class(written: Text)
  | bad_quantity
  | unreadable(Column)
  | bad_pickup(WallTime, BadTime)
  | bad_return(WallTime, BadTime, Form)
  | unpriceable(Unpriceable, class: Text?)
  | too_large

pub Refusal is Shown {
  fn text(self) -> Text {
    match self {
      :no_class("") => "it has no class"
      :no_class(written) => "the rate card has no class {written}"
      :bad_quantity => "the quantity must be a whole number from 1 to 9999"
      :unreadable(:pickup) => "the pickup {WallTime.misfit}"
      :unreadable(:returned) => "the return {WallTime.misfit}, or a date alone"
      :bad_pickup(wall, why) => "the pickup time {wall} {why}{advice(why, :in_full)}"
      :bad_return(wall, why, form) => "the return time {wall} {why}{advice(why, form)}"
      :unpriceable(:not_after_pickup, _) => "the return isn't after the pickup"
      :unpriceable(:no_band(date), none) => "the rate card has no band for {date}"
      :unpriceable(:no_band(date), some(class)) =>
        "the rate card has no band for {date} in class {class}"
      :too_large => "the bill is too large: it's above {bill.largest_bill}"
    }
  }
}

table advice(why: BadTime, form: Form) -> Str {
  :ambiguous(_) | :in_full    => "; add first or second after the time to say which"
  :ambiguous(_) | :date_alone => "; write the return in full, with first or second after the time"
  _             | _           => ""
}

// The column's time in full, if it can be read.
pub spec fn Booking.time_in(self, column: Column) -> WrittenTime? {
  pickup = try WrittenTime.read(@pickup)
  if column is :pickup { pickup } else { WrittenReturn.read(@returned, pickup.wall)?.time }
}

// The column has a time that means this instant, and no other.
pub spec fn Booking.names(self, column: Column, on: Clocks, instant: Moment) -> Bool {
  @time_in(column) is some(written)
    and clocks.is_in_range(written.wall)
    and on.means(written, instant)
}

// The column's time is `wall`, and `why` is true of it.
pub spec fn Booking.has_bad_time(
  self,
  column: Column,
  on: Clocks,
  wall: WallTime,
  why: BadTime,
) -> Bool {
  @time_in(column) is some(written) and written.wall == wall and on.is_true_of(written, why)
}

pub spec fn Booking.stands_for(self, terms: Terms, rental: Rental) -> Bool {
  @names(:pickup, terms.clocks, rental.pickup) and @names(:returned, terms.clocks, rental.returned)
}

pub spec fn quantity_in(cell: Str) -> Quantity? {
  if cell.is_empty() { return 1 }
  if any byte in cell.bytes { byte is not '0'..='9' } { return none }
  number = value_of_digits(cell, 10)
  if 1 <= number <= 9999 { number } else { none }
}

pub spec fn Booking.can_be_billed(self, tariff: Tariff) -> Bool {
  opaque

  class = tariff.card.find_class(@class) else return false
  terms = tariff.terms(class)
  quantity = quantity_in(@quantity) else return false
  any rental: Rental {
    @stands_for(terms, rental)
      and rental.pickup < rental.returned
      and not terms.lacks_a_band(rental)
      and any charges: List<Charge> {
        terms.allows(rental, charges) and bill.is_within_limit(charges, quantity)
      }
  }
}

// The page shows the cheapest bill in the booking's class for the time between its two written
// times. The total is the sum of that bill's prices, each times the quantity.
pub spec fn Booking.is_billed_on(self, tariff: Tariff, billed: Receipt) -> Bool {
  opaque

  class = tariff.card.find_class(@class) else return false
  terms = tariff.terms(class)
  quantity = quantity_in(@quantity) else return false
  pickup = @time_in(:pickup) else return false
  returned = @time_in(:returned) else return false
  any rental: Rental {
    @stands_for(terms, rental) and any priced: Bill {
      terms.is_cheapest_bill(rental, priced)
        and billed.class == class
        and billed.pickup_year == pickup.wall.date().year
        and billed.return_year == returned.wall.date().year
        and billed.total.units == priced.total.units * quantity
        and billed.total.units == priced.charges.sum(charge => charge.price.units * quantity)
        and receipt.shows(
          billed.page,
          terms,
          Title { booking: @booking, pickup, returned },
          rental,
          priced,
          quantity,
        )
    }
  }
}

pub spec fn Booking.deserves(self, tariff: Tariff, refusal: Refusal) -> Bool {
  opaque

  class = tariff.card.find_class(@class) else return refusal == :no_class(@class)
  terms = tariff.terms(class)
  match refusal {
    :no_class(_) => false
    :bad_quantity => quantity_in(@quantity) is none
    :unreadable(:pickup) => @time_in(:pickup) is none
    :unreadable(:returned) => @time_in(:pickup) is not none and @time_in(:returned) is none
    :bad_pickup(wall, why) => @has_bad_time(:pickup, terms.clocks, wall, why)
    :bad_return(wall, why, form) => @has_bad_time(:returned, terms.clocks, wall, why)
      and (form is :date_alone) == (parsed_date(@returned) is not none)
    :unpriceable(why, name) => name == terms.class.name
      and any rental: Rental { @stands_for(terms, rental) and terms.is_true_of(rental, why) }
    :too_large => quantity_in(@quantity) is some(quantity) and any rental: Rental {
      @stands_for(terms, rental) and any priced: Bill {
        terms.is_cheapest_bill(rental, priced)
          and not bill.is_within_limit(priced.charges, quantity)
      }
    }
  }
}

fn quantity_of(cell: Str) -> Quantity? {
  claim result == quantity_in(cell)

  if cell.is_empty() { 1 } else { Quantity.of(try cell.to_u64()) }
}

fn Booking.pickup_on(self, on: Clocks) -> (WrittenTime, Moment) {
  written = WrittenTime.read(@pickup) else fail Refusal.unreadable(:pickup)
  instant = on.instant(written) catch why { fail Refusal.bad_pickup(written.wall, why) }
  (written, instant)
}

fn Booking.return_on(self, on: Clocks, pickup: WallTime) -> (WrittenTime, Moment) {
  written = WrittenReturn.read(@returned, pickup) else fail Refusal.unreadable(:returned)
  instant = on.instant(written.time) catch why {
    fail Refusal.bad_return(written.time.wall, why, written.form)
  }

  (written.time, instant)
}

pub fn Booking.receipt(self, tariff: Tariff) -> Receipt {
  claim succeeds == @can_be_billed(tariff)
  claim if succeeds { @is_billed_on(tariff, result) }
  claim if fails refusal { @deserves(tariff, refusal) }

  class = tariff.card.find_class(@class) else fail Refusal.no_class(@class)
  terms = tariff.terms(class)
  quantity = quantity_of(@quantity) else fail Refusal.bad_quantity
  (pickup, start) = @pickup_on(terms.clocks)
  (returned, end) = @return_on(terms.clocks, pickup.wall)
  rental = Rental { pickup: start, returned: end }

  // These are the booking's times, and it stands for no other rental. Saying so saves a long
  // search.
  prove @time_in(:pickup) == pickup and @time_in(:returned) == returned
  prove every other: Rental { @stands_for(terms, other) == (other == rental) }

  priced = terms.bill(rental) catch why { fail Refusal.unpriceable(why, terms.class.name) }
  total = priced.total_for(quantity) else fail Refusal.too_large
  prove total.units == priced.charges.sum(charge => charge.price.units * quantity)
  title = Title { booking: @booking, pickup, returned }
  Receipt {
    page: receipt.text(terms, title, rental, priced, quantity),
    class,
    total,
    pickup_year: pickup.wall.date().year,
    return_year: returned.wall.date().year,
  }
}

// Whatever the clocks do, a date alone comes after its pickup just when it's a later date.
pub proof fn only_later_dates_are_after(on: Clocks, booking: Booking) {
  claim if parsed_date(booking.returned) is some(date)
      and booking.time_in(:pickup) is some(pickup)
      and booking.time_in(:returned) is some(returned)
      and on.instant(pickup) returns start
      and on.instant(returned) returns end {
    (start < end) == (pickup.wall.reading < date.start_of_day())
  }

  if booking.time_in(:pickup) is some(pickup) and booking.time_in(:returned) is some(returned) {
    clocks.changes_add_no_time(on, pickup, returned)
  }
}

// Whatever else is on two cards, a booking gets the same bill if its own class is the same on both.
// That includes which of two equally cheap mixes is chosen.
pub proof fn other_classes_are_ignored(one: Tariff, other: Tariff, cell: Str, rental: Rental) {
  require one.clocks == other.clocks and one.grace == other.grace
  claim if one.card.find_class(cell) is some(here)
      and other.card.find_class(cell) is some(there)
      and one.card.classes.value_at(here) == other.card.classes.value_at(there)
      and one.terms(here).bill(rental) returns priced {
    other.terms(there).bill(rental) == priced
  }
}
