// Works out the bill for one rental: how many days are owed, what each costs, and the best mix.
import time { Date }
import ./card { Band, Card, Class }
import ./clocks { Clocks }
import ./mix { Charge, Money, Rate }
import ./wall_time { WallTime }

pub type Grace = Duration where it >= 0s

// What all the bookings in a run are billed by.
pub data Tariff { card: Card, clocks: Clocks, grace: Grace }

// What one booking is billed by. Of the card, it can only see its own class.
pub data Terms { class: read Class, clocks: read Clocks, grace: Grace }

// `class` is a position in the card's classes.
pub fn Tariff.terms(self, class: Size) -> Terms {
  require class < @card.classes.size

  Terms { class: @card.classes.value_at(class), clocks: @clocks, grace: @grace }
}

pub data Rental { pickup: Moment, returned: Moment }

// `band` is a position in the bands of the booking's class.
pub data RentalDay { start: WallTime, band: Size }

// The bill for one item. `days` has each day that's owed, and a charge's `first_day` is a position
// in it.
pub data Bill { elapsed: Duration, days: List<RentalDay>, charges: List<Charge>, total: Money }

pub type Unpriceable = not_after_pickup | no_band(Date)

// The first day is always owed. Another is owed once the return is later than grace allows.
pub spec fn is_owed(day: Int, elapsed: Duration, grace: Grace) -> Bool {
  day == 0 or day > 0 and elapsed.micros() > day * 24h.micros() + grace.micros()
}

fn days_owed(elapsed: Duration, grace: Grace) -> Int {
  claim result >= 1
  claim every day: Size { is_owed(day, elapsed, grace) == (day < result) }

  if elapsed <= grace { return 1 }
  (elapsed - grace).micros().ceil_div(24h.micros())
}

// What the wall clock shows as a day of the rental begins. It moves when the clocks change.
pub spec fn Terms.start_of(self, rental: Rental, day: Size) -> WallTime {
  @clocks.wall_time(rental.pickup + 24h * day)
}

// The charge starts on a day that's owed, at a price that the card offers on that local date.
pub spec fn Terms.offers(self, rental: Rental, charge: Charge) -> Bool {
  is_owed(charge.first_day, rental.returned - rental.pickup, @grace) and any band in @class.bands {
    band.includes(@start_of(rental, charge.first_day).date()) and match charge.unit {
      :day => band.rate.day == charge.price
      :week => band.rate.week == charge.price
    }
  }
}

// The charges run from the pickup, with no gap or overlap, until nothing more is owed.
pub spec fn Terms.allows(self, rental: Rental, charges: [Charge]) -> Bool {
  not is_owed(mix.paid_until(charges), rental.returned - rental.pickup, @grace)
    and every at, charge in charges {
      charge.first_day == mix.paid_until(charges[..at]) and @offers(rental, charge)
    }
}

spec fn Terms.is_day_of(self, rental: Rental, number: Size, day: RentalDay) -> Bool {
  day.start == @start_of(rental, number)
    and day.band < @class.bands.size
    and @class.bands[day.band].includes(day.start.date())
}

// Every day needs a band, even one that a week could step over. Without its price, the cheapest mix
// isn't known.
fn Terms.days_of(self, rental: Rental) -> List<RentalDay> {
  claim if succeeds {
    result.size == days_owed(rental.returned - rental.pickup, @grace)
      and every number, day in result { @is_day_of(rental, number, day) }
  }

  claim if fails { @lacks_a_band(rental) }
  claim if fails reason {
    reason is :no_band(date) and @first_lacks_a_band_on(rental, date)
  }

  var days = List<RentalDay>()
  for number in 0..days_owed(rental.returned - rental.pickup, @grace) {
    // Without this, the proof of which date is named needs a long search.
    invariant every earlier in 0..number { @has_band_for(rental, earlier) }

    start = @clocks.wall_time(rental.pickup + 24h * number)
    band = @class.find_band(start.date()) else fail Unpriceable.no_band(start.date())
    days.push(RentalDay { start, band })
  }

  days
}

pub spec fn Terms.has_band_for(self, rental: Rental, day: Size) -> Bool {
  any band in @class.bands { band.includes(@start_of(rental, day).date()) }
}

pub spec fn Terms.lacks_a_band(self, rental: Rental) -> Bool {
  any day: Size {
    is_owed(day, rental.returned - rental.pickup, @grace) and not @has_band_for(rental, day)
  }
}

// The first day that's owed and has no band starts on `date`.
pub spec fn Terms.first_lacks_a_band_on(self, rental: Rental, date: Date) -> Bool {
  any day: Size {
    is_owed(day, rental.returned - rental.pickup, @grace)
      and @start_of(rental, day).date() == date
      and not @has_band_for(rental, day)
      and every earlier in 0..day { @has_band_for(rental, earlier) }
  }
}

pub spec fn Terms.is_true_of(self, rental: Rental, reason: Unpriceable) -> Bool {
  match reason {
    :not_after_pickup => rental.returned <= rental.pickup
    :no_band(date) => rental.pickup < rental.returned and @first_lacks_a_band_on(rental, date)
  }
}

// The bill's days are just those that are owed, each with its local start and its band.
pub spec fn Terms.has_the_days_of(self, rental: Rental, bill: Bill) -> Bool {
  bill.elapsed == rental.returned - rental.pickup
    and (every day: Size { is_owed(day, bill.elapsed, @grace) == (day < bill.days.size) })
    and every number, day in bill.days { @is_day_of(rental, number, day) }
}

// All that makes a bill right, for callers to pass on.
pub spec fn Terms.is_cheapest_bill(self, rental: Rental, bill: Bill) -> Bool {
  rental.pickup < rental.returned
    and @has_the_days_of(rental, bill)
    and @allows(rental, bill.charges)
    and bill.total.units == mix.cents(bill.charges)
    and every other: List<Charge> {
      if @allows(rental, other) { bill.total.units <= mix.cents(other) }
    }
}

pub fn Terms.bill(self, rental: Rental) -> Bill {
  claim fails == (rental.returned <= rental.pickup or @lacks_a_band(rental))
  claim if fails reason { @is_true_of(rental, reason) }
  claim if succeeds { @is_cheapest_bill(rental, result) }

  // Whatever the rules above say, nobody pays more than they would have by the day, and the shop is
  // paid for all the time but one grace.
  claim if succeeds {
    result.total.units <= result.days.sum(day => @class.bands[day.band].rate.day.units)
  }

  claim if succeeds {
    (rental.returned - rental.pickup).micros()
      <= result.charges.sum(charge => charge.unit.days) * 24h.micros() + @grace.micros()
  }

  if rental.returned <= rental.pickup { fail Unpriceable.not_after_pickup }

  days = @days_of(rental)
  rates = days.map(day => @class.bands[day.band].rate)
  charges = mix.cheapest(rates)
  total = charges.sum(charge => charge.price)
  Bill { elapsed: rental.returned - rental.pickup, days, charges, total }
}

pub type Quantity = Int where 1 <= it <= 9999

pub const largest_bill: Money = 50_000_000_000_000_000

// Paying these charges for each item comes to at most 50000000000000000.00.
pub spec fn is_within_limit(charges: [Charge], quantity: Quantity) -> Bool {
  mix.cents(charges) * quantity <= 5_000_000_000_000_000_000
}

// Returns none if it's too large.
pub fn Bill.total_for(self, quantity: Quantity) -> Money? {
  cents = i128(@total.units) * quantity
  if cents <= largest_bill.units { Money.units(Int(cents)) } else { none }
}
