// Chooses the cheapest mix of days and weeks. It knows nothing of dates or clocks: a rental is just
// a list with one Rate for each day that's owed, and those days are numbered from 0.

pub type Money = Decimal(2)

// The limit keeps the total of a rental that lasts the whole calendar, 10,000 years, within Money.
pub type Price = Money where 0 <= it <= 9_999_999_999.99

pub table Unit | days: Int {
  day          | 1
  week         | 7
}

// What it costs to start a day or a week on some day. `week` is none where weeks aren't allowed.
pub data Rate { day: Price, week: Price? }

// One line of a bill.
pub data Charge { unit: Unit, first_day: Size, price: Price }

// The first day that `charges` leave unpaid.
pub spec fn paid_until(charges: [Charge]) -> Int {
  last = charges.last() else return 0
  last.first_day + last.unit.days
}

pub spec fn is_offered(rates: [Rate], charge: Charge) -> Bool {
  charge.first_day < rates.size and match charge.unit {
    :day => rates[charge.first_day].day == charge.price
    :week => rates[charge.first_day].week == charge.price
  }
}

// Each charge starts where the one before it ended, and has the price of the day that it starts on.
pub spec fn is_unbroken(rates: [Rate], charges: [Charge]) -> Bool {
  every at, charge in charges {
    charge.first_day == paid_until(charges[..at]) and is_offered(rates, charge)
  }
}

// An allowed mix pays for every day. Its last week may run past the last one.
pub spec fn is_allowed(rates: [Rate], charges: [Charge]) -> Bool {
  is_unbroken(rates, charges) and paid_until(charges) >= rates.size
}

pub spec fn cents(charges: [Charge]) -> Int { charges.sum(charge => charge.price.units) }

// The least that the days from `day` on can cost, in cents.
spec fn least_from(rates: [Rate], day: Int) -> Int {
  decreases max(rates.size - day, 0)

  if day < 0 or day >= rates.size { return 0 }

  by_day = rates[day].day.units + least_from(rates, day + 1)
  week = rates[day].week else return by_day
  min(by_day, week.units + least_from(rates, day + 7))
}

// For each day, finds the charge that begins the cheapest way to pay for the rest of the rental.
fn best_openings(rates: [Rate]) -> List<Charge> {
  claim result.size == rates.size
  claim every day, charge in result { is_best_opening(rates, day, charge) }

  // The extra week of zeros stands for the days after the return, which cost nothing.
  var least = List.filled(rates.size + Unit.week.days, Money(0))
  var openings = List.filled(rates.size, Charge { unit: :day, first_day: 0, price: 0 })
  for day in reverse 0..rates.size {
    invariant every later in day..least.size { least[later].units == least_from(rates, later) }

    var best = Charge { unit: :day, first_day: day, price: rates[day].day }
    if rates[day].week is some(week) and week + least[day + 7] <= best.price + least[day + 1] {
      best = Charge { unit: :week, first_day: day, price: week }
    }

    least[day] = best.price + least[day + best.unit.days]
    openings[day] = best
  }

  openings
}

spec fn is_best_opening(rates: [Rate], day: Int, charge: Charge) -> Bool {
  charge.first_day == day
    and is_offered(rates, charge)
    and charge.price.units + least_from(rates, day + charge.unit.days) == least_from(rates, day)
}

// Of mixes that cost the same, this picks the one that has a week where they first differ.
pub fn cheapest(rates: [Rate]) -> List<Charge> {
  claim is_allowed(rates, result)
  claim every other: List<Charge> {
    if is_allowed(rates, other) { cents(result) <= cents(other) }
  } by {
    costs_at_least(rates, other)
  }

  claim cents(result) <= rates.sum(rate => rate.day.units) by { at_most_by_the_day(rates, 0) }
  claim result.sum(charge => charge.unit.days) >= rates.size

  openings = best_openings(rates)
  var charges = List<Charge>(), day = 0
  while day < rates.size {
    invariant day >= 0 and day == paid_until(charges) and is_unbroken(rates, charges)
    invariant day == charges.sum(charge => charge.unit.days)
    invariant cents(charges) + least_from(rates, day) == least_from(rates, 0)

    charges.push(openings[day])
    day += openings[day].unit.days
  }

  charges
}

// However a mix begins, it can't be finished for less than the least.
proof fn costs_at_least(rates: [Rate], charges: [Charge]) {
  claim if is_unbroken(rates, charges) {
    cents(charges) + least_from(rates, paid_until(charges)) >= least_from(rates, 0)
  }

  if charges.size > 0 { costs_at_least(rates, charges[..charges.size - 1]) }
}

proof fn at_most_by_the_day(rates: [Rate], day: Int) {
  require 0 <= day <= rates.size
  decreases rates.size - day
  claim least_from(rates, day) <= rates[day..].sum(rate => rate.day.units)

  if day < rates.size { at_most_by_the_day(rates, day + 1) }
}
