const flat = Rate { day: 40, week: 200 }
const days_only = Rate { day: 40, week: none }

// Writes the cheapest mix with a letter for each charge, as in "wd".
fn mix_for(rates: [Rate]) -> Text {
  cheapest(rates).map(charge => if charge.unit is :week { "w" } else { "d" }).join("")
}

test "a last week runs past the return when that's cheaper" {
  expect mix_for(List.filled(4, flat)) == "dddd"
  expect mix_for(List.filled(6, flat)) == "w"
  expect mix_for(List.filled(13, flat)) == "ww"
}

test "a tie goes to the earlier week" {
  expect mix_for(List.filled(5, flat)) == "w"
  expect mix_for(List.filled(8, flat)) == "wd"
}

test "a week that costs more than its days isn't used" {
  expect mix_for(List.filled(7, Rate { day: 10, week: 70.01 })) == "ddddddd"
}

test "only the day that a week starts on has to allow it" {
  expect mix_for([flat] + List.filled(6, days_only)) == "w"
  expect mix_for(List.filled(2, days_only) + List.filled(7, flat)) == "ddw"
}

test "days come first when that leaves a dearer stretch to the week" {
  expect mix_for(List.filled(3, flat) + List.filled(6, Rate { day: 90, week: none })) == "ddw"
}

// These are narrow enough to tie often, and a week may cost more or less than its days.
type DayPrice = Price where 0 <= it <= 0.10
type WeekPrice = Price where 0 <= it <= 0.50
data SmallRate { day: DayPrice, week: WeekPrice? }
type ShortRental = List<SmallRate> where it.size <= 24

// Lists what every allowed mix costs.
fn every_total(rates: [SmallRate]) -> List<Money> {
  first = rates.first() else return [0]
  var totals = every_total(rates[1..]).map(rest => first.day + rest)
  if first.week is some(week) {
    totals.append(every_total(rates[min(7, rates.size)..]).map(rest => week + rest))
  }

  totals
}

test "the chosen mix costs the same as the best of all the mixes" (rental: ShortRental) {
  charges = cheapest(rental.map(rate => Rate { day: rate.day, week: rate.week }))
  expect every_total(rental).min() == charges.sum(charge => charge.price)
}
