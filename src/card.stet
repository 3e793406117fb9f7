// The rate card, which gives the prices for each season.
import csv
import time { Date }
import ./mix { Price, Rate }
import ./sheet { Mistake, Row }

pub data Band { name: Text, first: Date, last: Date, rate: Rate }

pub spec fn Band.includes(self, date: Date) -> Bool { @first <= date <= @last }

pub type Card { pub readonly bands: List<Band> }
  // The bands are in order, and no date has two prices.
  claim are_apart(@bands)

spec fn are_apart(bands: [Band]) -> Bool {
  every at, band in bands {
    band.first <= band.last and every earlier in 0..at { bands[earlier].last < band.first }
  }
}

// Returns the position in `bands` of the one that includes `date`.
pub fn Card.find_band(self, date: Date) -> Size? {
  claim if result is some(found) { found < @bands.size }
  claim every at, band in @bands { band.includes(date) == (result == at) }

  at = @bands.partition_point(band => band.last < date)
  if at < @bands.size and @bands[at].first <= date { at } else { none }
}

data BandCells {
  band: Text,
  first_date: Date,
  last_date: Date,
  day_price: Price,
  week_price: Price?,
  weeks_allowed: Text,
}

BandCells is csv.Csv

fn band_of(row: Row<BandCells>) -> Band {
  claim if succeeds { result.first <= result.last }

  line = row.line
  cells = row.cells
  if cells.last_date < cells.first_date {
    fail Mistake { line, message: "last_date is before first_date" }
  }

  week: Price? = match cells.weeks_allowed.lower_ascii() {
    "yes" => cells.week_price
      else fail Mistake { line, message: "weeks are allowed, but there's no week_price" }
    "no" => none
    else => fail Mistake { line, message: "weeks_allowed must be yes or no" }
  }

  Band {
    name: cells.band,
    first: cells.first_date,
    last: cells.last_date,
    rate: Rate { day: cells.day_price, week },
  }
}

pub fn Card.read(text: Str) -> Card {
  var rows = sheet.read<BandCells>(text)
  rows.sort_by(row => row.cells.first_date)

  var bands = List<Band>()
  for at, row in rows {
    band = band_of(row)
    if bands.last() is some(previous) and band.first <= previous.last {
      fail Mistake {
        line: row.line,
        message: "{band.first} is in this band and in the one on line {rows[at - 1].line}",
      }
    }

    bands.push(band)
  }

  Card { bands }
}
