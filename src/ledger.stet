// Bills a run's bookings one at a time, and keeps what's needed once their receipts are printed.
import time { Year }
import ./bill { Tariff }
import ./bookings { Booking, Receipt, Refusal }
import ./sheet { Row }
import ./totals { Totals }

// A booking that gets no bill. Unlike a `Mistake`, it doesn't stop the run.
pub data Refused { line: Int, booking: Text, reason: Refusal }

pub fn Refused.message(self) -> Text {
  claim result == "booking {@booking} is refused: {@reason}"

  "booking {@booking} is refused: {@reason}"
}

// `years` has the year of each pickup and return on a receipt.
pub type Ledger {
  pub readonly totals: Totals,
  pub readonly years: Set<Year>,
  pub readonly refused: List<Refused>,
}

pub fn Ledger.new(tariff: Tariff) -> Ledger {
  Ledger { totals: Totals(tariff.card), years: Set(), refused: [] }
}

// Returns the booking's receipt, or none if it's refused.
pub fn Ledger.enter(edit self, tariff: Tariff, row: Row<Booking>) -> Receipt? {
  claim (result is not none) == row.cells.can_be_billed(tariff)
  claim match result {
    some(billed) => row.cells.is_billed_on(tariff, billed) and @refused == old @refused
    none => @refused.last() is some(last)
      and last.explains(tariff, row)
      and @refused == old @refused + [last]
  }

  receipt = row.cells.receipt(tariff) catch reason {
    @refused.push(Refused { line: row.line, booking: row.cells.booking, reason })
    return none
  }

  @totals.add(receipt)
  @years.add(receipt.pickup_year)
  @years.add(receipt.return_year)
  receipt
}

// There's a receipt for each booking that can be billed, in order.
pub spec fn are_receipts(receipts: [Receipt], tariff: Tariff, rows: [Row<Booking>]) -> Bool {
  billable = rows.filter(row => row.cells.can_be_billed(tariff))
  receipts.size == billable.size
    and every at, row in billable { row.cells.is_billed_on(tariff, receipts[at]) }
}

pub spec fn are_years_of(years: Set<Year>, receipts: [Receipt]) -> Bool {
  every year: Year {
    years.has(year)
      == any receipt in receipts { receipt.pickup_year == year or receipt.return_year == year }
  }
}

// There's a refusal for each booking that can't be billed, in order.
pub spec fn are_refusals(refused: [Refused], tariff: Tariff, rows: [Row<Booking>]) -> Bool {
  others = rows.filter(row => not row.cells.can_be_billed(tariff))
  refused.size == others.size and every at, row in others { refused[at].explains(tariff, row) }
}

pub spec fn Refused.explains(self, tariff: Tariff, row: Row<Booking>) -> Bool {
  @line == row.line and @booking == row.cells.booking and row.cells.deserves(tariff, @reason)
}
