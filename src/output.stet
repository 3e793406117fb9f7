// All that a run prints on standard output: the receipts, and then any totals.
import io
import time { Year }
import ./bill { Tariff }
import ./bookings { Booking, Receipt }
import ./card { Card }
import ./ledger { Ledger, Refused, are_receipts, are_refusals, are_years_of }
import ./sheet { Row }
import ./totals { Totals }
import ./warning { Warned, are_about_years }

// There's an empty line between two receipts.
spec fn pages(receipts: [Receipt]) -> [u8] { receipts.map(receipt => receipt.page).join("\n") }

// The receipts are followed by their totals, after an empty line if there were any.
spec fn has_totals(out: [u8], card: Card, receipts: [Receipt], refused: Int) -> Bool {
  gap = if receipts.is_empty() { "" } else { "\n" }
  any sums: Totals {
    sums.are_of(receipts) and out == pages(receipts) + gap + sums.block(card, refused)
  }
}

// Returns the bookings that were refused.
pub fn print_receipts(
  tariff: Tariff,
  rows: [Row<Booking>],
  with_totals: Bool,
) -> Warned<List<Refused>> fails io.Error {
  claim if succeeds {
    io.printed() is some(out) and any receipts: List<Receipt> {
      are_receipts(receipts, tariff, rows)
        and (any years: Set<Year> {
          are_years_of(years, receipts) and are_about_years(result.warnings, tariff.clocks, years)
        })
        and if with_totals {
          has_totals(out, tariff.card, receipts, result.value.size)
        } else {
          out == pages(receipts)
        }
    }
  }

  claim if succeeds { are_refusals(result.value, tariff, rows) }

  var ledger = Ledger(tariff), printer = Printer {}
  spec var receipts: [Receipt] = []
  for at, row in rows {
    invariant are_receipts(receipts, tariff, rows[..at])
    invariant are_refusals(ledger.refused, tariff, rows[..at])
    invariant are_years_of(ledger.years, receipts)
    invariant ledger.totals.are_of(receipts)
    invariant ledger.totals.by_class.size == tariff.card.classes.size
    invariant printer.is_first == receipts.is_empty()
    invariant io.printed() is some(out) and out + printer.buffer == pages(receipts)

    receipt = ledger.enter(tariff, row) else continue
    proof one_more_page(receipts, receipt)
    spec receipts = receipts + [receipt]
    printer.print(receipt.page)
  }

  if with_totals {
    printer.print(ledger.totals.text(tariff.card, ledger.refused.size))
  }

  printer.flush()
  Warned { warnings: warning.about_years(tariff.clocks, ledger.years), value: ledger.refused }
}

proof fn one_more_page(receipts: [Receipt], next: Receipt) {
  spec gap = if receipts.is_empty() { "" } else { "\n" }
  claim pages(receipts + [next]) == pages(receipts) + gap + next.page
}

pub const buffer_bytes = 64 * 1024

// Prints pages with an empty line between them. It does its own buffering, since a proof can't
// follow a loop like the one above inside `io.with_stdout`.
type Printer { buffer: Text = "", is_first: Bool = true }

fn Printer.print(edit self, page: Str) {
  if not @is_first { @buffer.add("\n") }
  @is_first = false
  if @buffer.size + page.size < buffer_bytes {
    @buffer.add(page)
  } else {
    @flush()
    io.write_stdout(page)
  }
}

fn Printer.flush(edit self) {
  io.write_stdout(@buffer)
  @buffer.clear()
}
