// The clocks and rentals that the tests of several modules start from.
import ./bill { Bill, Grace, Rental, Tariff, Terms }
import ./card { Card }
import ./clocks { Clocks }
import ./written_time { WrittenTime }

// The rows are out of order and one has a capital, since neither should matter.
pub const new_york = "2027-11-07 02:00,back,60\n2027-03-14 02:00,Forward,60"

pub fn clocks_of(rows: Str) -> Clocks { Clocks.read("when,direction,minutes\n{rows}") }
pub fn written(text: Str) -> WrittenTime { WrittenTime.read(text) else panic("that's a time") }

// A rental in New York, by a card that has no classes.
pub data Sample { tariff: Tariff, rental: Rental }

pub fn Sample.new(rates: Str, pickup: Str, returned: Str, grace: Grace = 30m) -> Sample {
  on = clocks_of(new_york)
  rental = Rental { pickup: on.instant(written(pickup)), returned: on.instant(written(returned)) }
  Sample { tariff: Tariff { card: Card.read(rates).value, clocks: on, grace }, rental }
}

pub fn Sample.terms(self) -> Terms { @tariff.terms(0) }
pub fn Sample.bill(self) -> Bill { @terms().bill(@rental) }
