// Turns each row of the bookings file into a receipt, or says why it can't be billed.
import csv
import ./bill { Rental, Terms }
import ./clocks { Clocks }
import ./receipt
import ./wall_time { WallTime }

// The times are still text, so that a bad one refuses its booking and not the whole file.
pub data Booking { booking: Text, pickup: Text, returned: Text }
pub Booking is csv.Csv { returned as "return" }

pub data Refusal { reason: Text }

fn instant_of(clocks: Clocks, column: Str, text: Str) -> Moment {
  wall = WallTime.read(text) else fail Refusal { reason: "the {column} {WallTime.misfit}" }
  clocks.instant(wall) catch why { fail Refusal { reason: "the {column} time {wall} {why}" } }
}

pub fn Booking.receipt(self, terms: Terms) -> Text {
  rental = Rental {
    pickup: instant_of(terms.clocks, "pickup", @pickup),
    returned: instant_of(terms.clocks, "return", @returned),
  }

  priced = terms.bill(rental) catch why {
    fail match why {
      :not_after_pickup => Refusal { reason: "the return isn't after the pickup" }
      :no_band(date) => Refusal { reason: "the rate card has no band for {date}" }
    }
  }

  receipt.text(terms, @booking, rental, priced)
}
