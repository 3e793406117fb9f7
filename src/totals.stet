// Adds up the bills of a run, for the whole shop and for each class.
import ./bookings { Receipt }
import ./card { Card }

// Two large bills are too much for Money, but an i128 holds the sum of more than any file can have.
pub type Cents = i128 where it >= 0

pub data Tally { count: Int = 0, cents: Cents = 0 }

// `by_class` is in the order of the card's classes.
pub type Totals { pub readonly all: Tally, pub readonly by_class: List<Tally> }
  // The classes add up to the whole.
  claim @all.count == @by_class.sum(tally => tally.count)
  claim @all.cents == @by_class.sum(tally => tally.cents)

spec fn Tally.is_of(self, receipts: [Receipt]) -> Bool {
  @count == receipts.size and @cents == receipts.sum(receipt => receipt.total.units)
}

// Each receipt counts once in the whole and once in its class, and nothing else counts.
pub spec fn Totals.are_of(self, receipts: [Receipt]) -> Bool {
  opaque

  @all.is_of(receipts) and every class, tally in @by_class {
    tally.is_of(receipts.filter(receipt => receipt.class == class))
  }
}

pub fn Totals.new(card: Card) -> Totals {
  claim result.are_of([]) and result.by_class.size == card.classes.size

  Totals { all: Tally {}, by_class: List.filled(card.classes.size, Tally {}) }
}

fn Tally.plus(self, receipt: Receipt) -> Tally {
  Tally { count: @count + 1, cents: @cents + receipt.total.units }
}

pub fn Totals.add(edit self, receipt: Receipt) {
  claim every earlier: List<Receipt> {
    if (old self).are_of(earlier) { @are_of(earlier + [receipt]) }
  }

  claim @by_class.size == (old @by_class).size

  @all = @all.plus(receipt)
  @by_class[receipt.class] = @by_class[receipt.class].plus(receipt)
}

spec fn counted(count: Int) -> [u8] {
  if count == 1 { "1 booking" } else { signed_decimal(count) + " bookings" }
}

spec fn Totals.class_line(self, card: Card, class: Int) -> [u8] {
  tally = @by_class.get(class) else return []
  if tally.count == 0 or class >= card.classes.size { return [] }
  name = card.classes.value_at(class).name else return []
  "  {name}: " + counted(tally.count) + ", " + fixed_point_text(tally.cents, 2) + "\n"
}

// A line for the whole, and then one for each class that has a name and a bill.
pub spec fn Totals.block(self, card: Card, refused: Int) -> [u8] {
  whole = "total for " + counted(@all.count) + ": " + fixed_point_text(@all.cents, 2)
  note = if refused > 0 { " (" + signed_decimal(refused) + " refused, not counted)" } else { "" }
  whole + note + "\n" + range_list(0, card.classes.size).flat_map(class => @class_line(card, class))
}

fn Tally.bookings(self) -> Text {
  claim result == counted(@count)

  if @count == 1 { "1 booking" } else { "{@count} bookings" }
}

fn Tally.amount(self) -> Text {
  claim result == fixed_point_text(@cents, 2)

  "{@cents / 100}.{Int(@cents % 100).zero_pad(2)}"
}

pub fn Totals.text(self, card: Card, refused: Size) -> Text {
  proved require @by_class.size == card.classes.size
  claim result == @block(card, refused)

  var lines = "total for {@all.bookings()}: {@all.amount()}"
  if refused > 0 { lines.add(" ({refused} refused, not counted)") }
  lines.add("\n")

  spec top = lines
  for class, tally in @by_class {
    invariant lines == top + range_list(0, class).flat_map(done => @class_line(card, done))

    if tally.count != 0 and card.classes.value_at(class).name is some(name) {
      lines.add("  {name}: {tally.bookings()}, {tally.amount()}\n")
    }
  }

  lines
}
