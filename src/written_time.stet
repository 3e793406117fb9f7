// A pickup or a return as a clerk writes it: a wall time, and a word if the clocks showed it twice.
import ./wall_time { WallTime }

// Whether it's before the clocks went back, or afterwards.
pub type Showing = first | second

pub data WrittenTime { wall: WallTime, showing: Showing? = none }

// What follows the time, for the claims below.
pub spec fn WrittenTime.ending(self) -> [u8] {
  match @showing {
    none => ""
    some(:first) => " first"
    some(:second) => " second"
  }
}

// The text is the time and then its ending, in any letter case.
pub spec fn WrittenTime.is_in(self, text: Str) -> Bool {
  size = "YYYY-MM-DD HH:MM".size
  text.slice(0, size) is some(start)
    and WallTime.read(start) == @wall
    and text.bytes[size..].equals_no_case_ascii(@ending())
}

pub WrittenTime is Shown {
  fn text(self) -> Text {
    claim result == @wall.text() + @ending()

    if @showing is some(showing) { "{@wall} {showing.name}" } else { "{@wall}" }
  }
}

pub fn WrittenTime.read(text: Str) -> WrittenTime? {
  claim every written: WrittenTime { written.is_in(text) == (result == written) }

  size = "YYYY-MM-DD HH:MM".size
  wall = try WallTime.read(try text.slice(0, size))
  ending = text.bytes[size..]
  if ending.is_empty() { return WrittenTime { wall } }
  if ending.equals_no_case_ascii(" first") { return WrittenTime { wall, showing: :first } }
  if ending.equals_no_case_ascii(" second") { return WrittenTime { wall, showing: :second } }
  none
}

test "a word is read in any case, and printed in lower case" {
  time = each("2027-11-07 01:30", "2027-11-07T01:30")
  expect WrittenTime.read(time)?.text() == "2027-11-07 01:30"
  expect WrittenTime.read("{time} {each("first", "FIRST")}")?.text() == "2027-11-07 01:30 first"
  expect WrittenTime.read("{time} {each("second", "seCond")}")?.text() == "2027-11-07 01:30 second"
}

test "only one space and one of the two words may follow a time" {
  expect WrittenTime.read(
    "2027-11-07 01:30{each("first", "  first", "\tfirst", "Tfirst", " ", "é")}"
  ) is none
  expect WrittenTime.read(
    "2027-11-07 01:30 {each("third", "1st", "firs", "seconds", "first second")}"
  ) is none
  expect WrittenTime.read(each("first", "2027-11-07 first", "2027-11-07 01:3é first")) is none
}
