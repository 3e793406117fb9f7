// Signs that a file may not say what its author meant. The bills go by the file all the same.
import printf { replace_control_chars }
import time { Year }
import ./mix { Price }

pub type Warning =
  | unlisted_year(Year)
  | ignored_columns(headings: List<Text>)
  | no_line_break
  | ignored_week_price(line: Int, day_price: Price)

pub fn Warning.about(self, file: Str) -> Text {
  match self {
    :unlisted_year(year) => "{file}: warning: no clock change is listed for {year}"
    :ignored_columns(headings) => {
      quoted = headings.map(heading => "\"{replace_control_chars(heading)}\"")
      "{file}: warning: ignored columns: {quoted.join(", ")}"
    }
    :no_line_break =>
      "{file}: warning: the last line has no line break, so the file may be cut short"
    :ignored_week_price(line, day_price) => "{file}:{line}: warning: the week price is ignored, "
      + "since weeks aren't allowed; the day price is {day_price}"
  }
}
