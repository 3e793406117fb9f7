// Signs that a file may not say what its author meant. The bills go by the file all the same.
import printf { replace_control_chars }
import time { Year }

pub type Warning = unlisted_year(Year) | ignored_columns(headings: List<Text>) | no_line_break

pub fn Warning.about(self, file: Str) -> Text {
  match self {
    :unlisted_year(year) => "{file}: warning: no clock change is listed for {year}"
    :ignored_columns(headings) => {
      quoted = headings.map(heading => "\"{replace_control_chars(heading)}\"")
      "{file}: warning: ignored columns: {quoted.join(", ")}"
    }
    :no_line_break =>
      "{file}: warning: the last line has no line break, so the file may be cut short"
  }
}
