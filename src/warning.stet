// Signs that a file may not say what its author meant. The bills go by the file all the same.
import time { Year }

pub type Warning = unlisted_year(Year)

pub fn Warning.about(self, file: Str) -> Text {
  match self {
    :unlisted_year(year) => "{file}: warning: no clock change is listed for {year}"
  }
}
