// Short ways for the tests to write their data.
import time
import ./periods { Day }

pub fn day(text: Str) -> Day {
  date = time.Date.parse(text) else panic("a test's dates are valid")
  date.day_number()
}
