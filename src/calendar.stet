// What day it is. Offices and printers may be in any time zone, so a day lasts from when it begins
// somewhere until it has ended everywhere.
import time { Date }

pub fn has_passed(day: Date, now: Moment) -> Bool { day < time.date(now - 12h) }
pub fn has_begun(day: Date, now: Moment) -> Bool { day <= time.date(now + 14h) }

test "a day begins in Kiribati and ends on Baker Island" {
  day = Date.of(2027, 3, 1) else panic("that's a date")
  begins = time.parse("2027-03-01T00:00:00+14:00") else panic("that's a time")
  ends = time.parse("2027-03-02T00:00:00-12:00") else panic("that's a time")
  expect has_begun(day, begins) and not has_begun(day, begins - 1ms)
  expect has_passed(day, ends) and not has_passed(day, ends - 1ms)
}
