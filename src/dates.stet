// The dates that an archivist enters, which may be long ago if they're copying from old books.
import calls
import time

pub fn check_has_come(date: time.Date, now: Moment) {
  // The server doesn't know the archivist's time zone, and the earliest is 14 hours ahead of UTC.
  if date > time.date(now + 14h) {
    fail calls.invalid("That date hasn't come yet.", field: "date")
  }

  if date.year < 1900 {
    fail calls.invalid("Check the year of that date.", field: "date")
  }
}
