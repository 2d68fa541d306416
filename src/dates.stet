// The dates that an archivist enters, which may be long ago if they're copying from old books.
// Each action's own limits are with it, in changes.stet.
import calls
import time

pub fn check_has_come(date: time.Date, now: Moment) {
  // The server doesn't know the archivist's time zone, and the earliest is 14 hours ahead of UTC.
  if date > time.date(now + 14h) {
    fail calls.invalid("That date hasn't come yet.", field: "date")
  }

  if date.year < 1900 {
    fail calls.invalid("Check the year of that date.", field: "date")
  }
}

// The date in the last time zone, 12 hours behind UTC, since the server doesn't know a person's
// own.
pub fn earliest_day_at(moment: Moment) -> time.Date { time.date(moment - 12h) }

// `earliest` has to pass all of the action's limits, and not just the one that `event` sets.
pub fn too_early(event: Str, earliest: time.Date) -> calls.CallError {
  calls.invalid("That's before {event}. The earliest date allowed is {earliest}.", field: "date")
}
