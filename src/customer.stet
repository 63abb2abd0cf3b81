// A customer of the railroad, and the terms that it's charged on.
import error
import time { Date }
import ./calendar { Day, ZoneName }
import ./siding { Siding }

// A name that's used in paths.
pub type Code = Text where is_code(it), "must be 1 to 40 lower-case letters, digits or hyphens"

fn is_code(text: Str) -> Bool {
  1 <= text.size <= 40 and text.bytes.all(byte => byte is 'a'..='z' | '0'..='9' | '-')
}

pub type Name = Text where 1 <= it.size <= 200
pub type FreeDays = Int where 0 <= it <= 365
pub type RateCents = Int where 0 <= it <= 1_000_000

pub data Terms { free_days: FreeDays, daily_rate_cents: RateCents }

pub const max_sidings = 200

pub data Customer {
  name: Name,
  time_zone: ZoneName,
  opened: Day,  // Nothing can be logged for an earlier day.
  terms: Terms,
  sidings: Map<Text, Siding> = Map(),  // by code
}

pub fn Customer.today(self, now: Moment) -> Day { calendar.day_at(now, @time_zone) }

// The day on which to log something: the date that was sent, or else today.
pub fn Customer.day_to_log(self, date: Date?, now: Moment) -> Day {
  day = calendar.day_or_today(date, @today(now))
  if day < @opened {
    fail error.bad_request("that date is before the account was opened", code: "before_opening")
  }

  day
}

// A car can only be ordered onto a siding that's open, though it may be full.
pub fn Customer.check_open(self, name: Str, day: Day) {
  if not (@sidings.get(name) is some(siding) and siding.capacity_on(day) > 0) {
    fail error.conflict("the customer had no such siding on that day", code: "no_siding")
  }
}
