// Everything is counted in whole calendar days, in the customer's time zone.
import error
import time { Date }
import tzdata

// Days since 1970-01-01. Dates are turned into these as they come in, and back as they go out.
pub type Day = time.DayNumber

pub const last_day: Day = 2_932_896  // 9999-12-31

pub type ZoneName = Text
  where tzdata.load(it) is not none, "must be a time zone, as in America/Chicago"

pub fn date_of(day: Day) -> Date { Date.from_day_number(day) }

pub fn start_of_month(day: Day) -> Day { date_of(day).with_day(1).day_number() }

pub fn end_of_month(day: Day) -> Day { date_of(day).year_month().last_day().day_number() }

pub fn day_at(moment: Moment, zone_name: ZoneName) -> Day {
  zone = tzdata.load(zone_name) else panic("a ZoneName names a zone")
  zone.to_local(moment).date.day_number()
}

// The day that a request is about, which is today unless it names an earlier one.
pub fn day_or_today(date: Date?, today: Day) -> Day {
  day = date.map(given => given.day_number()) else today
  if day > today {
    fail error.bad_request("that date is in the future", code: "future_date")
  }

  day
}

// The earliest day on which two histories differ. Each has to be in order of day.
pub fn first_difference<T: Equal + Copy>(a: [T], b: [T], day_of: fn(T) -> Day) -> Day? {
  var same = 0
  while same < a.size and same < b.size and a[same] == b[same] { same += 1 }
  if same == a.size { return b.get(same).map(entry => day_of(entry)) }
  if same == b.size { day_of(a[same]) } else { min(day_of(a[same]), day_of(b[same])) }
}

test "two histories agree before their first difference, and not on it" (a: List<u8>, b: List<u8>) {
  (one, other) = (a.sorted(), b.sorted())
  first = first_difference(one, other, day => day) else {
    expect one == other
    return
  }

  expect one.filter(day => day < first) == other.filter(day => day < first)
  expect one.filter(day => day <= first) != other.filter(day => day <= first)
}

test "the day turns at local midnight" {
  evening = time.parse("2027-03-02T05:59:59Z") else panic("that's a time")
  expect "{date_of(day_at(evening, "America/Chicago"))}" == "2027-03-01"
  expect "{date_of(day_at(evening + 1s, "America/Chicago"))}" == "2027-03-02"
}
