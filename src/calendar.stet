// Everything is counted in whole calendar days, in the customer's time zone.
import error
import time { Date }
import tzdata

// Days since 1970-01-01. Dates are turned into these as they come in, and back as they go out.
pub type Day = time.DayNumber

pub const first_day: Day = -719_528  // 0000-01-01
pub const last_day: Day = 2_932_896  // 9999-12-31

// The days from `first` through `last`.
pub data Period { first: Day, last: Day }

pub type ZoneName = Text
  where tzdata.load(it) is not none, "must be a time zone, as in America/Chicago"

pub fn date_of(day: Day) -> Date { Date.from_day_number(day) }

pub fn start_of_month(day: Day) -> Day { date_of(day).with_day(1).day_number() }

// Numbers the months in order.
pub spec fn month_of(day: Day) -> Int {
  opaque

  12 * date_of(day).year + date_of(day).month
}

pub fn end_of_month(day: Day) -> Day {
  claim never panics
  claim result >= day
  claim every other: Day { (other <= result) == (month_of(other) <= month_of(day)) }

  date_of(day).year_month().last_day().day_number()
}

pub fn day_at(moment: Moment, zone_name: ZoneName) -> Day {
  zone = tzdata.load(zone_name) else panic("a ZoneName names a zone")
  zone.to_local(moment).date.day_number()
}

// The day that a request is about, which is today unless it names an earlier one.
pub fn day_or_today(date: Date?, today: Day) -> Day {
  day = date.map(given => given.day_number()) else today
  if day > today {
    fail error.bad_request("that date is in the future", code: "future_date")
  }

  day
}

// The earliest day on which two histories differ.
pub fn first_difference<T: Equal + Copy>(a: [T], b: [T], day_of: fn(T) -> Day) -> Day? {
  proved require every i in 1..a.size { day_of(a[i - 1]) <= day_of(a[i]) }
  proved require every i in 1..b.size { day_of(b[i - 1]) <= day_of(b[i]) }
  claim (result is none) == (a == b)
  claim if result is some(first) {
    a.filter(it => day_of(it) < first) == b.filter(it => day_of(it) < first)
      and a.filter(it => day_of(it) <= first) != b.filter(it => day_of(it) <= first)
  }

  var same = 0
  while same < a.size and same < b.size and a[same] == b[same] { same += 1 }
  if same == a.size and same == b.size { return none }

  first = min(
    a.get(same).map(entry => day_of(entry)) else last_day,
    b.get(same).map(entry => day_of(entry)) else last_day,
  )

  prove a[..same] == b[..same]
  prove every it in a[same..] { day_of(it) >= first }
  prove every it in b[same..] { day_of(it) >= first }
  proof filter_split(a, same, it => day_of(it) < first)
  proof filter_split(b, same, it => day_of(it) < first)
  proof filter_none(a[same..], it => day_of(it) < first)
  proof filter_none(b[same..], it => day_of(it) < first)
  prove a.filter(it => day_of(it) < first) == b.filter(it => day_of(it) < first)
  proof filter_split(a, same, it => day_of(it) <= first)
  proof filter_split(b, same, it => day_of(it) <= first)
  proof filter_sorted(a[same..], first, day_of)
  proof filter_sorted(b[same..], first, day_of)
  prove a[same..].filter(it => day_of(it) <= first).first()
    != b[same..].filter(it => day_of(it) <= first).first()
  first
}

proof fn filter_split<T: Exact>(xs: [T], at: Int, keep: fn(T) -> Bool) {
  require 0 <= at <= xs.size
  claim xs.filter(keep) == xs[..at].filter(keep) + xs[at..].filter(keep)
}

proof fn filter_sorted<T: Exact>(xs: [T], last: Day, day_of: fn(T) -> Day) {
  require every i in 1..xs.size { day_of(xs[i - 1]) <= day_of(xs[i]) }
  claim xs.filter(it => day_of(it) <= last).first()
    == if xs.size > 0 and day_of(xs[0]) <= last { xs.first() } else { none }
}

test "two histories agree before their first difference, and not on it" (a: List<u8>, b: List<u8>) {
  (one, other) = (a.sorted(), b.sorted())
  first = first_difference(one, other, day => day) else {
    expect one == other
    return
  }

  expect one.filter(day => day < first) == other.filter(day => day < first)
  expect one.filter(day => day <= first) != other.filter(day => day <= first)
}

test "the day turns at local midnight" {
  evening = time.parse("2027-03-02T05:59:59Z") else panic("that's a time")
  expect "{date_of(day_at(evening, "America/Chicago"))}" == "2027-03-01"
  expect "{date_of(day_at(evening + 1s, "America/Chicago"))}" == "2027-03-02"
}
