// Two rules are newer than some of the saved stays: a car arrives within a year of being shipped,
// and its missed pickups have no gap. So `Stay` can't claim them. An edit is compared with
// `former`, the stay as it was saved, and may keep a fault that it already had.
part of stay

// An earlier shipping date is taken for a mistyped year, which would earn other cars credit. A stay
// that was saved with one may keep its two dates.
pub fn Stay.is_plausibly_shipped(self, former: Stay?) -> Bool {
  @arrived - @shipped < 365
    or (former is some(it) and it.shipped == @shipped and it.arrived == @arrived)
}

pub fn Stay.check_shipping(self, former: Stay?) {
  error.check(
    @is_plausibly_shipped(former),
    "the car was shipped 365 days or more before it arrived",
    code: "shipped_too_early",
  )
}

// The log has the car gone at the end of this day, and yet left behind on a later one.
spec fn is_gap(logged: Stay?, day: Day) -> Bool {
  logged is some(stay)
    and stay.released is some(released)
    and released <= day < stay.last_day()
    and not stay.missed_pickups.has(day)
}

pub spec fn opens_no_gap(before: Stay?, after: Stay?) -> Bool {
  opaque

  every day: Day { is_gap(before, day) or not is_gap(after, day) }
}

// Whether no missed pickup is left out, or else they're `former`'s, less any that were taken back.
pub fn Stay.has_no_new_gap(self, former: Stay?) -> Bool {
  claim if result { opens_no_gap(former, self) }

  released = @released else return true
  @missed_pickups == days_from(released, @missed_pickups.last() else return true)
    or (former is some(it)
      and it.released == released
      and it.missed_pickups.first_items(@missed_pickups.size) == @missed_pickups)
}

// Records a correction's missed pickups, which may be in any order, and fills in the days before
// them. If they and the release are as `former` had them, any gap that it had stays.
pub fn Stay.set_missed_pickups(edit self, days: [Day], former: Stay?) {
  claim if succeeds {
    if former is some(it)
        and it.released == @released
        and every day: Day { it.missed_pickups.has(day) == days.has(day) } {
      @missed_pickups == it.missed_pickups
    } else if days.max() is some(latest) {
      @is_left_through(latest)
    } else {
      @missed_pickups.is_empty()
    }
  }

  if former is some(it) and it.released == @released and Set.of(it.missed_pickups) == Set.of(days) {
    @missed_pickups = it.missed_pickups
    return
  }

  @missed_pickups = []
  if days.min() is some(earliest) { check_in_order(@checked_release(), earliest) }
  if days.max() is some(latest) { @miss_pickup(latest) }
}
