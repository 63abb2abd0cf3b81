// How many cars stood on one siding at the end of each day.
import ./calendar { Day }
import ./siding { Siding }
import ./visit { Visit }

// The lists have a day for each car, and are sorted.
pub type Track { siding: Siding, deliveries: List<Day>, releases: List<Day> }

// It's right for any day on which `visits` has all of the cars that were there.
pub fn Track.new(name: Str, siding: Siding, visits: [Visit]) -> Track {
  var track = Track { siding, deliveries: [], releases: [] }
  for stay in visits {
    if not stay.was_delivered_to(name) { continue }
    if stay.delivered is some(day) { track.deliveries.push(day) }
    if stay.released is some(day) { track.releases.push(day) }
  }

  track.deliveries.sort()
  track.releases.sort()
  track
}

fn count_through(days: [Day], last: Int) -> Int { days.partition_point(day => day <= last) }

// The cars that the customer hadn't released.
fn Track.held_on(self, day: Int) -> Int {
  count_through(@deliveries, day) - count_through(@releases, day)
}

// Whether the cars fit on `first` and on every later day. They can only stop fitting on a day when
// one comes, or when the siding shrinks.
pub fn Track.fits_from(self, first: Day) -> Bool {
  days = [first] + @deliveries + @siding.resizings.map(resizing => resizing.day)
  days.all(day => day < first or @held_on(day) <= @siding.capacity_on(day))
}
