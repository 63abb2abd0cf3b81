// How many cars stood on one siding at the end of each day.
import ./calendar { Day }
import ./siding { Siding }
import ./visit { Visit }

// The lists have the days of all of its cars, and are sorted.
pub type Track { siding: Siding, deliveries: List<Day>, releases: List<Day>, left_days: List<Day> }

// It's right for any day on which `visits` has all of the cars that were there.
pub fn Track.new(name: Str, siding: Siding, visits: [Visit]) -> Track {
  var track = Track { siding, deliveries: [], releases: [], left_days: [] }
  for stay in visits {
    if not stay.was_delivered_to(name) { continue }
    if stay.delivered is some(day) { track.deliveries.push(day) }
    if stay.released is some(day) { track.releases.push(day) }
    track.left_days.extend(stay.left_days)
  }

  track.deliveries.sort()
  track.releases.sort()
  track.left_days.sort()
  track
}

fn count_through(days: [Day], last: Int) -> Int { days.partition_point(day => day <= last) }

// The cars that the customer hadn't released.
fn Track.held_on(self, day: Int) -> Int {
  count_through(@deliveries, day) - count_through(@releases, day)
}

// Those, and the released cars that the railroad had left behind.
fn Track.standing_on(self, day: Int) -> Int {
  @held_on(day) + count_through(@left_days, day) - count_through(@left_days, day - 1)
}

// From the best to the worst, for a car that wants to come in. A `full` siding has only cars that
// the customer holds. A `blocked` one would have room if the railroad had made its pickups.
pub type Room = open | blocked | full | closed

pub fn Track.room_on(self, day: Int) -> Room {
  capacity = @siding.capacity_on(day)
  if capacity == 0 { return :closed }
  if @held_on(day) >= capacity { return :full }
  if @standing_on(day) >= capacity { :blocked } else { :open }
}

// Whether the cars fit on `first` and on every later day. They can only stop fitting on a day when
// one comes or is left behind, or when the siding shrinks.
pub fn Track.fits_from(self, first: Day) -> Bool {
  days = [first] + @deliveries + @left_days + @siding.resizings.map(resizing => resizing.day)
  days.all(day => day < first or @standing_on(day) <= @siding.capacity_on(day))
}
