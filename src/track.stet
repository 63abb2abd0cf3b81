// How many cars stood on one siding at the end of each day, and how many spots were in use that
// day.
import ./calendar { Day }
import ./siding { Siding }
import ./stay { Stay, agree_on, placed_alike }

// The lists have the days of all of its cars.
pub type Track {
  siding: Siding,
  deliveries: List<Day>,
  releases: List<Day>,
  missed_pickups: List<Day>,
  prompt_pickups: List<Day>,  // the releases of the cars that were gone by the end of that day
}
  claim @deliveries.is_sorted() and @releases.is_sorted() and @missed_pickups.is_sorted()
  claim @prompt_pickups.is_sorted()

spec fn is_held(stay: Stay, name: Str, day: Int) -> Bool {
  stay.was_delivered_to(name)
    and stay.delivered is some(delivered)
    and delivered <= day
    and not (stay.released is some(released) and released <= day)
}

// The car had been released, and the railroad hadn't taken it away.
spec fn is_left_behind(stay: Stay, name: Str, day: Day) -> Bool {
  stay.was_delivered_to(name) and stay.missed_pickups.has(day)
}

// Whether the car stood on this siding at the end of a day.
pub spec fn is_standing(logged: Stay?, name: Str, day: Day) -> Bool {
  opaque

  logged is some(stay) and (is_held(stay, name, day) or is_left_behind(stay, name, day))
}

// Where a car stood depends only on what was logged through that day.
pub proof fn stands_alike(one: Stay?, other: Stay?, name: Str, day: Day) {
  require every earlier: Day { earlier > day or agree_on(one, other, earlier) }
  claim if is_standing(one, name, day) { is_standing(other, name, day) }

  if one is some(stay) and is_standing(one, name, day) { placed_alike(stay, other, day) }
}

pub proof fn standing_is_here(stay: Stay, name: Str, day: Day) {
  claim if is_standing(stay, name, day) { stay.siding() == name and day <= stay.last_day() }
}

pub proof fn standing_is_counted(name: Str, stays: [Stay], day: Day) {
  claim stays.count(stay => is_standing(stay, name, day)) <= cars_on(name, stays, day)
}

// How many cars stood on a siding at the end of a day, whether or not they had been released.
pub spec fn cars_on(name: Str, stays: [Stay], day: Day) -> Int {
  stays.count(stay => is_held(stay, name, day))
    + stays.count(stay => is_left_behind(stay, name, day))
}

// The car stood on the siding at the end of the day, or was released from it that day.
spec fn uses_spot(stay: Stay, name: Str, day: Day) -> Bool {
  is_held(stay, name, day)
    or is_left_behind(stay, name, day)
    or (stay.was_delivered_to(name) and stay.released == day)
}

// The day is one of those from the car's delivery to this siding through its release.
spec fn is_with_customer(stay: Stay, name: Str, day: Day) -> Bool {
  stay.was_delivered_to(name)
    and stay.delivered is some(delivered)
    and delivered <= day <= (stay.released else day)
}

// The customer had a car for every spot that day, and the railroad left none behind.
pub spec fn is_full(name: Str, siding: Siding, stays: [Stay], day: Day) -> Bool {
  0 < siding.capacity_on(day) <= stays.count(stay => is_with_customer(stay, name, day))
    and not stays.any(stay => is_left_behind(stay, name, day))
}

// The room that a siding had on a day, straight from the log.
pub spec fn logged_room(name: Str, siding: Siding, stays: [Stay], day: Day) -> Room {
  opaque

  claim (result is :full) == is_full(name, siding, stays, day)

  if siding.capacity_on(day) == 0 { return :closed }
  if stays.count(stay => uses_spot(stay, name, day)) < siding.capacity_on(day) { return :open }
  if stays.count(stay => is_left_behind(stay, name, day)) > 0 { :blocked } else { :full }
}

// One siding's days, as a Track has them, but in any order.
data Moves {
  deliveries: List<Day> = [],
  releases: List<Day> = [],
  missed_pickups: List<Day> = [],
  prompt_pickups: List<Day> = [],
}

spec fn Moves.held_on(self, day: Day) -> Int {
  @deliveries.count(it => it <= day) - @releases.count(it => it <= day)
}

spec fn Moves.left_on(self, day: Day) -> Int {
  @missed_pickups.count(it => it <= day) - @missed_pickups.count(it => it <= day - 1)
}

spec fn Moves.in_use_on(self, day: Day) -> Int {
  @held_on(day)
    + @left_on(day)
    + @prompt_pickups.count(it => it <= day)
    - @prompt_pickups.count(it => it <= day - 1)
}

fn Moves.add(edit self, stay: Stay, name: Str) {
  proved require stay.was_delivered_to(name)
  claim every day: Day {
    @held_on(day) == (old self).held_on(day) + Int(is_held(stay, name, day))
  }

  claim every day: Day {
    @left_on(day) == (old self).left_on(day) + Int(is_left_behind(stay, name, day))
  }

  claim every day: Day {
    @in_use_on(day) == (old self).in_use_on(day) + Int(uses_spot(stay, name, day))
  }

  prove every day: Day {
    stay.missed_pickups.count(it => it <= day) - stay.missed_pickups.count(it => it <= day - 1)
      == Int(stay.missed_pickups.has(day))
  } by {
    counted_once(stay.missed_pickups, day)
  }

  if stay.delivered is some(day) { @deliveries.push(day) }
  if stay.released is some(day) {
    @releases.push(day)
    if not stay.missed_pickups.has(day) { @prompt_pickups.push(day) }
  }

  @missed_pickups.extend(stay.missed_pickups)
}

spec fn lists_moves(by_siding: Map<Text, Moves>, stays: [Stay]) -> Bool {
  every name: Text, day: Day {
    moves = by_siding.get(name) else Moves {}
    moves.held_on(day) == stays.count(stay => is_held(stay, name, day))
      and moves.left_on(day) == stays.count(stay => is_left_behind(stay, name, day))
      and moves.in_use_on(day) == stays.count(stay => uses_spot(stay, name, day))
  }
}

// There can be years of cars, so all of the sidings share one pass over them.
fn moves_by_siding(stays: [Stay]) -> Map<Text, Moves> {
  claim lists_moves(result, stays)

  var by_siding = Map<Text, Moves>()
  for at, stay in stays {
    invariant lists_moves(by_siding, stays[..at])

    name = stay.siding() else continue
    by_siding.get_or_insert(name, Moves {}).add(stay, name)
  }

  by_siding
}

fn Track.new(siding: Siding, moves: Moves) -> Track {
  claim result.siding == siding
  claim every day: Day { result.held_on(day) == moves.held_on(day) }
  claim every day: Day { result.left_on(day) == moves.left_on(day) }
  claim every day: Day { result.in_use_on(day) == moves.in_use_on(day) }
  claim every day: Day {
    result.standing_on(day) == moves.held_on(day) + moves.left_on(day)
  }

  Track {
    siding,
    deliveries: moves.deliveries.sorted(),
    releases: moves.releases.sorted(),
    missed_pickups: moves.missed_pickups.sorted(),
    prompt_pickups: moves.prompt_pickups.sorted(),
  }
}

pub spec fn Track.is_of(self, name: Str, siding: Siding, stays: [Stay]) -> Bool {
  every day: Day { @room_on(day) == logged_room(name, siding, stays, day) }
}

// Each siding's track, which is right for any day on which `stays` has all of the cars that were
// there.
pub fn tracks_of(sidings: Map<Text, Siding>, stays: [Stay]) -> Map<Text, Track> {
  claim every name, each in result {
    sidings.get(name) is some(sizes) and each.is_of(name, sizes, stays)
  }

  claim every name, _ in sidings { result.has(name) }

  moves = moves_by_siding(stays)
  var tracks = Map<Text, Track>()
  for name, sizes in sidings {
    invariant every other, each in tracks {
      sidings.get(other) is some(its) and each.is_of(other, its, stays)
    }

    invariant every other, _ in sidings { _rest.has(other) or tracks.has(other) }

    tracks[name] = Track(sizes, moves.get(name) else Moves {})
  }

  tracks
}

proof fn counted_once(days: [Day], day: Day) {
  require every i in 1..days.size { days[i - 1] < days[i] }
  claim days.count(it => it <= day) - days.count(it => it <= day - 1) == Int(days.has(day))
}

fn count_through(days: [Day], last: Int) -> Int {
  claim if days.is_sorted() { result == days.count(day => day <= last) }

  days.partition_point(day => day <= last)
}

// The cars that the customer hadn't released.
fn Track.held_on(self, day: Int) -> Int {
  count_through(@deliveries, day) - count_through(@releases, day)
}

// The released cars that the railroad had left behind.
fn Track.left_on(self, day: Int) -> Int {
  count_through(@missed_pickups, day) - count_through(@missed_pickups, day - 1)
}

fn Track.standing_on(self, day: Int) -> Int { @held_on(day) + @left_on(day) }

// A spot is in use through the day of its release, though it can be refilled that day.
fn Track.in_use_on(self, day: Int) -> Int {
  @standing_on(day) + count_through(@prompt_pickups, day) - count_through(@prompt_pickups, day - 1)
}

// From the best to the worst, for a car that wants to come in. A siding whose spots were all in use
// is `blocked` if the railroad left a released car on it, and otherwise `full`.
pub type Room = open | blocked | full | closed

pub fn Track.room_on(self, day: Day) -> Room {
  capacity = @siding.capacity_on(day)
  if capacity == 0 { return :closed }
  if @in_use_on(day) < capacity { return :open }
  if @left_on(day) > 0 { :blocked } else { :full }
}

fn Track.fits_on(self, day: Day) -> Bool { @standing_on(day) <= @siding.capacity_on(day) }

// Whether the cars fit on `first` and on every later day. They can only stop fitting on a day when
// one comes or is left behind, or when the siding shrinks.
fn Track.fits_from(self, first: Day) -> Bool {
  claim result == every day: Day { day < first or @fits_on(day) }

  days = [first] + @deliveries + @missed_pickups + @siding.resizings.map(resizing => resizing.day)
  fits = days.all(day => day < first or @fits_on(day))
  prove every day: Day {
    if fits { day < first or @fits_on(day) }
  } by {
    fits_between_events(self, first, day)
  }

  fits
}

proof fn fits_between_events(track: Track, first: Day, day: Day) {
  require track.fits_on(first)
  require every other in track.deliveries { other < first or track.fits_on(other) }
  require every other in track.missed_pickups { other < first or track.fits_on(other) }
  require every it in track.siding.resizings { it.day < first or track.fits_on(it.day) }
  claim day < first or track.fits_on(day)
  decreases max(0, day - first)

  if day > first
      and not track.deliveries.has(day)
      and not track.missed_pickups.has(day)
      and not track.siding.resizings.any(it => it.day == day) {
    fits_between_events(track, first, day - 1)
    prove track.releases.count(it => it <= day) >= track.releases.count(it => it <= day - 1)
  }
}

// Whether a siding has room for its cars at the end of `first`, and of every later day.
pub fn has_room_from(name: Str, siding: Siding, stays: [Stay], first: Day) -> Bool {
  claim result == every day: Day {
    day < first or cars_on(name, stays, day) <= siding.capacity_on(day)
  }

  Track(siding, moves_by_siding(stays).get(name) else Moves {}).fits_from(first)
}

// How many of a siding's spots no car is on at the end of `day`.
pub fn empty_spots(name: Str, siding: Siding, stays: [Stay], day: Day) -> Int {
  claim result == siding.capacity_on(day) - cars_on(name, stays, day)

  moves = moves_by_siding(stays).get(name) else Moves {}
  siding.capacity_on(day) - Track(siding, moves).standing_on(day)
}
