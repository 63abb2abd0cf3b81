// A customer's siding. It keeps every size that it has had, so that past days are judged by the
// room that there was then.
import server/store
import ./calendar { Day }

pub type Capacity = Int where 0 <= it <= 1_000

pub data Resizing { day: Day, capacity: Capacity }

pub type Siding { pub readonly resizings: List<Resizing> = [] }
  // Oldest first.
  claim every i in 1..@resizings.size { @resizings[i - 1].day < @resizings[i].day }

pub Siding is store.Row
pub Siding is Equal

// A siding that hasn't been built yet.
pub fn Siding.new() -> Siding {
  claim every day: Day { result.capacity_on(day) == 0 }

  Siding {}
}

// A siding has no room before it's built.
pub fn Siding.capacity_on(self, day: Day) -> Capacity {
  latest = @resizings.last_where(resizing => resizing.day <= day) else return 0
  latest.capacity
}

// Sets the capacity from `day` on, in place of any that was set for a later day.
pub fn Siding.resize(edit self, day: Day, capacity: Capacity) {
  claim every other: Day {
    @capacity_on(other) == if other < day { (old self).capacity_on(other) } else { capacity }
  }

  @resizings.retain(resizing => resizing.day < day)
  @resizings.push(Resizing { day, capacity })
}

// The earliest day that an edit affects.
pub fn first_change(before: Siding, after: Siding) -> Day? {
  claim every day: Day {
    (result is some(first) and first <= day) or before.capacity_on(day) == after.capacity_on(day)
  }

  claim if result is some(first) {
    before.resizings.filter(it => it.day <= first) != after.resizings.filter(it => it.day <= first)
  }

  first = try calendar.first_difference(before.resizings, after.resizings, it => it.day)
  prove every day: Day {
    first <= day or before.capacity_on(day) == after.capacity_on(day)
  } by {
    later_sizes_are_ignored(before.resizings, first, day)
    later_sizes_are_ignored(after.resizings, first, day)
  }

  first
}

proof fn later_sizes_are_ignored(sizes: [Resizing], end: Day, day: Day) {
  claim if day < end {
    sizes.filter(it => it.day < end).last_where(it => it.day <= day)
      == sizes.last_where(it => it.day <= day)
  }
}

test "resizing changes that day and all later ones, and no earlier one" (
  earlier: List<(u8, Capacity)>,
  day: u8,
  capacity: Capacity,
) {
  var before = Siding {}
  for (from, size) in earlier { before.resize(from, size) }
  var after = copy before
  after.resize(day, capacity)
  for other in 0..=256 {
    expect after.capacity_on(other)
      == if other < day { before.capacity_on(other) } else { capacity }
  }
}
