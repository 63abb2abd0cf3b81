// A customer's siding. It keeps every size that it has had, so that past days are judged by the
// room that there was then.
import ./calendar { Day }

pub type Capacity = Int where 0 <= it <= 1_000

pub data Resizing { day: Day, capacity: Capacity }

pub data Siding { resizings: List<Resizing> = [] }  // oldest first

// A siding has no room before it's built.
pub fn Siding.capacity_on(self, day: Day) -> Capacity {
  latest = @resizings.last_where(resizing => resizing.day <= day) else return 0
  latest.capacity
}

// Sets the capacity from `day` on, in place of any that was set for a later day.
pub fn Siding.resize(edit self, day: Day, capacity: Capacity) {
  @resizings.retain(resizing => resizing.day < day)
  @resizings.push(Resizing { day, capacity })
}

test "resizing changes that day and all later ones, and no earlier one" (
  earlier: List<(u8, Capacity)>,
  day: u8,
  capacity: Capacity,
) {
  var before = Siding {}
  for (from, size) in earlier { before.resize(from, size) }
  var after = copy before
  after.resize(day, capacity)
  for other in 0..=256 {
    expect after.capacity_on(other)
      == if other < day { before.capacity_on(other) } else { capacity }
  }
}
