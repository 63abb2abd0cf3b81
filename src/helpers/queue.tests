// Two cars that queued for one spot, which the scenes about corrections and adjustments start from.
import ./changes { Change, replacement }
import ./steps { Cast, id_of, set_up }

// A and B arrive on November 2. A has the dock's one spot through the 10th, and B then has it for a
// day. Returns their paths too.
pub fn set_up_queue() -> (Cast, Text, Text) {
  plant = set_up("plant", opened: "2026-11-01", rate: 7_500)
  a = plant.pass_through("UP 1", ["11-02", "11-02", "11-10"])
  b = plant.pass_through("UP 2", ["11-02", "11-11", "11-12"])
  expect plant.statement("2026-11").int_at("due_cents") == 97_500
  (plant, a, b)
}

// Corrects the day on which A was released.
pub fn release_on(plant: Cast, a: Str, day: Int) -> Change {
  replacement(id_of(a), plant.passing_log(["11-02", "11-02", "11-{day.zero_pad(2)}"]))
}

// A was released on the 12th, and B had the spot from then until the 13th.
pub fn later_queue(plant: Cast, a: Str, b: Str) -> List<Change> {
  [release_on(plant, a, 12), replacement(id_of(b), plant.passing_log(["11-02", "11-12", "11-13"]))]
}
