// Builds cars and sidings for the tests of the calculations, where days are small numbers.
import ./calendar { Day }
import ./customer { Terms }
import ./siding { Capacity, Siding }
import ./visit { Visit }

// A car with two free days and then 100 cents a day. An order is for the dock.
pub fn car(
  arrived: Day,
  ordered: Day? = none,
  delivered: Day? = none,
  released: Day? = none,
  left: Day? = none,
  shipped: Day = 0,
) -> Visit {
  var stay = Visit("UP 1", Terms { free_days: 2, daily_rate_cents: 100 }, shipped, arrived)
  if ordered is some(day) { stay.order(day, "dock") }
  if delivered is some(day) { stay.deliver(day) }
  if released is some(day) { stay.release(day) }
  if left is some(day) { stay.miss_pickup(day, 0) }
  stay
}

pub fn dock(capacity: Capacity) -> Map<Text, Siding> {
  var sizes = Siding()
  sizes.resize(0, capacity)
  Map.of_pairs([("dock", sizes)])
}
