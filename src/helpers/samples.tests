// Builds cars and sidings for the tests of the calculations, where days are small numbers.
import bytes { Bytes }
import ../calendar { Day }
import ../customer { Terms }
import ../siding { Capacity, Siding }
import ../stay { Order, Stay }

// A car with two free days and then 100 cents a day. An order is for the dock.
pub fn car(
  arrived: Day,
  ordered: Day? = none,
  delivered: Day? = none,
  released: Day? = none,
  left: Day? = none,
  shipped: Day = 0,
) -> Stay {
  var stay = Stay("UP 1", Terms { free_days: 2, daily_rate_cents: 100 }, shipped, arrived)
  if ordered is some(day) { stay.order(day, "dock") }
  if delivered is some(day) { stay.deliver(day) }
  if released is some(day) { stay.release(day) }
  if left is some(day) { stay.miss_pickup(day) }
  stay
}

// A row of the store, which keeps missed pickups under their first name.
data SavedStay is Bytes {
  car: Text,
  terms: Terms,
  shipped: Day,
  arrived: Day,
  orders: List<Order>,
  delivered: Day?,
  released: Day?,
  left_days: List<Day>,
}

// The stay as an earlier release could have saved it, with just these missed pickups.
pub fn saved_with(stay: Stay, days: [Day]) -> Stay {
  Stay { car: number, terms, shipped, arrived, orders, delivered, released, .. } = stay
  saved = SavedStay {
    car: number,
    terms,
    shipped,
    arrived,
    orders,
    delivered,
    released,
    left_days: days,
  }

  var row = List<u8>()
  bytes.write_row(saved, edit row)
  bytes.read_row<Stay>(row) else panic("an old stay can still be read")
}

pub fn dock(capacity: Capacity) -> Map<Text, Siding> {
  var sizes = Siding()
  sizes.resize(0, capacity)
  Map.of_pairs([("dock", sizes)])
}
