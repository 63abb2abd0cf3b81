// One car's stay with one customer, as the yard logged it, and what can be read from that log.
part stay_edits, stay_old_data, stay_history

import error
import server/store
import ./calendar { Day }
import ./customer { Terms }

pub data Order { day: Day, siding: Text }

pub type Stay {
  pub readonly car: Text,
  pub readonly terms: Terms,  // as they were when the arrival was logged
  pub readonly shipped: Day,
  pub readonly arrived: Day,
  pub readonly orders: List<Order> = [],  // all of them, as given. The last one stands
  pub readonly delivered: Day? = none,
  pub readonly released: Day? = none,
  // A released car is taken to be gone by the end of that day, unless a pickup was missed. These
  // are the days at whose end it still stood on the siding, oldest first.
  pub readonly missed_pickups: List<Day> = [],
}
  // A car is shipped, arrives, is ordered, is delivered and is released, in that order.
  claim @shipped <= @arrived
  claim every order in @orders { @arrived <= order.day }
  claim every i in 1..@orders.size { @orders[i - 1].day <= @orders[i].day }
  claim if @delivered is some(day) { @orders.last() is some(order) and order.day <= day }
  claim if @released is some(day) { @delivered is some(delivery) and delivery <= day }
  claim every day in @missed_pickups { @released is some(release) and release <= day }
  claim every i in 1..@missed_pickups.size { @missed_pickups[i - 1] < @missed_pickups[i] }

// Earlier releases saved the field under this name.
pub Stay is store.Row { missed_pickups as "left_days" }
pub Stay is Equal

pub fn Stay.new(car: Str, terms: Terms, shipped: Day, arrived: Day) -> Stay {
  check_in_order(shipped, arrived)
  Stay { car, terms, shipped, arrived }
}

// The last day on which the car was here. Until it's released, that's the end of the calendar.
pub fn Stay.last_day(self) -> Day { @missed_pickups.last() else @released else calendar.last_day }

// Whether any day from its arrival through its release is among these.
pub fn Stay.is_on_clock_between(self, first: Day, last: Day) -> Bool {
  @arrived <= last and first <= (@released else first)
}

// The siding that the car was delivered to.
pub fn Stay.siding(self) -> Str? {
  if @delivered is none { return none }
  order = try @orders.last()
  order.siding
}

// When a car was ordered and delivered. The first two differ if it was redirected. A repeat doesn't
// count as that, and nor does sending it elsewhere and back on one day.
pub data Placement { first_ordered: Day, last_ordered: Day, delivered: Day }

pub fn Stay.placement(self) -> Placement? {
  claim result?.delivered == @delivered
  claim if result is some(it) {
    @orders.map(order => order.day).min() == it.first_ordered and @is_bound_since(it.last_ordered)
  }

  Placement {
    delivered: try @delivered,
    first_ordered: (try @orders.first()).day,
    last_ordered: try @bound_since(),
  }
}

// Each day from `first` on ended with the car bound for the same siding, and the day before didn't.
spec fn Stay.is_bound_since(self, first: Day) -> Bool {
  opaque

  @destination_on(first - 1) != @destination_on(first) and every day: Day {
    day < first or @destination_on(day) == @destination_on(first)
  }
}

fn Stay.bound_since(self) -> Day? {
  claim never panics
  claim terminates
  claim (result is none) == @orders.is_empty()
  claim if result is some(day) { @is_bound_since(day) }

  latest = try @orders.last()
  var since = latest.day
  for at, order in reverse @orders {
    invariant every later in @orders[at..] { later.day >= since }
    invariant every day: Day { day < since or @destination_on(day) == latest.siding }

    // Only a day's last order matters.
    if order.day == since { continue }
    if order.siding != latest.siding { break }
    since = order.day
  }

  since
}

pub fn Stay.was_delivered_to(self, name: Str) -> Bool { @siding() == name }

// The siding that the car was ordered onto, as of the end of `day`.
pub spec fn Stay.destination_on(self, day: Int) -> Text? {
  @orders.last_where(order => order.day <= day)?.siding
}

// The same by a binary search, since a car can have many orders on each day that it waits.
pub fn Stay.bound_for(self, day: Int) -> Str? {
  claim result == @destination_on(day)

  (try @orders.get(@orders.partition_point(order => order.day <= day) - 1)).siding
}

pub fn Stay.order_count_on(self, day: Day) -> Int { @orders.count(order => order.day == day) }
