// One car's stay with one customer, as the yard logged it.
import error
import server/store
import ./calendar { Day }
import ./customer { Terms }

pub data Order { day: Day, siding: Text }

pub type Stay {
  pub readonly car: Text,
  pub readonly terms: Terms,  // as they were when the arrival was logged
  pub readonly shipped: Day,
  pub readonly arrived: Day,
  pub readonly orders: List<Order> = [],  // all of them, as given. The last one stands
  pub readonly delivered: Day? = none,
  pub readonly released: Day? = none,
  // A released car is taken to be gone by the end of that day, unless a pickup was missed. These
  // are the days at whose end it still stood on the siding, oldest first.
  pub readonly missed_pickups: List<Day> = [],
}
  // A car is shipped, arrives, is ordered, is delivered and is released, in that order.
  claim @shipped <= @arrived
  claim every order in @orders { @arrived <= order.day }
  claim every i in 1..@orders.size { @orders[i - 1].day <= @orders[i].day }
  claim if @delivered is some(day) { @orders.last() is some(order) and order.day <= day }
  claim if @released is some(day) { @delivered is some(delivery) and delivery <= day }
  claim every day in @missed_pickups { @released is some(release) and release <= day }
  claim every i in 1..@missed_pickups.size { @missed_pickups[i - 1] < @missed_pickups[i] }

// Earlier releases saved the field under this name.
pub Stay is store.Row { missed_pickups as "left_days" }
pub Stay is Equal

pub fn Stay.new(car: Str, terms: Terms, shipped: Day, arrived: Day) -> Stay {
  check_in_order(shipped, arrived)
  Stay { car, terms, shipped, arrived }
}

fn check_in_order(earlier: Day, later: Day) {
  if later < earlier {
    fail error.conflict("that date is before the car's previous event", code: "out_of_order")
  }
}

// An earlier shipping date is taken for a mistyped year, which would earn other cars credit.
// Earlier releases saved such stays, and one of those may keep its two dates.
pub fn Stay.is_plausibly_shipped(self, former: Stay?) -> Bool {
  @arrived - @shipped < 365
    or (former is some(it) and it.shipped == @shipped and it.arrived == @arrived)
}

pub fn Stay.check_shipping(self, former: Stay?) {
  error.check(
    @is_plausibly_shipped(former),
    "the car was shipped 365 days or more before it arrived",
    code: "shipped_too_early",
  )
}

// The last day on which the car was here. Until it's released, that's the end of the calendar.
pub fn Stay.last_day(self) -> Day { @missed_pickups.last() else @released else calendar.last_day }

// Whether any day from its arrival through its release is among these.
pub fn Stay.is_on_clock_between(self, first: Day, last: Day) -> Bool {
  @arrived <= last and first <= (@released else first)
}

// The siding that the car was delivered to.
pub fn Stay.siding(self) -> Str? {
  if @delivered is none { return none }
  order = try @orders.last()
  order.siding
}

// When a car was ordered and delivered. The first two differ if it was redirected. A repeat doesn't
// count as that, and nor does sending it elsewhere and back on one day.
pub data Placement { first_ordered: Day, last_ordered: Day, delivered: Day }

pub fn Stay.placement(self) -> Placement? {
  claim result?.delivered == @delivered
  claim if result is some(it) {
    @orders.map(order => order.day).min() == it.first_ordered and @is_bound_since(it.last_ordered)
  }

  Placement {
    delivered: try @delivered,
    first_ordered: (try @orders.first()).day,
    last_ordered: try @bound_since(),
  }
}

// Each day from `first` on ended with the car bound for the same siding, and the day before didn't.
spec fn Stay.is_bound_since(self, first: Day) -> Bool {
  opaque

  @destination_on(first - 1) != @destination_on(first) and every day: Day {
    day < first or @destination_on(day) == @destination_on(first)
  }
}

fn Stay.bound_since(self) -> Day? {
  claim never panics
  claim terminates
  claim (result is none) == @orders.is_empty()
  claim if result is some(day) { @is_bound_since(day) }

  latest = try @orders.last()
  var since = latest.day
  for at, order in reverse @orders {
    invariant every later in @orders[at..] { later.day >= since }
    invariant every day: Day { day < since or @destination_on(day) == latest.siding }

    // Only a day's last order matters.
    if order.day == since { continue }
    if order.siding != latest.siding { break }
    since = order.day
  }

  since
}

pub fn Stay.was_delivered_to(self, name: Str) -> Bool { @siding() == name }

// The siding that the car was ordered onto, as of the end of `day`.
pub spec fn Stay.destination_on(self, day: Int) -> Text? {
  @orders.last_where(order => order.day <= day)?.siding
}

// The same by a binary search, since a car can have many orders on each day that it waits.
pub fn Stay.bound_for(self, day: Int) -> Str? {
  claim result == @destination_on(day)

  (try @orders.get(@orders.partition_point(order => order.day <= day) - 1)).siding
}

pub fn Stay.order_count_on(self, day: Day) -> Int { @orders.count(order => order.day == day) }

// Orders the car onto a siding, or redirects it to another.
pub fn Stay.order(edit self, day: Day, siding: Str) {
  claim if succeeds { @destination_on(day) == siding }
  claim if succeeds { @orders == old @orders + [Order { day, siding }] }

  @check_waiting()
  check_in_order(@orders.last()?.day else @arrived, day)
  @orders.push(Order { day, siding })
}

// Puts the car on the siding that it was last ordered onto.
pub fn Stay.deliver(edit self, day: Day) {
  @check_waiting()
  order =
    @orders.last() else fail error.conflict("the car hasn't been ordered", code: "not_ordered")
  check_in_order(order.day, day)
  @delivered = day
}

pub fn Stay.release(edit self, day: Day) {
  delivered =
    @delivered else fail error.conflict("the car hasn't been delivered", code: "not_delivered")
  if @released is not none {
    fail error.conflict("the car has been released", code: "already_released")
  }

  check_in_order(delivered, day)
  @released = day
}

// The log has the car gone at the end of this day, and yet left behind on a later one. Earlier
// releases saved such stays, so the type has to allow them.
spec fn is_gap(logged: Stay?, day: Day) -> Bool {
  logged is some(stay)
    and stay.released is some(released)
    and released <= day < stay.last_day()
    and not stay.missed_pickups.has(day)
}

pub spec fn opens_no_gap(before: Stay?, after: Stay?) -> Bool {
  opaque

  every day: Day { is_gap(before, day) or not is_gap(after, day) }
}

// Whether no missed pickup is left out, or else they're `former`'s, less any that were taken back.
pub fn Stay.has_no_new_gap(self, former: Stay?) -> Bool {
  claim if result { opens_no_gap(former, self) }

  released = @released else return true
  @missed_pickups == days_from(released, @missed_pickups.last() else return true)
    or (former is some(it)
      and it.released == released
      and it.missed_pickups.first_items(@missed_pickups.size) == @missed_pickups)
}

fn days_from(first: Day, last: Day) -> List<Day> {
  require first <= last
  claim every day: Day { result.has(day) == (first <= day <= last) }

  List.filled_by(last + 1 - first, offset => Day(first + offset))
}

// Records that the railroad hadn't taken the car away by the end of `day`, and so hadn't on any
// day from its release through its latest missed pickup.
pub fn Stay.miss_pickup(edit self, day: Day) {
  claim if succeeds { @is_left_through(max(day, (old self).last_day())) }

  released = @checked_release()
  check_in_order(released, day)
  @missed_pickups = days_from(released, max(day, @last_day()))
}

spec fn Stay.is_left_through(self, last: Day) -> Bool {
  @released is some(released)
    and every day: Day { @missed_pickups.has(day) == (released <= day <= last) }
}

// Records a correction's missed pickups, which may be in any order, and fills in the days before
// them. If they and the release are as `former` had them, any gap that it had stays.
pub fn Stay.set_missed_pickups(edit self, days: [Day], former: Stay?) {
  claim if succeeds {
    if former is some(it)
        and it.released == @released
        and every day: Day { it.missed_pickups.has(day) == days.has(day) } {
      @missed_pickups == it.missed_pickups
    } else if days.max() is some(latest) {
      @is_left_through(latest)
    } else {
      @missed_pickups.is_empty()
    }
  }

  if former is some(it) and it.released == @released and Set.of(it.missed_pickups) == Set.of(days) {
    @missed_pickups = it.missed_pickups
    return
  }

  @missed_pickups = []
  if days.min() is some(earliest) { check_in_order(@checked_release(), earliest) }
  if days.max() is some(latest) { @miss_pickup(latest) }
}

fn Stay.checked_release(self) -> Day {
  @released else fail error.conflict("the car hasn't been released", code: "not_released")
}

// A mistake is taken back from the latest event to the earliest. Each of these fails with 404 if
// there's no such event.
pub fn Stay.undo_order(edit self, day: Day) {
  if not @orders.any(order => order.day == day) { fail error.not_found() }
  check_is_latest(@delivered is none and @orders.last()?.day == day)
  _ = @orders.pop()
}

// Logging an order and taking it back leaves the log as it was, and so the charges too. This is
// here for its claim, and nothing calls it.
pub fn order_can_be_taken_back(stay: Stay, day: Day, siding: Str) -> Bool {
  claim result

  var edited = copy stay
  edited.order(day, siding) catch _ { return edited == stay }
  edited.undo_order(day) catch _ { return false }
  edited == stay
}

pub fn Stay.undo_delivery(edit self) {
  if @delivered is none { fail error.not_found() }
  check_is_latest(@released is none)
  @delivered = none
}

pub fn Stay.undo_release(edit self) {
  if @released is none { fail error.not_found() }
  check_is_latest(@missed_pickups.is_empty())
  @released = none
}

// The car was gone by the end of `day` after all, and so on each later day too.
pub fn Stay.undo_missed_pickup(edit self, day: Day) {
  @missed_pickups.truncate(error.found(@missed_pickups.find(day)))
}

fn check_is_latest(is_latest: Bool) {
  if not is_latest {
    fail error.conflict("take back the later events first", code: "not_latest")
  }
}

fn Stay.check_waiting(self) {
  if @delivered is not none {
    fail error.conflict("the car has been delivered", code: "already_delivered")
  }
}

type Event =
  | arrived(car: Text, terms: Terms, shipped: Day)
  | ordered(at: Int, siding: Text)  // `at` is its place among the car's orders
  | delivered
  | released
  | left_behind

// Whether the log has this event on this day. A stay that's none wasn't logged, or no longer is.
spec fn has_event(logged: Stay?, day: Int, event: Event) -> Bool {
  stay = logged else return false
  match event {
    :arrived(car, terms, shipped) =>
      stay.arrived == day and stay.car == car and stay.terms == terms and stay.shipped == shipped
    :ordered(at, siding) =>
      stay.orders.get(at) is some(order) and order.day == day and order.siding == siding
    :delivered => stay.delivered is some(delivered) and delivered == day
    :released => stay.released is some(released) and released == day
    :left_behind => stay.missed_pickups.any(left => left == day)
  }
}

// Whether two versions of a stay say that the same things happened on a day.
pub spec fn agree_on(one: Stay?, other: Stay?, day: Day) -> Bool {
  every event: Event { has_event(one, day, event) == has_event(other, day, event) }
}

// Numbers the events of a stay in the order that they happen. One day's orders share a number.
spec fn position(entry: (Day, Event)) -> Int {
  5 * entry.0 + match entry.1 {
    :arrived(..) => 0
    :ordered(..) => 1
    :delivered => 2
    :released => 3
    :left_behind => 4
  }
}

spec fn comes_before(one: (Day, Event), other: (Day, Event)) -> Bool {
  if one.0 == other.0 and (one.1, other.1) is (:ordered(at, _), :ordered(other_at, _)) {
    return at < other_at
  }

  position(one) < position(other)
}

spec fn is_in_order(events: [(Day, Event)]) -> Bool {
  every i in 1..events.size { comes_before(events[i - 1], events[i]) }
}

fn Stay.history(self) -> List<(Day, Event)> {
  claim is_in_order(result)
  claim every day: Day {
    every event: Event { result.has((day, event)) == has_event(self, day, event) }
  }

  Stay {
    car,
    terms,
    shipped,
    arrived,
    orders,
    delivered,
    released,
    missed_pickups: missed_pickups,
  } = self

  var events: List<(Day, Event)> = [(arrived, :arrived(car, terms, shipped))]
  events.append(
    List.filled_by(orders.size, at => (orders[at].day, Event.ordered(at, orders[at].siding)))
  )
  if delivered is some(day) { events.push((day, :delivered)) }
  if released is some(day) { events.push((day, :released)) }
  events.append(missed_pickups.map(day => (day, Event.left_behind)))
  events
}

pub spec fn agree_but_for_new_orders(later: Stay?, earlier: Stay?, today: Day) -> Bool {
  every day: Day, event: Event {
    (day == today and event is :ordered(..) and has_event(later, day, event))
      or has_event(later, day, event) == has_event(earlier, day, event)
  }
}

// Whether this is `earlier` with nothing changed but that orders were added for `today`.
pub fn Stay.only_adds_orders(self, earlier: Stay, today: Day) -> Bool {
  claim if result { agree_but_for_new_orders(self, earlier, today) }

  @orders.first_items(earlier.orders.size) == earlier.orders
    and @history_without_orders_on(today) == earlier.history_without_orders_on(today)
}

fn Stay.history_without_orders_on(self, today: Day) -> List<(Day, Event)> {
  @history().filter(((day, event)) => day != today or event is not :ordered(..))
}

// The earliest day that an edit affects.
pub fn first_change(before: Stay?, after: Stay?) -> Day? {
  claim every day: Day {
    (result is some(first) and first <= day) or agree_on(before, after, day)
  }

  claim if result is some(first) { not agree_on(before, after, first) }

  one = before.map(stay => stay.history()) else []
  other = after.map(stay => stay.history()) else []
  first = try calendar.first_difference(one, other, ((day, _)) => day)
  prove not agree_on(before, after, first) by {
    prove every day: Day { day >= first or agree_on(before, after, day) }
    prove if agree_on(before, after, first) { false } by {
      prove every it in one { it.0 > first or other.has(it) } by {
        prove has_event(before, it.0, it.1)
      }

      prove every it in other { it.0 > first or one.has(it) } by {
        prove has_event(after, it.0, it.1)
      }

      same_events_same_history(one, other, first)
    }
  }

  first
}

proof fn same_events_same_history(one: [(Day, Event)], other: [(Day, Event)], last: Day) {
  require is_in_order(one), is_in_order(other)
  require every it in one { it.0 > last or other.has(it) }
  require every it in other { it.0 > last or one.has(it) }
  claim one.filter(it => it.0 <= last) == other.filter(it => it.0 <= last)

  same_members_sorted(
    one.filter(it => it.0 <= last),
    other.filter(it => it.0 <= last),
    comes_before,
  )
}

// If a car had been delivered by `day`, so it had in any version that agrees through that day.
pub proof fn placed_alike(stay: Stay, version: Stay?, day: Day) {
  require every earlier: Day { earlier > day or agree_on(stay, version, earlier) }
  require stay.delivered is some(delivered) and delivered <= day
  claim version is some(other)
    and other.delivered == stay.delivered
    and other.siding() == stay.siding()
    and (other.released is some(released) and released <= day)
      == (stay.released is some(released) and released <= day)
    and other.missed_pickups.has(day) == stay.missed_pickups.has(day)

  if stay.delivered is some(delivered) {
    prove agree_on(stay, version, delivered) and has_event(version, delivered, :delivered)
  }

  if version is some(other)
      and stay.orders.last() is some(one)
      and other.orders.last() is some(another) {
    prove agree_on(stay, version, one.day)
      and has_event(version, one.day, :ordered(stay.orders.size - 1, one.siding))
    prove agree_on(stay, version, another.day)
      and has_event(stay, another.day, :ordered(other.orders.size - 1, another.siding))
    if stay.released is some(released) and released <= day {
      prove agree_on(stay, version, released) and has_event(version, released, :released)
    }

    prove agree_on(stay, version, day)
      and has_event(stay, day, :left_behind) == has_event(version, day, :left_behind)
  }
}
