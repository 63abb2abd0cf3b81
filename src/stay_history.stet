// A stay as a history of dated events, which says what an edit changed, and from which day.
part of stay

type Event =
  | arrived(car: Text, terms: Terms, shipped: Day)
  | ordered(at: Int, siding: Text)  // `at` is its place among the car's orders
  | delivered
  | released
  | left_behind

// Whether the log has this event on this day. A stay that's none wasn't logged, or no longer is.
spec fn has_event(logged: Stay?, day: Int, event: Event) -> Bool {
  stay = logged else return false
  match event {
    :arrived(car, terms, shipped) =>
      stay.arrived == day and stay.car == car and stay.terms == terms and stay.shipped == shipped
    :ordered(at, siding) =>
      stay.orders.get(at) is some(order) and order.day == day and order.siding == siding
    :delivered => stay.delivered is some(delivered) and delivered == day
    :released => stay.released is some(released) and released == day
    :left_behind => stay.missed_pickups.any(left => left == day)
  }
}

// Whether two versions of a stay say that the same things happened on a day.
pub spec fn agree_on(one: Stay?, other: Stay?, day: Day) -> Bool {
  every event: Event { has_event(one, day, event) == has_event(other, day, event) }
}

// Numbers the events of a stay in the order that they happen. One day's orders share a number.
spec fn position(entry: (Day, Event)) -> Int {
  5 * entry.0 + match entry.1 {
    :arrived(..) => 0
    :ordered(..) => 1
    :delivered => 2
    :released => 3
    :left_behind => 4
  }
}

spec fn comes_before(one: (Day, Event), other: (Day, Event)) -> Bool {
  if one.0 == other.0 and (one.1, other.1) is (:ordered(at, _), :ordered(other_at, _)) {
    return at < other_at
  }

  position(one) < position(other)
}

spec fn is_in_order(events: [(Day, Event)]) -> Bool {
  every i in 1..events.size { comes_before(events[i - 1], events[i]) }
}

fn Stay.history(self) -> List<(Day, Event)> {
  claim is_in_order(result)
  claim every day: Day {
    every event: Event { result.has((day, event)) == has_event(self, day, event) }
  }

  Stay {
    car,
    terms,
    shipped,
    arrived,
    orders,
    delivered,
    released,
    missed_pickups: missed_pickups,
  } = self

  var events: List<(Day, Event)> = [(arrived, :arrived(car, terms, shipped))]
  events.append(
    List.filled_by(orders.size, at => (orders[at].day, Event.ordered(at, orders[at].siding)))
  )
  if delivered is some(day) { events.push((day, :delivered)) }
  if released is some(day) { events.push((day, :released)) }
  events.append(missed_pickups.map(day => (day, Event.left_behind)))
  events
}

pub spec fn agree_but_for_new_orders(later: Stay?, earlier: Stay?, today: Day) -> Bool {
  every day: Day, event: Event {
    (day == today and event is :ordered(..) and has_event(later, day, event))
      or has_event(later, day, event) == has_event(earlier, day, event)
  }
}

// Whether this is `earlier` with nothing changed but that orders were added for `today`.
pub fn Stay.only_adds_orders(self, earlier: Stay, today: Day) -> Bool {
  claim if result { agree_but_for_new_orders(self, earlier, today) }

  @orders.first_items(earlier.orders.size) == earlier.orders
    and @history_without_orders_on(today) == earlier.history_without_orders_on(today)
}

fn Stay.history_without_orders_on(self, today: Day) -> List<(Day, Event)> {
  @history().filter(((day, event)) => day != today or event is not :ordered(..))
}

// The earliest day that an edit affects.
pub fn first_change(before: Stay?, after: Stay?) -> Day? {
  claim every day: Day {
    (result is some(first) and first <= day) or agree_on(before, after, day)
  }

  claim if result is some(first) { not agree_on(before, after, first) }

  one = before.map(stay => stay.history()) else []
  other = after.map(stay => stay.history()) else []
  first = try calendar.first_difference(one, other, ((day, _)) => day)
  prove not agree_on(before, after, first) by {
    prove every day: Day { day >= first or agree_on(before, after, day) }
    prove if agree_on(before, after, first) { false } by {
      prove every it in one { it.0 > first or other.has(it) } by {
        prove has_event(before, it.0, it.1)
      }

      prove every it in other { it.0 > first or one.has(it) } by {
        prove has_event(after, it.0, it.1)
      }

      same_events_same_history(one, other, first)
    }
  }

  first
}

proof fn same_events_same_history(one: [(Day, Event)], other: [(Day, Event)], last: Day) {
  require is_in_order(one), is_in_order(other)
  require every it in one { it.0 > last or other.has(it) }
  require every it in other { it.0 > last or one.has(it) }
  claim one.filter(it => it.0 <= last) == other.filter(it => it.0 <= last)

  same_members_sorted(
    one.filter(it => it.0 <= last),
    other.filter(it => it.0 <= last),
    comes_before,
  )
}

// If a car had been delivered by `day`, so it had in any version that agrees through that day.
pub proof fn placed_alike(stay: Stay, version: Stay?, day: Day) {
  require every earlier: Day { earlier > day or agree_on(stay, version, earlier) }
  require stay.delivered is some(delivered) and delivered <= day
  claim version is some(other)
    and other.delivered == stay.delivered
    and other.siding() == stay.siding()
    and (other.released is some(released) and released <= day)
      == (stay.released is some(released) and released <= day)
    and other.missed_pickups.has(day) == stay.missed_pickups.has(day)

  if stay.delivered is some(delivered) {
    prove agree_on(stay, version, delivered) and has_event(version, delivered, :delivered)
  }

  if version is some(other)
      and stay.orders.last() is some(one)
      and other.orders.last() is some(another) {
    prove agree_on(stay, version, one.day)
      and has_event(version, one.day, :ordered(stay.orders.size - 1, one.siding))
    prove agree_on(stay, version, another.day)
      and has_event(stay, another.day, :ordered(other.orders.size - 1, another.siding))
    if stay.released is some(released) and released <= day {
      prove agree_on(stay, version, released) and has_event(version, released, :released)
    }

    prove agree_on(stay, version, day)
      and has_event(stay, day, :left_behind) == has_event(version, day, :left_behind)
  }
}
