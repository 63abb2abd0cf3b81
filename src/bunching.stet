// Credits for bunching, which is when the railroad brings several days' shipments at once. A car
// earns a day for each earlier day's shipments that came with it, since those are unloaded first.
part bunching_proofs

import ./calendar { Day }
import ./stay { Placement, Stay }
import ./timesheet
import ./yard { Log, Yard }

pub table Cause    | explanation: Str {
  bunched_arrival  | "The car arrived together with earlier days' shipments."
  bunched_delivery | "The car was delivered together with earlier days' shipments that the railroad had held up."
}

pub type CreditDays = Int where it > 0

pub data Credit { day: Day, cause: Cause, days: CreditDays }

// The orders of the cars that were shipped on one day and delivered on one day.
data Orders {
  // The earliest that the railroad sat on, or the end of the calendar if it sat on none.
  earliest_held_up: Day,
  // The latest day on which one of the cars was first ordered.
  latest: Day,
}

pub type Bunches {
  first: Day,
  last: Day,
  // By day of arrival: the days on which those cars were shipped, sorted and without repeats.
  arrivals: Map<Day, List<Day>>,
  // By day of delivery, and then by day of shipping.
  deliveries: Map<Day, Map<Day, Orders>>,
}

// How many days before `end` pass a test.
spec fn days_before(end: Day, passes: fn(Int) -> Bool) -> Int {
  range_list(calendar.first_day, end).count(passes)
}

spec fn arrived_from(stays: [Stay], arrived: Day, shipped: Int) -> Bool {
  any other in stays { other.arrived == arrived and other.shipped == shipped }
}

// The day before its delivery, the car was waiting for the railroad.
spec fn is_held_up(stay: Stay, log: Log) -> Bool {
  stay.delivered is some(delivered)
    and delivered > stay.arrived
    and timesheet.logged_reason(stay, log, delivered - 1) is :railroad_delay | :missed_pickup
}

// A car that was shipped that day, and last ordered before `ordered`, was held up until
// `delivered`.
spec fn came_late(stays: [Stay], log: Log, delivered: Day, shipped: Int, ordered: Day) -> Bool {
  opaque

  any other in stays {
    other.shipped == shipped
      and other.placement() is some(its)
      and its.delivered == delivered
      and its.last_ordered < ordered
      and is_held_up(other, log)
  }
}

// A car that was shipped that day, and first ordered after `ordered`, came on `delivered`.
spec fn caught_up(stays: [Stay], delivered: Day, shipped: Int, ordered: Day) -> Bool {
  opaque

  any other in stays {
    other.shipped == shipped
      and other.placement() is some(its)
      and its.delivered == delivered
      and its.first_ordered > ordered
  }
}

// A car that was shipped that day was delivered with this one, because the railroad sat on
// whichever of the two was ordered first.
spec fn delivered_from(log: Log, stay: Stay, own: Placement, shipped: Int) -> Bool {
  came_late(log.stays, log, own.delivered, shipped, own.first_ordered)
    or (is_held_up(stay, log) and caught_up(log.stays, own.delivered, shipped, own.last_ordered))
}

// The earlier days whose shipments arrived with this car.
pub spec fn earned_on_arrival(stay: Stay, stays: [Stay]) -> Int {
  opaque

  claim result >= 0

  days_before(stay.shipped, day => arrived_from(stays, stay.arrived, day))
}

// The earlier days whose shipments were bunched with it on delivery, beyond what it had earned.
pub spec fn earned_on_delivery(stay: Stay, log: Log) -> Int {
  opaque

  claim result >= 0

  own = stay.placement() else return 0
  ahead = days_before(stay.shipped, day => delivered_from(log, stay, own, day))
  max(0, ahead - earned_on_arrival(stay, log.stays))
}

// The days of credit that a car earned from `first` through `last`. Each is earned on one day.
pub spec fn days_earned(stay: Stay, log: Log, first: Int, last: Int) -> Int {
  is_delivered = stay.delivered is some(day) and first <= day <= last
  (if first <= stay.arrived <= last { earned_on_arrival(stay, log.stays) } else { 0 })
    + if is_delivered { earned_on_delivery(stay, log) } else { 0 }
}

// Finds the bunches from `first` through `last`. `stays` has to have the cars that were there on
// those days, and any that arrived with them.
pub fn Bunches.new(stays: [Stay], yard: Yard, first: Day, last: Day) -> Bunches {
  proved require identical(stays, yard.log.stays)
  claim result.are_of(yard.log, first, last)

  Bunches {
    first,
    last,
    arrivals: find_arrivals(stays),
    deliveries: find_deliveries(stays, yard, first, last),
  }
}

fn find_arrivals(stays: [Stay]) -> Map<Day, List<Day>> {
  claim lists_arrivals(result, stays)
  claim every _, days in result { is_rising(days) }

  var arrivals = Map<Day, List<Day>>()
  for stay in stays { arrivals.get_or_insert(stay.arrived, []).push(stay.shipped) }
  for _, edit shipping_days in arrivals { sort_without_repeats(edit shipping_days) }
  arrivals
}

fn sort_without_repeats(edit days: List<Day>) {
  claim is_rising(days)
  claim every day: Day { days.has(day) == (old days).has(day) }

  days.sort()
  days.dedup()
}

fn find_deliveries(stays: [Stay], yard: Yard, first: Day, last: Day) -> Map<Day, Map<Day, Orders>> {
  claim lists_deliveries(result, stays, yard.log, first, last)

  var deliveries = Map<Day, Map<Day, Orders>>()
  for at, stay in stays {
    invariant lists_deliveries(deliveries, stays[..at], yard.log, first, last)

    placement = stay.placement() else continue
    if not first <= placement.delivered <= last { continue }
    own = orders_of(stay, placement, yard)
    edit all = deliveries.get_or_insert(placement.delivered, Map()).get_or_insert(stay.shipped, own)
    all.earliest_held_up = min(all.earliest_held_up, own.earliest_held_up)
    all.latest = max(all.latest, own.latest)
  }

  deliveries
}

// The railroad can only have sat on a car's last order. But it's the first that says when the
// customer asked for the car, so that redirecting it earns nothing.
fn orders_of(stay: Stay, placement: Placement, yard: Yard) -> Orders {
  is_late = was_held_up(stay, yard, placement.delivered)
  Orders {
    earliest_held_up: if is_late { placement.last_ordered } else { calendar.last_day },
    latest: placement.first_ordered,
  }
}

// Cars that were ordered on the same day were bunched by the customer, and not by the railroad.
fn Orders.are_bunched_with(self, other: Orders) -> Bool {
  @earliest_held_up < other.latest or other.earliest_held_up < @latest
}

// Whether the car could have come the day before, but for the railroad.
fn was_held_up(stay: Stay, yard: Yard, delivered: Day) -> Bool {
  delivered > stay.arrived
    and timesheet.reason_on(stay, yard, delivered - 1) is :railroad_delay | :missed_pickup
}

// The credits that one of the cars earned on these days. One that was bunched both as it arrived
// and as it was delivered gets the larger credit in all, and not the sum.
pub fn Bunches.credits_for(self, stay: Stay, yard: Yard) -> List<Credit> {
  var credits = List<Credit>()
  on_arrival = @ahead_on_arrival(stay)
  if @first <= stay.arrived <= @last and on_arrival > 0 {
    credits.push(Credit { day: stay.arrived, cause: :bunched_arrival, days: on_arrival })
  }

  if stay.placement() is some(placement) {
    extra = @ahead_on_delivery(stay, placement, yard) - on_arrival
    if extra > 0 {
      credits.push(Credit { day: placement.delivered, cause: :bunched_delivery, days: extra })
    }
  }

  credits
}

fn Bunches.ahead_on_arrival(self, stay: Stay) -> Int {
  shipping_days = @arrivals.get(stay.arrived) else panic("the car is one of those that were given")
  shipping_days.partition_point(shipped => shipped < stay.shipped)
}

fn Bunches.ahead_on_delivery(self, stay: Stay, placement: Placement, yard: Yard) -> Int {
  by_shipping_day = @deliveries.get(placement.delivered) else return 0
  own = orders_of(stay, placement, yard)
  by_shipping_day.count((day, orders) => day < stay.shipped and orders.are_bunched_with(own))
}
