// Credits for bunching, which is when the railroad brings several days' shipments at once. A car
// earns a day for each earlier day's shipments that came with it, since those are unloaded first.
part bunching_proofs

import ./calendar { Day }
import ./timesheet
import ./visit { Placement, Visit }
import ./yard { Log, Yard }

pub table Cause    | explanation: Str {
  bunched_arrival  | "The car arrived together with earlier days' shipments."
  bunched_delivery | "The car was delivered together with earlier days' shipments that the railroad had held up."
}

pub type CreditDays = Int where it > 0

pub data Credit { day: Day, cause: Cause, days: CreditDays }

pub type Bunches {
  first: Day,
  last: Day,
  // By day of arrival: the days on which those cars were shipped, sorted and without repeats.
  arrivals: Map<Day, List<Day>>,
  // By day of delivery, for the cars that the railroad had held up: each day on which some were
  // shipped, with the first day that one of those was ordered.
  late_deliveries: Map<Day, Map<Day, Day>>,
}

// How many days before `end` pass a test.
spec fn days_before(end: Day, passes: fn(Int) -> Bool) -> Int {
  range_list(calendar.first_day, end).count(passes)
}

spec fn arrived_from(visits: [Visit], arrived: Day, shipped: Int) -> Bool {
  any other in visits { other.arrived == arrived and other.shipped == shipped }
}

// A car that was shipped that day, and last ordered before `ordered`, was held up until
// `delivered`.
spec fn came_late(visits: [Visit], log: Log, delivered: Day, shipped: Int, ordered: Day) -> Bool {
  opaque

  any other in visits {
    other.shipped == shipped
      and other.placement() is some(its)
      and its.delivered == delivered
      and its.last_ordered < ordered
      and delivered > other.arrived
      and timesheet.logged_reason(other, log, delivered - 1) is :railroad_delay | :missed_pickup
  }
}

// The earlier days whose shipments arrived with this car.
pub spec fn earned_on_arrival(stay: Visit, visits: [Visit]) -> Int {
  opaque

  claim result >= 0

  days_before(stay.shipped, day => arrived_from(visits, stay.arrived, day))
}

// The earlier days whose shipments were held up and delivered with it, beyond what it had earned.
pub spec fn earned_on_delivery(stay: Visit, log: Log) -> Int {
  opaque

  claim result >= 0

  own = stay.placement() else return 0
  ahead = days_before(
    stay.shipped,
    day => came_late(log.visits, log, own.delivered, day, own.first_ordered),
  )
  max(0, ahead - earned_on_arrival(stay, log.visits))
}

// The days of credit that a car earned from `first` through `last`. Each is earned on one day.
pub spec fn days_earned(stay: Visit, log: Log, first: Int, last: Int) -> Int {
  is_delivered = stay.delivered is some(day) and first <= day <= last
  (if first <= stay.arrived <= last { earned_on_arrival(stay, log.visits) } else { 0 })
    + if is_delivered { earned_on_delivery(stay, log) } else { 0 }
}

// Finds the bunches from `first` through `last`. `visits` has to have the cars that were there on
// those days, and any that arrived with them.
pub fn Bunches.new(visits: [Visit], yard: Yard, first: Day, last: Day) -> Bunches {
  proved require identical(visits, yard.log.visits)
  claim result.are_of(yard.log, first, last)

  Bunches {
    first,
    last,
    arrivals: find_arrivals(visits),
    late_deliveries: find_late_deliveries(visits, yard, first, last),
  }
}

fn find_arrivals(visits: [Visit]) -> Map<Day, List<Day>> {
  claim lists_arrivals(result, visits)
  claim every _, days in result { is_rising(days) }

  var arrivals = Map<Day, List<Day>>()
  for stay in visits { arrivals.get_or_insert(stay.arrived, []).push(stay.shipped) }
  for _, edit shipping_days in arrivals { sort_without_repeats(edit shipping_days) }
  arrivals
}

fn sort_without_repeats(edit days: List<Day>) {
  claim is_rising(days)
  claim every day: Day { days.has(day) == (old days).has(day) }

  days.sort()
  days.dedup()
}

fn find_late_deliveries(
  visits: [Visit],
  yard: Yard,
  first: Day,
  last: Day,
) -> Map<Day, Map<Day, Day>> {
  claim lists_late_deliveries(result, visits, yard.log, first, last)

  var late = Map<Day, Map<Day, Day>>()
  for at, stay in visits {
    invariant lists_late_deliveries(late, visits[..at], yard.log, first, last)

    Placement { last_ordered: ordered, delivered, .. } = stay.placement() else continue
    if first <= delivered <= last and was_held_up(stay, yard, delivered) {
      edit earliest = late.get_or_insert(delivered, Map()).get_or_insert(stay.shipped, ordered)
      earliest = min(earliest, ordered)
    }
  }

  late
}

// Whether the car could have come the day before, but for the railroad.
fn was_held_up(stay: Visit, yard: Yard, delivered: Day) -> Bool {
  delivered > stay.arrived
    and timesheet.reason_on(stay, yard, delivered - 1) is :railroad_delay | :missed_pickup
}

// The credits that one of the cars earned on these days. One that was bunched both as it arrived
// and as it was delivered gets the larger credit in all, and not the sum.
pub fn Bunches.credits_for(self, stay: Visit) -> List<Credit> {
  var credits = List<Credit>()
  on_arrival = @ahead_on_arrival(stay)
  if @first <= stay.arrived <= @last and on_arrival > 0 {
    credits.push(Credit { day: stay.arrived, cause: :bunched_arrival, days: on_arrival })
  }

  if stay.placement() is some(Placement { first_ordered, delivered, .. }) {
    extra = @ahead_on_delivery(stay.shipped, first_ordered, delivered) - on_arrival
    if extra > 0 {
      credits.push(Credit { day: delivered, cause: :bunched_delivery, days: extra })
    }
  }

  credits
}

fn Bunches.ahead_on_arrival(self, stay: Visit) -> Int {
  shipping_days = @arrivals.get(stay.arrived) else panic("the car is one of those that were given")
  shipping_days.partition_point(shipped => shipped < stay.shipped)
}

// Cars that the customer ordered together were bunched by the customer, and redirecting one doesn't
// change that. So `ordered` is the day of the car's first order.
fn Bunches.ahead_on_delivery(self, shipped: Day, ordered: Day, delivered: Day) -> Int {
  late = @late_deliveries.get(delivered) else return 0
  late.count((day, earliest) => day < shipped and earliest < ordered)
}
