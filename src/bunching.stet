// Credits for bunching, which is when the railroad brings several days' shipments at once. A car
// earns a day for each earlier day's shipments that came with it, since those are unloaded first.
import ./calendar { Day }
import ./timesheet
import ./visit { Visit }
import ./yard { Log, Yard }

pub table Cause    | explanation: Str {
  bunched_arrival  | "The car arrived together with earlier days' shipments."
  bunched_delivery | "The car was delivered together with earlier days' shipments that the railroad had held up."
}

pub type CreditDays = Int where it > 0

pub data Credit { day: Day, cause: Cause, days: CreditDays }

pub type Bunches {
  first: Day,
  last: Day,
  // By day of arrival: the days on which those cars were shipped, sorted and without repeats.
  arrivals: Map<Day, List<Day>>,
  // By day of delivery, for the cars that the railroad had held up: each day on which some were
  // shipped, with the first day that one of those was ordered.
  late_deliveries: Map<Day, Map<Day, Day>>,
}

// How many days before `end` pass a test.
spec fn days_before(end: Day, passes: fn(Int) -> Bool) -> Int {
  range_list(calendar.first_day, end).count(passes)
}

spec fn arrived_from(visits: [Visit], arrived: Day, shipped: Int) -> Bool {
  any other in visits { other.arrived == arrived and other.shipped == shipped }
}

// A car that was shipped that day, and ordered before `ordered`, was held up until `delivered`.
spec fn came_late(visits: [Visit], log: Log, delivered: Day, shipped: Int, ordered: Day) -> Bool {
  opaque

  any other in visits {
    other.shipped == shipped
      and other.order_and_delivery() is some((its_order, its_delivery))
      and its_delivery == delivered
      and its_order < ordered
      and delivered > other.arrived
      and timesheet.logged_reason(other, log, delivered - 1) is :railroad_delay | :missed_pickup
  }
}

// The earlier days whose shipments arrived with this car.
pub spec fn earned_on_arrival(stay: Visit, visits: [Visit]) -> Int {
  opaque

  claim result >= 0

  days_before(stay.shipped, day => arrived_from(visits, stay.arrived, day))
}

// The earlier days whose shipments were held up and delivered with it, beyond what it had earned.
pub spec fn earned_on_delivery(stay: Visit, log: Log) -> Int {
  opaque

  claim result >= 0

  (ordered, delivered) = stay.order_and_delivery() else return 0
  ahead = days_before(stay.shipped, day => came_late(log.visits, log, delivered, day, ordered))
  max(0, ahead - earned_on_arrival(stay, log.visits))
}

// The days of credit that a car earned from `first` through `last`. Each is earned on one day.
pub spec fn days_earned(stay: Visit, log: Log, first: Int, last: Int) -> Int {
  is_delivered = stay.delivered is some(day) and first <= day <= last
  (if first <= stay.arrived <= last { earned_on_arrival(stay, log.visits) } else { 0 })
    + if is_delivered { earned_on_delivery(stay, log) } else { 0 }
}

spec fn lists_arrivals(arrivals: Map<Day, List<Day>>, visits: [Visit]) -> Bool {
  every arrived: Day {
    every shipped: Day {
      (arrivals.get(arrived) is some(days) and days.has(shipped))
        == arrived_from(visits, arrived, shipped)
    }
  }
}

spec fn is_rising(days: [Day]) -> Bool {
  every i in 1..days.size { days[i - 1] < days[i] }
}

spec fn lists_late_deliveries(
  late: Map<Day, Map<Day, Day>>,
  visits: [Visit],
  log: Log,
  first: Day,
  last: Day,
) -> Bool {
  every delivered: Day {
    every shipped: Day {
      every ordered: Day {
        (late.get(delivered) is some(days)
            and days.get(shipped) is some(earliest)
            and earliest < ordered)
          == (first <= delivered <= last and came_late(visits, log, delivered, shipped, ordered))
      }
    }
  }
}

pub spec fn Bunches.are_of(self, log: Log, first: Day, last: Day) -> Bool {
  opaque

  @first == first
    and @last == last
    and lists_arrivals(@arrivals, log.visits)
    and lists_late_deliveries(@late_deliveries, log.visits, log, first, last)
    and every _, days in @arrivals { is_rising(days) }
}

// Finds the bunches from `first` through `last`. `visits` has to have the cars that were there on
// those days, and any that arrived with them.
pub fn Bunches.new(visits: [Visit], yard: Yard, first: Day, last: Day) -> Bunches {
  proved require identical(visits, yard.log.visits)
  claim result.are_of(yard.log, first, last)

  Bunches {
    first,
    last,
    arrivals: find_arrivals(visits),
    late_deliveries: find_late_deliveries(visits, yard, first, last),
  }
}

fn find_arrivals(visits: [Visit]) -> Map<Day, List<Day>> {
  claim lists_arrivals(result, visits)
  claim every _, days in result { is_rising(days) }

  var arrivals = Map<Day, List<Day>>()
  for at, stay in visits {
    invariant lists_arrivals(arrivals, visits[..at])

    arrivals.get_or_insert(stay.arrived, []).push(stay.shipped)
  }

  for _, edit shipping_days in arrivals { sort_without_repeats(edit shipping_days) }
  arrivals
}

fn sort_without_repeats(edit days: List<Day>) {
  claim is_rising(days)
  claim every day: Day { days.has(day) == (old days).has(day) }

  days.sort()
  days.dedup()
}

fn find_late_deliveries(
  visits: [Visit],
  yard: Yard,
  first: Day,
  last: Day,
) -> Map<Day, Map<Day, Day>> {
  claim lists_late_deliveries(result, visits, yard.log, first, last)

  var late = Map<Day, Map<Day, Day>>()
  for at, stay in visits {
    invariant lists_late_deliveries(late, visits[..at], yard.log, first, last)

    (ordered, delivered) = stay.order_and_delivery() else continue
    if first <= delivered <= last and was_held_up(stay, yard, delivered) {
      edit earliest = late.get_or_insert(delivered, Map()).get_or_insert(stay.shipped, ordered)
      earliest = min(earliest, ordered)
    }
  }

  late
}

// Whether the car could have come the day before, but for the railroad.
fn was_held_up(stay: Visit, yard: Yard, delivered: Day) -> Bool {
  delivered > stay.arrived
    and timesheet.reason_on(stay, yard, delivered - 1) is :railroad_delay | :missed_pickup
}

// The credits that one of the cars earned on these days. One that was bunched both as it arrived
// and as it was delivered gets the larger credit in all, and not the sum.
pub fn Bunches.credits_for(self, stay: Visit) -> List<Credit> {
  var credits = List<Credit>()
  on_arrival = @ahead_on_arrival(stay)
  if @first <= stay.arrived <= @last and on_arrival > 0 {
    credits.push(Credit { day: stay.arrived, cause: :bunched_arrival, days: on_arrival })
  }

  if stay.order_and_delivery() is some((ordered, delivered)) {
    extra = @ahead_on_delivery(stay.shipped, ordered, delivered) - on_arrival
    if extra > 0 {
      credits.push(Credit { day: delivered, cause: :bunched_delivery, days: extra })
    }
  }

  credits
}

fn Bunches.ahead_on_arrival(self, stay: Visit) -> Int {
  shipping_days = @arrivals.get(stay.arrived) else panic("the car is one of those that were given")
  shipping_days.partition_point(shipped => shipped < stay.shipped)
}

// Cars that the customer ordered together were bunched by the customer.
fn Bunches.ahead_on_delivery(self, shipped: Day, ordered: Day, delivered: Day) -> Int {
  late = @late_deliveries.get(delivered) else return 0
  late.count((day, earliest) => day < shipped and earliest < ordered)
}

// A car's credits add up to what the log says that it earned.
pub proof fn credits_are_earned(bunches: Bunches, stay: Visit, log: Log, first: Day, last: Day) {
  require bunches.are_of(log, first, last), log.visits.has(stay)
  claim if bunches.credits_for(stay) returns credits {
    credits.sum(credit => credit.days) == days_earned(stay, log, first, last)
  }

  counts_arrivals(bunches, stay, log.visits)
  if stay.order_and_delivery() is some((ordered, delivered)) {
    counts_deliveries(bunches, stay.shipped, ordered, delivered, log)
  }
}

proof fn counts_arrivals(bunches: Bunches, stay: Visit, visits: [Visit]) {
  require lists_arrivals(bunches.arrivals, visits), visits.has(stay)
  require every _, days in bunches.arrivals { is_rising(days) }
  claim bunches.ahead_on_arrival(stay) == earned_on_arrival(stay, visits)

  prove arrived_from(visits, stay.arrived, stay.shipped)

  days = bunches.arrivals[stay.arrived]
  count_by_day(days, stay.shipped)
  prove days.count(day => day < stay.shipped) == earned_on_arrival(stay, visits)
  at = days.partition_point(day => day < stay.shipped)
  prove every day in days[..at] { day < stay.shipped }
  prove every day in days[at..] { day >= stay.shipped }
  prove at == days.count(day => day < stay.shipped)
}

proof fn counts_deliveries(bunches: Bunches, shipped: Day, ordered: Day, delivered: Day, log: Log) {
  require lists_late_deliveries(
    bunches.late_deliveries, log.visits, log, bunches.first, bunches.last,
  )
  claim bunches.ahead_on_delivery(shipped, ordered, delivered)
    == if bunches.first <= delivered <= bunches.last {
      days_before(shipped, day => came_late(log.visits, log, delivered, day, ordered))
    } else {
      0
    }

  is_in_span = bunches.first <= delivered <= bunches.last
  if bunches.late_deliveries.get(delivered) is some(late) {
    count_entries_by_day(late.entry_list(), shipped, ordered)
    prove every day: Day {
      late.entry_list().any(it => it.key == day and it.value < ordered)
        == (late.get(day) is some(earliest) and earliest < ordered)
    }

    prove every day: Day {
      late.entry_list().any(it => it.key == day and it.value < ordered)
        == (is_in_span and came_late(log.visits, log, delivered, day, ordered))
    }

    count_same(
      range_list(calendar.first_day, shipped),
      day => late.entry_list().any(it => it.key == day and it.value < ordered),
      day => is_in_span and came_late(log.visits, log, delivered, day, ordered),
    )
  } else {
    prove every day: Day {
      not (is_in_span and came_late(log.visits, log, delivered, day, ordered))
    }
  }
}

proof fn count_by_day(days: [Day], end: Day) {
  require every i in 1..days.size { days[i - 1] < days[i] }
  claim days.count(day => day < end) == days_before(end, day => days.any(it => it == day))
  decreases end - calendar.first_day

  if end > calendar.first_day {
    count_by_day(days, end - 1)
    prove days.count(day => day < end) == days.count(day => day < end - 1) + Int(days.has(end - 1))
  }
}

proof fn count_entries_by_day(entries: [MapEntry<Day, Day>], end: Day, ordered: Day) {
  require every i, one in entries {
    every j, other in entries { i == j or one.key != other.key }
  }

  claim entries.count(it => it.key < end and it.value < ordered)
    == days_before(end, day => entries.any(it => it.key == day and it.value < ordered))
  decreases end - calendar.first_day

  if end > calendar.first_day {
    count_entries_by_day(entries, end - 1, ordered)
    prove entries.count(it => it.key < end and it.value < ordered)
      == entries.count(it => it.key < end - 1 and it.value < ordered)
        + Int(entries.any(it => it.key == end - 1 and it.value < ordered))
  }
}
