// Shows that a `Bunches` gives each car the credit that `days_earned` says.
part of bunching

spec fn lists_arrivals(arrivals: Map<Day, List<Day>>, stays: [Stay]) -> Bool {
  every arrived: Day {
    every shipped: Day {
      (arrivals.get(arrived) is some(days) and days.has(shipped))
        == arrived_from(stays, arrived, shipped)
    }
  }
}

spec fn is_rising(days: [Day]) -> Bool {
  every i in 1..days.size { days[i - 1] < days[i] }
}

spec fn lists_deliveries(
  deliveries: Map<Day, Map<Day, Orders>>,
  stays: [Stay],
  log: Log,
  first: Day,
  last: Day,
) -> Bool {
  every delivered: Day {
    every shipped: Day {
      every ordered: Day {
        (deliveries.get(delivered) is some(days)
              and days.get(shipped) is some(orders)
              and orders.earliest_held_up < ordered)
            == (first <= delivered <= last and came_late(stays, log, delivered, shipped, ordered))
          and (deliveries.get(delivered) is some(days)
              and days.get(shipped) is some(orders)
              and orders.latest > ordered)
            == (first <= delivered <= last and caught_up(stays, delivered, shipped, ordered))
      }
    }
  }
}

pub spec fn Bunches.are_of(self, log: Log, first: Day, last: Day) -> Bool {
  opaque

  @first == first
    and @last == last
    and lists_arrivals(@arrivals, log.stays)
    and lists_deliveries(@deliveries, log.stays, log, first, last)
    and every _, days in @arrivals { is_rising(days) }
}

// A car's credits add up to what the log says that it earned.
pub proof fn credits_are_earned(bunches: Bunches, stay: Stay, yard: Yard, first: Day, last: Day) {
  require bunches.are_of(yard.log, first, last), yard.log.stays.has(stay)
  claim if bunches.credits_for(stay, yard) returns credits {
    credits.sum(credit => credit.days) == days_earned(stay, yard.log, first, last)
  }

  counts_arrivals(bunches, stay, yard.log.stays)
  if stay.placement() is some(own) { counts_deliveries(bunches, stay, own, yard) }
}

proof fn counts_arrivals(bunches: Bunches, stay: Stay, stays: [Stay]) {
  require lists_arrivals(bunches.arrivals, stays), stays.has(stay)
  require every _, days in bunches.arrivals { is_rising(days) }
  claim bunches.ahead_on_arrival(stay) == earned_on_arrival(stay, stays)

  prove arrived_from(stays, stay.arrived, stay.shipped)

  days = bunches.arrivals[stay.arrived]
  count_by_day(days, stay.shipped)
  prove days.count(day => day < stay.shipped) == earned_on_arrival(stay, stays)
  at = days.partition_point(day => day < stay.shipped)
  prove every day in days[..at] { day < stay.shipped }
  prove every day in days[at..] { day >= stay.shipped }
  prove at == days.count(day => day < stay.shipped)
}

proof fn counts_deliveries(bunches: Bunches, stay: Stay, own: Placement, yard: Yard) {
  require lists_deliveries(
    bunches.deliveries, yard.log.stays, yard.log, bunches.first, bunches.last,
  )
  require stay.placement() == own
  claim if bunches.ahead_on_delivery(stay, own, yard) returns ahead {
    ahead
      == if bunches.first <= own.delivered <= bunches.last {
        days_before(stay.shipped, day => delivered_from(yard.log, stay, own, day))
      } else {
        0
      }
  }

  is_in_span = bunches.first <= own.delivered <= bunches.last
  if bunches.deliveries.get(own.delivered) is some(days)
      and orders_of(stay, own, yard) returns orders {
    count_entries_by_day(days.entry_list(), stay.shipped, orders)

    prove every day: Day {
      days.entry_list().any(it => it.key == day and it.value.are_bunched_with(orders))
        == (is_in_span and delivered_from(yard.log, stay, own, day))
    }

    count_same(
      range_list(calendar.first_day, stay.shipped),
      day => days.entry_list().any(it => it.key == day and it.value.are_bunched_with(orders)),
      day => is_in_span and delivered_from(yard.log, stay, own, day),
    )
  }
}

proof fn count_by_day(days: [Day], end: Day) {
  require every i in 1..days.size { days[i - 1] < days[i] }
  claim days.count(day => day < end) == days_before(end, day => days.any(it => it == day))
  decreases end - calendar.first_day

  if end > calendar.first_day {
    count_by_day(days, end - 1)
    prove days.count(day => day < end) == days.count(day => day < end - 1) + Int(days.has(end - 1))
  }
}

proof fn count_entries_by_day(entries: [MapEntry<Day, Orders>], end: Day, own: Orders) {
  require every i, one in entries {
    every j, other in entries { i == j or one.key != other.key }
  }

  claim entries.count(it => it.key < end and it.value.are_bunched_with(own))
    == days_before(end, day => entries.any(it => it.key == day and it.value.are_bunched_with(own)))
  decreases end - calendar.first_day

  if end > calendar.first_day { count_entries_by_day(entries, end - 1, own) }
}
