// Shows that a `Bunches` gives each car the credit that `days_earned` says.
part of bunching

spec fn lists_arrivals(arrivals: Map<Day, List<Day>>, visits: [Visit]) -> Bool {
  every arrived: Day {
    every shipped: Day {
      (arrivals.get(arrived) is some(days) and days.has(shipped))
        == arrived_from(visits, arrived, shipped)
    }
  }
}

spec fn is_rising(days: [Day]) -> Bool {
  every i in 1..days.size { days[i - 1] < days[i] }
}

spec fn lists_late_deliveries(
  late: Map<Day, Map<Day, Day>>,
  visits: [Visit],
  log: Log,
  first: Day,
  last: Day,
) -> Bool {
  every delivered: Day {
    every shipped: Day {
      every ordered: Day {
        (late.get(delivered) is some(days)
            and days.get(shipped) is some(earliest)
            and earliest < ordered)
          == (first <= delivered <= last and came_late(visits, log, delivered, shipped, ordered))
      }
    }
  }
}

pub spec fn Bunches.are_of(self, log: Log, first: Day, last: Day) -> Bool {
  opaque

  @first == first
    and @last == last
    and lists_arrivals(@arrivals, log.visits)
    and lists_late_deliveries(@late_deliveries, log.visits, log, first, last)
    and every _, days in @arrivals { is_rising(days) }
}

// A car's credits add up to what the log says that it earned.
pub proof fn credits_are_earned(bunches: Bunches, stay: Visit, log: Log, first: Day, last: Day) {
  require bunches.are_of(log, first, last), log.visits.has(stay)
  claim if bunches.credits_for(stay) returns credits {
    credits.sum(credit => credit.days) == days_earned(stay, log, first, last)
  }

  counts_arrivals(bunches, stay, log.visits)
  if stay.placement() is some(own) {
    counts_deliveries(bunches, stay.shipped, own.first_ordered, own.delivered, log)
  }
}

proof fn counts_arrivals(bunches: Bunches, stay: Visit, visits: [Visit]) {
  require lists_arrivals(bunches.arrivals, visits), visits.has(stay)
  require every _, days in bunches.arrivals { is_rising(days) }
  claim bunches.ahead_on_arrival(stay) == earned_on_arrival(stay, visits)

  prove arrived_from(visits, stay.arrived, stay.shipped)

  days = bunches.arrivals[stay.arrived]
  count_by_day(days, stay.shipped)
  prove days.count(day => day < stay.shipped) == earned_on_arrival(stay, visits)
  at = days.partition_point(day => day < stay.shipped)
  prove every day in days[..at] { day < stay.shipped }
  prove every day in days[at..] { day >= stay.shipped }
  prove at == days.count(day => day < stay.shipped)
}

proof fn counts_deliveries(bunches: Bunches, shipped: Day, ordered: Day, delivered: Day, log: Log) {
  require lists_late_deliveries(
    bunches.late_deliveries, log.visits, log, bunches.first, bunches.last,
  )
  claim bunches.ahead_on_delivery(shipped, ordered, delivered)
    == if bunches.first <= delivered <= bunches.last {
      days_before(shipped, day => came_late(log.visits, log, delivered, day, ordered))
    } else {
      0
    }

  is_in_span = bunches.first <= delivered <= bunches.last
  if bunches.late_deliveries.get(delivered) is some(late) {
    count_entries_by_day(late.entry_list(), shipped, ordered)

    prove every day: Day {
      late.entry_list().any(it => it.key == day and it.value < ordered)
        == (is_in_span and came_late(log.visits, log, delivered, day, ordered))
    }

    count_same(
      range_list(calendar.first_day, shipped),
      day => late.entry_list().any(it => it.key == day and it.value < ordered),
      day => is_in_span and came_late(log.visits, log, delivered, day, ordered),
    )
  }
}

proof fn count_by_day(days: [Day], end: Day) {
  require every i in 1..days.size { days[i - 1] < days[i] }
  claim days.count(day => day < end) == days_before(end, day => days.any(it => it == day))
  decreases end - calendar.first_day

  if end > calendar.first_day {
    count_by_day(days, end - 1)
    prove days.count(day => day < end) == days.count(day => day < end - 1) + Int(days.has(end - 1))
  }
}

proof fn count_entries_by_day(entries: [MapEntry<Day, Day>], end: Day, ordered: Day) {
  require every i, one in entries {
    every j, other in entries { i == j or one.key != other.key }
  }

  claim entries.count(it => it.key < end and it.value < ordered)
    == days_before(end, day => entries.any(it => it.key == day and it.value < ordered))
  decreases end - calendar.first_day

  if end > calendar.first_day { count_entries_by_day(entries, end - 1, ordered) }
}
