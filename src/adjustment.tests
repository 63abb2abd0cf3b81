import ./bunching { Credit }

// One car's part of a month: its days from the first, and the days of credit that it earned.
type Statuses = List<Status?> where it.size <= 4
type CreditDays = Int where 0 <= it <= 2
data Stay { statuses: Statuses, credit_days: CreditDays }

// Three stays, of which one costs nothing a day, and the credit that's brought forward.
data Month { stays: [Stay; 3], brought_forward: u8 }

fn statement_of(month: Month, last: Day = 30) -> Statement {
  var entries = List<Entry>()
  for at, stay in month.stays {
    var entry = Entry {
      id: "{at}",
      car: "UP {at}",
      daily_rate_cents: 50 * at,
      lines: [],
      credits: [],
    }

    for day, status in stay.statuses {
      if status is some(it) { entry.lines.push(Line { day, status: it, reason: :held }) }
    }

    if stay.credit_days > 0 {
      entry.credits.push(Credit { day: 0, cause: :bunched_arrival, days: stay.credit_days })
    }

    if not entry.lines.is_empty() { entries.push(entry) }
  }

  (charges, earned) = (entries.sum(it => it.charges_cents()), entries.sum(it => it.credit_cents()))
  Statement {
    first: 0,
    last,
    entries,
    balance: balance.settle(charges, month.brought_forward, earned),
  }
}

test "however often a month is corrected, each difference is adjusted once, and is explained" (
  first: Month,
  versions: List<Month>,
  other_month: [Month; 2],
) {
  issued = statement_of(first)
  var earlier = List<Adjustment>(), previous = copy issued, paid: Int = issued.balance.due_cents
  if between(statement_of(other_month[0], 58), [], statement_of(other_month[1], 58)) is some(it) {
    earlier.push(it)
  }

  for version in versions {
    now = statement_of(version)
    found = between(issued, earlier, now)
    expect found == between(previous, [], now)
    if found is some(it) {
      expect it.cars.sum(car => car.days.sum(day => day.cents)) == it.totals.charges_cents
      expect it.cars.sum(car => car.credit_cents) == it.totals.credit_earned_cents
      paid += it.cents()
      earlier.push(it)
    }

    expect paid == now.balance.due_cents and between(issued, earlier, now) is none
    previous = now
  }
}

fn only_car(take statuses: Statuses) -> Statement {
  absent = Stay { statuses: [], credit_days: 0 }
  statement_of(Month {
    stays: [absent, Stay { statuses, credit_days: 0 }, absent],
    brought_forward: 0,
  })
}

test "a day is listed if it's new, is gone or has another status" {
  issued = only_car([:charged, :free, :charged])
  found =
    between(issued, [], only_car([none, :charged, :charged, :excused])) else panic("it differs")
  expect found.cars.flat_map(car => car.days.map(it => (Int(it.day), it.line?.status, it.cents)))
    == [(0, none, -50), (1, :charged, 50), (3, :excused, 0)]
}

test "a day that keeps its status for another reason makes no adjustment" {
  issued = only_car([:charged])
  var now = copy issued
  now.entries[0].lines[0].reason = :not_ordered
  expect between(issued, [], now) is none
}
