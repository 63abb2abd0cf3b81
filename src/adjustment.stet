// How a month that has been billed differs from what its corrected log would have cost. An issued
// statement never changes, so the difference goes on a later one.
import ./balance { Balance }
import ./calendar { Day }
import ./statement { Entry, Statement }
import ./timesheet { Line, Status }

// A month's charges and credit, or the changes in them.
pub data Totals {
  charges_cents: Int,
  credit_brought_forward_cents: Int,
  credit_earned_cents: Int,
  credit_used_cents: Int,
  credit_expired_cents: Int,
  credit_carried_forward_cents: Int,
}

// A day that's no longer in the stay has no line. `cents` is the change in its charge.
pub data DayChange { day: Day, line: Line?, cents: Int }

pub data CarChange { id: Text, car: Text, credit_cents: Int, days: List<DayChange> }

// `last` is the last day of the month that it's for.
pub data Adjustment { last: Day, totals: Totals, cars: List<CarChange> }

pub spec fn Adjustment.net(self) -> Int { @totals.charges_cents - @totals.credit_used_cents }

pub fn Adjustment.cents(self) -> Int {
  claim result == @net()

  @totals.charges_cents - @totals.credit_used_cents
}

// What the customer has been billed for a month, on its own statement and by adjustments.
pub spec fn billed_cents(issued: Statement, earlier: [Adjustment]) -> Int {
  issued.balance.charges_cents
    - issued.balance.credit_used_cents
    + earlier.sum(it => if it.last == issued.last { it.net() } else { 0 })
}

// The same for the credit that it brought forward.
pub spec fn billed_credit(issued: Statement, earlier: [Adjustment]) -> Int {
  issued.balance.credit_brought_forward_cents + earlier.sum(it => if it.last == issued.last {
    it.totals.credit_brought_forward_cents
  } else {
    0
  })
}

// Compares a month as it has now been worked out with what has been billed for it, which is its
// statement and those of the `earlier` adjustments that were for it. Returns none if they agree.
pub fn between(issued: Statement, earlier: [Adjustment], now: Statement) -> Adjustment? {
  claim if result is some(it) { it.last == issued.last }
  claim billed_cents(issued, earlier) + (if result is some(it) { it.net() } else { 0 })
    == now.balance.charges_cents - now.balance.credit_used_cents

  (was, is_now) = (billed_totals(issued, earlier), totals_of(now.balance))
  cars = changed_cars(billed_cars(issued, earlier), now.entries)
  if was == is_now and cars.is_empty() { return none }
  Adjustment { last: issued.last, totals: is_now.minus(was), cars }
}

fn totals_of(bottom_line: Balance) -> Totals {
  Totals {
    charges_cents: bottom_line.charges_cents,
    credit_brought_forward_cents: bottom_line.credit_brought_forward_cents,
    credit_earned_cents: bottom_line.credit_earned_cents,
    credit_used_cents: bottom_line.credit_used_cents,
    credit_expired_cents: bottom_line.credit_expired_cents,
    credit_carried_forward_cents: bottom_line.credit_carried_forward_cents,
  }
}

fn Totals.plus(self, other: Totals) -> Totals {
  Totals {
    charges_cents: @charges_cents + other.charges_cents,
    credit_brought_forward_cents: @credit_brought_forward_cents
      + other.credit_brought_forward_cents,
    credit_earned_cents: @credit_earned_cents + other.credit_earned_cents,
    credit_used_cents: @credit_used_cents + other.credit_used_cents,
    credit_expired_cents: @credit_expired_cents + other.credit_expired_cents,
    credit_carried_forward_cents: @credit_carried_forward_cents
      + other.credit_carried_forward_cents,
  }
}

fn Totals.minus(self, other: Totals) -> Totals {
  Totals {
    charges_cents: @charges_cents - other.charges_cents,
    credit_brought_forward_cents: @credit_brought_forward_cents
      - other.credit_brought_forward_cents,
    credit_earned_cents: @credit_earned_cents - other.credit_earned_cents,
    credit_used_cents: @credit_used_cents - other.credit_used_cents,
    credit_expired_cents: @credit_expired_cents - other.credit_expired_cents,
    credit_carried_forward_cents: @credit_carried_forward_cents
      - other.credit_carried_forward_cents,
  }
}

pub fn billed_totals(issued: Statement, earlier: [Adjustment]) -> Totals {
  claim result.charges_cents - result.credit_used_cents == billed_cents(issued, earlier)
  claim result.credit_brought_forward_cents == billed_credit(issued, earlier)

  var totals = totals_of(issued.balance)
  for it in earlier {
    if it.last == issued.last { totals = totals.plus(it.totals) }
  }

  totals
}

data BilledDay { status: Status, cents: Int }
data BilledCar { car: Text, credit_cents: Int = 0, days: Map<Day, BilledDay> = Map() }

// By id. A stay that an adjustment removed is left with no days and no credit.
fn billed_cars(issued: Statement, earlier: [Adjustment]) -> Map<Text, BilledCar> {
  var cars = Map.of(issued.entries, entry => (copy entry.id, billed_car(entry)))
  for it in earlier {
    if it.last != issued.last { continue }
    for change in it.cars {
      cars.get_or_insert(change.id, BilledCar { car: change.car }).apply(change)
    }
  }

  cars
}

fn billed_car(entry: Entry) -> BilledCar {
  BilledCar {
    car: entry.car,
    credit_cents: entry.credit_cents(),
    days: Map.of(
      entry.lines,
      line => (
        line.day,
        BilledDay { status: line.status, cents: line.cents_at(entry.daily_rate_cents) },
      ),
    ),
  }
}

fn BilledCar.apply(edit self, change: CarChange) {
  @credit_cents += change.credit_cents
  for it in change.days {
    cents = it.cents + (@days.swap_remove(it.day)?.cents else 0)
    if it.line is some(line) { @days[it.day] = BilledDay { status: line.status, cents } }
  }
}

// In the order of their ids, as a statement's cars are.
fn changed_cars(take billed: Map<Text, BilledCar>, entries: [Entry]) -> List<CarChange> {
  var changes = List<CarChange>()
  for entry in entries {
    was = billed.swap_remove(entry.id) else BilledCar { car: entry.car }
    changes.push(was.change_to(entry))
  }

  // The others are no longer in this month.
  for id, was in take billed {
    empty = Entry { id, car: was.car, daily_rate_cents: 0, lines: [], credits: [] }
    changes.push(was.change_to(empty))
  }

  changes.retain(change => change.credit_cents != 0 or not change.days.is_empty())
  changes.sort_by(change => change.id[..])
  changes
}

fn BilledCar.change_to(take self, entry: Entry) -> CarChange {
  var days = List<DayChange>()
  for line in entry.lines {
    was = @days.swap_remove(line.day)
    if was?.status == line.status { continue }
    days.push(DayChange {
      day: line.day,
      line,
      cents: line.cents_at(entry.daily_rate_cents) - (was?.cents else 0),
    })
  }

  for day, was in @days { days.push(DayChange { day, line: none, cents: -was.cents }) }
  days.sort_by(change => change.day)
  CarChange {
    id: entry.id,
    car: entry.car,
    credit_cents: entry.credit_cents() - @credit_cents,
    days,
  }
}
