// A car's clock: whose doing each day of its stay was, and so whether it's free, excused or
// charged.
import ./calendar { Day, Period }
import ./stay { Stay }
import ./track { Room }
import ./yard { Log, Yard }

pub table Reason | is_customers: Bool | explanation: Str {
  arrived        | false              | "The car arrived in the yard."
  not_ordered    | true               | "The car waited because the customer hadn't ordered it."
  siding_full    | true               | "The car waited because the customer's cars used every spot on its siding that day."
  railroad_delay | false              | "The car was ordered and its siding had room, but the railroad didn't deliver it."
  missed_pickup  | false              | "The car waited because released cars that the railroad hadn't picked up took the room."
  siding_closed  | false              | "The car waited because there was no open siding for it."
  delivered      | false              | "The railroad delivered the car."
  held           | true               | "The customer held the car on its siding."
}

table reason_for_waiting(is_ordered: Bool, room: Room) -> Reason {
  _     | :blocked       => :missed_pickup
  _     | :closed        => :siding_closed
  true  | :open          => :railroad_delay
  true  | :full          => :siding_full
  false | :open or :full => :not_ordered
}

// The table of reasons in README.md, in terms of nothing but the log.
pub spec fn logged_reason(stay: Stay, log: Log, day: Day) -> Reason {
  opaque

  if day == stay.arrived { return :arrived }
  if stay.delivered == day { return :delivered }
  if stay.delivered is some(delivered) and delivered < day { return :held }

  name = stay.destination_on(day) else return match log.best_room_on(day) {
    :open | :full => :not_ordered
    :blocked => :missed_pickup
    :closed => :siding_closed
  }

  match log.room_on(name, day) {
    :open => :railroad_delay
    :blocked => :missed_pickup
    :full => :siding_full
    :closed => :siding_closed
  }
}

// A waiting car's day is judged by its last order, and by the room that there was that day.
pub fn reason_on(stay: Stay, yard: Yard, day: Day) -> Reason {
  claim result == logged_reason(stay, yard.log, day)

  // A car that's outside is the customer's doing exactly when they hadn't ordered it, though they
  // had a siding that the railroad hadn't blocked, or when the siding that they last asked for was
  // full.
  claim if stay.arrived < day and not (stay.delivered is some(delivered) and delivered <= day) {
    result.is_customers
      == if stay.orders.last_where(order => order.day <= day) is some(order) {
        yard.log.sidings.get(order.siding) is some(sizes)
          and track.is_full(order.siding, sizes, yard.log.stays, day)
      } else {
        yard.log.has_room(day, :open)
          or (yard.log.has_room(day, :full) and not yard.log.has_room(day, :blocked))
      }
  }

  claim if stay.delivered is some(delivered) and delivered < day and day != stay.arrived {
    result is :held and result.is_customers
  }

  claim if day == stay.arrived or stay.delivered == day { not result.is_customers }

  if day == stay.arrived { return :arrived }
  if stay.delivered is some(delivered) and delivered <= day {
    return if day == delivered { :delivered } else { :held }
  }

  if stay.bound_for(day) is some(name) {
    reason_for_waiting(true, yard.room_on(name, day))
  } else {
    reason_for_waiting(false, yard.best_room_on(day))
  }
}

// The days through `today` between a car's arrival and its delivery, if there were any.
pub fn days_waiting(stay: Stay, today: Day) -> Period? {
  claim if result is some(it) {
    stay.arrived < it.first <= it.last <= today
      and not (stay.delivered is some(day) and day <= it.last)
  }

  // On the rest of its days, it makes no difference where any other car was.
  claim every day: Day, one: Log, other: Log {
    if stay.arrived <= day <= today and not (result is some(it) and it.first <= day <= it.last) {
      logged_reason(stay, one, day) == logged_reason(stay, other, day)
    }
  }

  last = if stay.delivered is some(day) { min(today, day - 1) } else { today }
  if last <= stay.arrived { return none }
  Period { first: stay.arrived + 1, last }
}

pub type Status = free | excused | charged

pub data Line { day: Day, status: Status, reason: Reason }

// What the day costs, at its car's rate.
pub fn Line.cents_at(self, daily_rate_cents: Int) -> Int {
  if @status is :charged { daily_rate_cents } else { 0 }
}

// Only a day that's charged is explained.
pub fn Line.explanation(self) -> Str? {
  if @status is :charged { @reason.explanation } else { none }
}

pub data Timesheet { lines: List<Line>, free_days_left: Int }

// How many of the days before `end` were the customer's doing.
pub spec fn customers_days(stay: Stay, log: Log, end: Int) -> Int {
  claim result >= 0
  decreases max(0, end - stay.arrived)

  day = Day.of(end - 1) else return 0
  if day < stay.arrived { return 0 }
  customers_days(stay, log, day) + if logged_reason(stay, log, day).is_customers { 1 } else { 0 }
}

pub spec fn is_right(line: Line, stay: Stay, log: Log) -> Bool {
  is_past_free_time = customers_days(stay, log, line.day) >= stay.terms.free_days
  line.reason == logged_reason(stay, log, line.day)
    and (line.status is :excused) == not line.reason.is_customers
    and (line.status is :charged) == (line.reason.is_customers and is_past_free_time)
}

// How many of the days before `end` are charged: those that were the customer's, less the free
// ones.
pub spec fn charged_days(stay: Stay, log: Log, end: Int) -> Int {
  stop = if stay.released is some(day) { min(end, day + 1) } else { end }
  max(0, customers_days(stay, log, stop) - stay.terms.free_days)
}

// Accounts for the days of a stay from `first` through `last`.
pub fn Timesheet.new(stay: Stay, yard: Yard, first: Day, last: Day) -> Timesheet {
  // Each of those days has exactly one line, and no other day has any.
  claim every day: Day {
    is_wanted = first <= day <= last and stay.arrived <= day <= (stay.released else day)
    result.lines.count(line => line.day == day) == if is_wanted { 1 } else { 0 }
  }

  claim every line in result.lines { is_right(line, stay, yard.log) }
  claim if first <= last {
    result.lines.count(line => line.status is :charged)
      == charged_days(stay, yard.log, last + 1) - charged_days(stay, yard.log, first)
  }

  claim result.free_days_left == max(
    0,
    stay.terms.free_days - customers_days(stay, yard.log, min(last, stay.released else last) + 1),
  )

  start = max(first, stay.arrived)
  end = min(last, stay.released else last) + 1
  var lines = List<Line>(), free_days_left = free_days_before(stay, yard, min(start, end))
  for day in start..end {
    invariant every other: Day {
      lines.count(line => line.day == other) == if start <= other < day { 1 } else { 0 }
    }

    invariant every line in lines { is_right(line, stay, yard.log) }
    invariant start >= end
      or lines.count(line => line.status is :charged)
        == charged_days(stay, yard.log, day) - charged_days(stay, yard.log, start)
    invariant free_days_left
      == max(0, stay.terms.free_days - customers_days(stay, yard.log, min(day, end)))

    reason = reason_on(stay, yard, day)
    status = status_for(reason.is_customers, free_days_left > 0)
    if status is :free { free_days_left -= 1 }
    lines.push(Line { day, status, reason })
  }

  Timesheet { lines, free_days_left }
}

table status_for(is_customers: Bool, has_free_days: Bool) -> Status {
  false | _     => :excused
  true  | true  => :free
  true  | false => :charged
}

// The free days that the car still had when `end` began.
fn free_days_before(stay: Stay, yard: Yard, end: Int) -> Int {
  require end <= calendar.last_day + 1
  claim result == max(0, stay.terms.free_days - customers_days(stay, yard.log, end))

  var left: Int = stay.terms.free_days
  for day in stay.arrived..end {
    if left == 0 { break }

    if reason_on(stay, yard, day).is_customers { left -= 1 }
  }

  left
}
