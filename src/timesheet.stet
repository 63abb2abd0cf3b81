// A car's clock: whose doing each day of its stay was, and so whether it's free, excused or
// charged.
import ./calendar { Day }
import ./track { Room }
import ./visit { Visit }
import ./yard { Yard }

pub table Reason | is_customers: Bool | explanation: Str {
  arrived        | false              | "The car arrived in the yard."
  not_ordered    | true               | "The car waited because the customer hadn't ordered it."
  siding_full    | true               | "The car waited because its siding was full of cars that the customer hadn't released."
  railroad_delay | false              | "The car was ordered and its siding had room, but the railroad didn't deliver it."
  missed_pickup  | false              | "The car waited because released cars that the railroad hadn't picked up took the room."
  siding_closed  | false              | "The car waited because there was no open siding for it."
  delivered      | false              | "The railroad delivered the car."
  held           | true               | "The customer held the car on its siding."
}

table reason_for_waiting(is_ordered: Bool, room: Room) -> Reason {
  _     | :blocked       => :missed_pickup
  _     | :closed        => :siding_closed
  true  | :open          => :railroad_delay
  true  | :full          => :siding_full
  false | :open or :full => :not_ordered
}

// A waiting car's day is judged by how things stood at its end.
pub fn reason_on(stay: Visit, yard: Yard, day: Day) -> Reason {
  if day == stay.arrived { return :arrived }
  if stay.delivered is some(delivered) and delivered <= day {
    return if day == delivered { :delivered } else { :held }
  }

  if stay.orders.last_where(order => order.day <= day) is some(order) {
    reason_for_waiting(true, yard.room_on(order.siding, day))
  } else {
    reason_for_waiting(false, yard.best_room_on(day))
  }
}

pub type Status = free | excused | charged

pub data Line { day: Day, status: Status, reason: Reason }

pub data Timesheet { lines: List<Line>, free_days_left: Int }

// Accounts for the days of a stay from `first` through `last`.
pub fn Timesheet.new(stay: Visit, yard: Yard, first: Day, last: Day) -> Timesheet {
  start = max(first, stay.arrived)
  end = min(last, stay.released else last) + 1
  var lines = List<Line>(), free_days_left = free_days_before(stay, yard, min(start, end))
  for day in start..end {
    reason = reason_on(stay, yard, day)
    status = status_for(reason.is_customers, free_days_left > 0)
    if status is :free { free_days_left -= 1 }
    lines.push(Line { day, status, reason })
  }

  Timesheet { lines, free_days_left }
}

table status_for(is_customers: Bool, has_free_days: Bool) -> Status {
  false | _     => :excused
  true  | true  => :free
  true  | false => :charged
}

// The free days that the car still had when `end` began.
fn free_days_before(stay: Visit, yard: Yard, end: Int) -> Int {
  var left: Int = stay.terms.free_days
  for day in stay.arrived..end {
    if left == 0 { break }
    if reason_on(stay, yard, day).is_customers { left -= 1 }
  }

  left
}
