// A car's clock: whose doing each day of its stay was, and so whether it's free, excused or
// charged.
import ./calendar { Day }
import ./siding { Siding }
import ./track { Room }
import ./visit { Visit }
import ./yard { Yard }

pub table Reason | is_customers: Bool | explanation: Str {
  arrived        | false              | "The car arrived in the yard."
  not_ordered    | true               | "The car waited because the customer hadn't ordered it."
  siding_full    | true               | "The car waited because its siding was full of cars that the customer hadn't released."
  railroad_delay | false              | "The car was ordered and its siding had room, but the railroad didn't deliver it."
  missed_pickup  | false              | "The car waited because released cars that the railroad hadn't picked up took the room."
  siding_closed  | false              | "The car waited because there was no open siding for it."
  delivered      | false              | "The railroad delivered the car."
  held           | true               | "The customer held the car on its siding."
}

table reason_for_waiting(is_ordered: Bool, room: Room) -> Reason {
  _     | :blocked       => :missed_pickup
  _     | :closed        => :siding_closed
  true  | :open          => :railroad_delay
  true  | :full          => :siding_full
  false | :open or :full => :not_ordered
}

// The car was outside for all of this day.
spec fn is_waiting(stay: Visit, day: Day) -> Bool {
  stay.arrived < day and not (stay.delivered is some(delivered) and delivered <= day)
}

// A waiting car's day is judged by how things stood at its end.
pub fn reason_on(stay: Visit, yard: Yard, day: Day) -> Reason {
  // A car that's outside is the customer's doing only if they hadn't ordered it, though they had a
  // siding that the railroad hadn't blocked, or if the siding that they last asked for was full.
  claim if result.is_customers and not (stay.delivered is some(delivered) and delivered < day) {
    if result is :not_ordered {
      (every order in stay.orders { order.day > day }) and yard.best_room_on(day) is :open | :full
    } else {
      result is :siding_full
        and stay.orders.last_where(order => order.day <= day) is some(order)
        and yard.room_on(order.siding, day) is :full
    }
  }

  claim if stay.delivered is some(delivered) and delivered < day and day != stay.arrived {
    result is :held
  }

  // And in those cases it always is their doing, on any whole day that the car waited.
  claim if is_waiting(stay, day) {
    result.is_customers
      == if stay.destination_on(day) is some(name) {
        yard.room_on(name, day) is :full
      } else {
        yard.best_room_on(day) is :open | :full
      }
  }

  claim if day == stay.arrived or stay.delivered == day { not result.is_customers }

  if day == stay.arrived { return :arrived }
  if stay.delivered is some(delivered) and delivered <= day {
    return if day == delivered { :delivered } else { :held }
  }

  if stay.orders.last_where(order => order.day <= day) is some(order) {
    reason_for_waiting(true, yard.room_on(order.siding, day))
  } else {
    reason_for_waiting(false, yard.best_room_on(day))
  }
}

// Who is blamed for a waiting car, in terms of nothing but the log.
pub proof fn blame_follows_the_log(
  stay: Visit,
  day: Day,
  sidings: Map<Text, Siding>,
  visits: [Visit],
  first: Day,
  last: Day,
) {
  require first <= day <= last, is_waiting(stay, day)
  require every order in stay.orders { sidings.has(order.siding) }

  claim if Yard(sidings, visits, first, last) returns built
      and reason_on(stay, built, day) returns reason {
    reason.is_customers
      == if stay.destination_on(day) is some(name) {
        track.is_full(name, sidings[name], visits, day)
      } else {
        yard.has_room(sidings, visits, day, :open)
          or (yard.has_room(sidings, visits, day, :full)
            and not yard.has_room(sidings, visits, day, :blocked))
      }
  }
}

pub type Status = free | excused | charged

pub data Line { day: Day, status: Status, reason: Reason }

pub data Timesheet { lines: List<Line>, free_days_left: Int }

// How many of the days before `end` were the customer's doing.
pub spec fn customers_days(stay: Visit, yard: Yard, end: Int) -> Int {
  claim result >= 0
  decreases max(0, end - stay.arrived)

  day = Day.of(end - 1) else return 0
  if day < stay.arrived { return 0 }
  customers_days(stay, yard, day) + if reason_on(stay, yard, day).is_customers { 1 } else { 0 }
}

pub spec fn is_right(line: Line, stay: Visit, yard: Yard) -> Bool {
  is_past_free_time = customers_days(stay, yard, line.day) >= stay.terms.free_days
  line.reason == reason_on(stay, yard, line.day)
    and (line.status is :excused) == not line.reason.is_customers
    and (line.status is :charged) == (line.reason.is_customers and is_past_free_time)
}

// Accounts for the days of a stay from `first` through `last`.
pub fn Timesheet.new(stay: Visit, yard: Yard, first: Day, last: Day) -> Timesheet {
  // Each of those days has exactly one line, and no other day has any.
  claim every day: Day {
    is_wanted = first <= day <= last and stay.arrived <= day <= (stay.released else day)
    result.lines.count(line => line.day == day) == if is_wanted { 1 } else { 0 }
  }

  claim every line in result.lines { is_right(line, stay, yard) }
  claim result.free_days_left == max(
    0,
    stay.terms.free_days - customers_days(stay, yard, min(last, stay.released else last) + 1),
  )

  start = max(first, stay.arrived)
  end = min(last, stay.released else last) + 1
  var lines = List<Line>(), free_days_left = free_days_before(stay, yard, min(start, end))
  for day in start..end {
    invariant every other: Day {
      lines.count(line => line.day == other) == if start <= other < day { 1 } else { 0 }
    }

    invariant every line in lines { is_right(line, stay, yard) }
    invariant free_days_left
      == max(0, stay.terms.free_days - customers_days(stay, yard, min(day, end)))

    reason = reason_on(stay, yard, day)
    status = status_for(reason.is_customers, free_days_left > 0)
    if status is :free { free_days_left -= 1 }
    lines.push(Line { day, status, reason })
  }

  Timesheet { lines, free_days_left }
}

table status_for(is_customers: Bool, has_free_days: Bool) -> Status {
  false | _     => :excused
  true  | true  => :free
  true  | false => :charged
}

// The free days that the car still had when `end` began.
fn free_days_before(stay: Visit, yard: Yard, end: Int) -> Int {
  require end <= calendar.last_day + 1
  claim result == max(0, stay.terms.free_days - customers_days(stay, yard, end))

  var left: Int = stay.terms.free_days
  for day in stay.arrived..end {
    invariant left == max(0, stay.terms.free_days - customers_days(stay, yard, day))

    if left == 0 {
      proof never_fewer(stay, yard, day, end)
      break
    }

    if reason_on(stay, yard, day).is_customers { left -= 1 }
  }

  left
}

proof fn never_fewer(stay: Visit, yard: Yard, earlier: Int, later: Int) {
  require earlier <= later <= calendar.last_day + 1
  claim customers_days(stay, yard, earlier) <= customers_days(stay, yard, later)
  decreases later - earlier

  if earlier < later { never_fewer(stay, yard, earlier, later - 1) }
}
