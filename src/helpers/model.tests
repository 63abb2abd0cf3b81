// A slow, plain model of the charges, written from SPEC.md and NOTES.md. It calls none of the
// server's code. Its types have the shapes of the server's replies.
import json { Json }
import time { Date, YearMonth }

pub data Order is Json { date: Date, siding: Text }

pub data Car is Json {
  id: Text,
  car: Text,
  free_days: Int,
  daily_rate_cents: Int,
  shipped: Date,
  arrived: Date,
  orders: List<Order>,
  delivered: Date?,
  released: Date?,
  missed_pickups: List<Date>,
}

pub data Resizing { from: Date, capacity: Int }
pub data Siding is Json { name: Text, sizes: List<Resizing> }
pub data Log { items: List<Car>, sidings: List<Siding> }

// The parts of a statement that the model predicts.
pub data DayLine { date: Date, status: Text, reason: Text, cents: Int, explanation: Text? }
data Credit { date: Date, days: Int, cents: Int }

data Entry {
  id: Text,
  car: Text,
  free_days: Int,
  excused_days: Int,
  charged_days: Int,
  charges_cents: Int,
  days: List<DayLine>,
  credits: List<Credit>,
}

pub data CarChange { id: Text, car: Text, credit_cents: Int, days: List<DayLine> }

pub data Adjustment is Json {
  month: YearMonth,
  charges_cents: Int,
  credit_brought_forward_cents: Int,
  credit_earned_cents: Int,
  credit_used_cents: Int,
  credit_expired_cents: Int,
  credit_carried_forward_cents: Int,
  cents: Int,
  cars: List<CarChange>,
}

pub data Bill is Json {
  through: Date,
  charges_cents: Int,
  credit_brought_forward_cents: Int,
  credit_earned_cents: Int,
  credit_used_cents: Int,
  credit_expired_cents: Int,
  credit_carried_forward_cents: Int,
  adjustments_cents: Int,
  due_cents: Int,
  refund_cents: Int,
  cars: List<Entry>,
  adjustments: List<Adjustment>,
}

// The parts of a car's clock that it predicts.
pub data Clock is Json { id: Text, free_days_left: Int, release_by: Date?, days: List<DayLine> }

fn has_happened(event: Date?, day: Date) -> Bool { event is some(date) and date <= day }

pub fn Car.destination(self, day: Date) -> Text? {
  @orders.filter(order => order.date <= day).last()?.siding
}

pub fn Siding.capacity(self, day: Date) -> Int {
  @sizes.filter(size => size.from <= day).max_by(size => size.from)?.capacity else 0
}

// Whether the car stood on a siding at the end of a day.
fn Car.stands(self, day: Date) -> Bool {
  (has_happened(@delivered, day) and not has_happened(@released, day)) or @missed_pickups.has(day)
}

fn Log.empty_spots(self, siding: Siding, day: Date) -> Int {
  siding.capacity(day)
    - @items.count(car => car.stands(day) and car.destination(day) == siding.name)
}

pub fn Log.is_overfilled(self, day: Date) -> Bool {
  @sidings.any(siding => @empty_spots(siding, day) < 0)
}

pub fn Log.has_empty_spot(self, name: Str, day: Date) -> Bool {
  @sidings.any(siding => siding.name == name and @empty_spots(siding, day) > 0)
}

pub fn Log.has_spare_spot(self, name: Str, day: Date) -> Bool {
  bound = @items.count(car => car.delivered is none and car.destination(day) == name)
  @sidings.any(siding => siding.name == name and @empty_spots(siding, day) > bound)
}

fn Log.had_room(self, siding: Siding, day: Date) -> Bool {
  @items.count(
    car => (car.stands(day) or car.released == day) and car.destination(day) == siding.name
  ) < siding.capacity(day)
}

fn Log.had_released_car(self, siding: Siding, day: Date) -> Bool {
  @items.any(car => car.missed_pickups.has(day) and car.destination(day) == siding.name)
}

fn Log.reason(self, car: Car, day: Date) -> Text {
  if day == car.arrived { return "arrived" }
  if day == car.delivered { return "delivered" }
  if has_happened(car.delivered, day) { return "held" }

  wanted = car.destination(day)
  choices = @sidings.filter(it => it.capacity(day) > 0 and (wanted is none or wanted == it.name))
  has_room = choices.any(it => @had_room(it, day))
  if choices.is_empty() { return "siding_closed" }
  if not has_room and choices.any(it => @had_released_car(it, day)) { return "missed_pickup" }
  if wanted is none { return "not_ordered" }
  if has_room { "railroad_delay" } else { "siding_full" }
}

table explain(reason: Str) -> Str {
  "held"        => "The customer held the car on its siding."
  "not_ordered" => "The car waited because the customer hadn't ordered it."
  else          => "The car waited because the customer's cars used every spot on its siding that day."
}

fn Log.days(self, car: Car, last: Date) -> List<DayLine> {
  var lines = List<DayLine>()
  for date in car.arrived.through(last) {
    reason = @reason(car, date)
    status = if not ["held", "not_ordered", "siding_full"].has(reason) {
      "excused"
    } else if lines.count(line => line.status == "free") < car.free_days {
      "free"
    } else {
      "charged"
    }

    lines.push(DayLine {
      date,
      status,
      reason,
      cents: if status == "charged" { car.daily_rate_cents } else { 0 },
      explanation: if status == "charged" { explain(reason) } else { none },
    })

    if date == car.released { break }
  }

  lines
}

// The car's clock, with its days from `first` on.
pub fn Log.clock(self, car: Car, first: Date, today: Date) -> Clock {
  days = @days(car, today)
  free_days_left = car.free_days - days.count(line => line.status == "free")
  is_too_late = days.any(line => line.date == today and line.status == "charged")
  Clock {
    id: car.id,
    free_days_left,
    release_by: if car.released is none and not is_too_late {
      today.plus_days(free_days_left)
    } else {
      none
    },
    days: days.filter(line => line.date >= first),
  }
}

// The dates of the orders that count for bunching.
fn Car.order_dates(self) -> List<Date> {
  @orders.map(order => order.date).filter(date => {
    date == @orders[0].date
      or @destination(date) != @orders.last_where(it => it.date < date)?.siding
  })
}

// Whether the railroad sat on one car's order until it delivered another that was ordered later.
fn Log.waited_for(self, early: Car, late: Car) -> Bool {
  date = early.delivered else return false
  late.delivered == date
    and early.order_dates().all(one => late.order_dates().all(other => one < other))
    and @days(early, date).any(line => {
      line.date.plus_days(1) == date and ["railroad_delay", "missed_pickup"].has(line.reason)
    })
}

fn Log.credits(self, car: Car) -> List<Credit> {
  earlier = @items.filter(other => other.shipped < car.shipped)
  on_arrival =
    Set.of(earlier.filter(other => other.arrived == car.arrived).map(other => other.shipped)).size
  var credits: List<Credit> = [
    Credit { date: car.arrived, days: on_arrival, cents: on_arrival * car.daily_rate_cents },
  ]
  if car.delivered is some(date) {
    bunch = earlier.filter(other => @waited_for(other, car) or @waited_for(car, other))
    extra = Set.of(bunch.map(other => other.shipped)).size - on_arrival
    credits.push(Credit { date, days: extra, cents: extra * car.daily_rate_cents })
  }

  credits.filter(credit => credit.days > 0)
}

pub fn Log.bill(self, first: Date, last: Date, brought_forward: Int) -> Bill {
  var cars = List<Entry>(), charges = 0, earned = 0
  for car in @items {
    days = @days(car, last).filter(line => line.date >= first)
    credits = @credits(car).filter(credit => first <= credit.date <= last)
    charges += days.sum(line => line.cents)
    earned += credits.sum(credit => credit.cents)
    if days.is_empty() { continue }
    cars.push(Entry {
      id: car.id,
      car: car.car,
      free_days: days.count(line => line.status == "free"),
      excused_days: days.count(line => line.status == "excused"),
      charged_days: days.count(line => line.status == "charged"),
      charges_cents: days.sum(line => line.cents),
      days,
      credits,
    })
  }

  var owed = charges, unused: List<Int> = [brought_forward, earned]
  for edit credit in unused {
    spent = min(credit, owed)
    credit -= spent
    owed -= spent
  }

  Bill {
    through: last,
    charges_cents: charges,
    credit_brought_forward_cents: brought_forward,
    credit_earned_cents: earned,
    credit_used_cents: charges - owed,
    credit_expired_cents: unused[0],
    credit_carried_forward_cents: unused[1],
    adjustments_cents: 0,
    due_cents: owed,
    refund_cents: 0,
    cars,
    adjustments: [],
  }
}

fn Bill.line(self, id: Str, date: Date) -> DayLine? {
  (try @cars.first_where(car => car.id == id)).days.first_where(line => line.date == date)
}

fn Bill.credit_of(self, id: Str) -> Int {
  @cars.filter(car => car.id == id).sum(car => car.credits.sum(credit => credit.cents))
}

fn car_change(id: Str, car: Str, was: Bill, now: Bill) -> CarChange {
  var days = List<DayLine>()
  for date in now.through.with_day(1).through(now.through) {
    (before, after) = (was.line(id, date), now.line(id, date))
    if before?.status == after?.status { continue }
    line = after
      else DayLine { date, status: "removed", reason: "removed", cents: 0, explanation: none }
    days.push(DayLine { ..line, cents: line.cents - (before?.cents else 0) })
  }

  CarChange { id, car, credit_cents: now.credit_of(id) - was.credit_of(id), days }
}

fn adjustment(was: Bill, now: Bill) -> Adjustment {
  stays = Set.of((was.cars + now.cars).map(it => (copy it.id, copy it.car))).keys().sorted()
  changes = stays.map(((id, car)) => car_change(id, car, was, now))
  Adjustment {
    month: now.through.year_month(),
    charges_cents: now.charges_cents - was.charges_cents,
    credit_brought_forward_cents: now.credit_brought_forward_cents
      - was.credit_brought_forward_cents,
    credit_earned_cents: now.credit_earned_cents - was.credit_earned_cents,
    credit_used_cents: now.credit_used_cents - was.credit_used_cents,
    credit_expired_cents: now.credit_expired_cents - was.credit_expired_cents,
    credit_carried_forward_cents: now.credit_carried_forward_cents
      - was.credit_carried_forward_cents,
    cents: now.due_cents - was.due_cents,
    cars: changes.filter(it => it.credit_cents != 0 or not it.days.is_empty()),
  }
}

// This statement, with the difference between what the earlier months had come to and now come to.
pub fn Bill.adjusted_for(self, was: [Bill], now: [Bill]) -> Bill {
  var adjustments = List<Adjustment>()
  for at, earlier in was {
    found = adjustment(earlier, now[at])
    if found != adjustment(earlier, earlier) { adjustments.push(found) }
  }

  adjustments_cents = adjustments.sum(it => it.cents)
  net = @due_cents + adjustments_cents
  Bill {
    ..self,
    adjustments,
    adjustments_cents,
    due_cents: max(net, 0),
    refund_cents: max(-net, 0),
  }
}
