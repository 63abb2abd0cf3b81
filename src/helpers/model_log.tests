// What each request should do to the yard's log, written from NOTES.md and README.md. A request is
// accepted if it makes sense by itself, and the whole log still keeps every rule afterward.
import time { Date, YearMonth }
import ./model { Car, Log, Order, Resizing, Siding }

pub type Edit =
  | order
  | deliver
  | release
  | miss_pickup
  | undo_order
  | undo_delivery
  | undo_release
  | undo_missed_pickup

pub type Step =
  | arrive(car: Text, shipped: Date, date: Date)
  | change(id: Text, what: Edit, siding: Text, date: Date)
  | own_order(id: Text, siding: Text)  // The customer's user sends this, and staff the others.
  | remove(id: Text)
  | resize(siding: Text, capacity: Int, date: Date)
  | set_terms(free_days: Int, daily_rate_cents: Int)
  | issue(YearMonth)
  | withdraw(YearMonth)

pub const opened = Date { year: 2027, month: 1, day: 1 }

pub data Books {
  log: Log = Log { items: [], sidings: [] },
  free_days: Int = 2,
  daily_rate_cents: Int = 10_000,
  opened: Date = opened,
  first_open: Date = opened,
}

pub fn shifted(date: Date, days: Int) -> Date { Date.from_day_number(date.day_number() + days) }

// The car was there on every day from its release through its latest missed pickup.
fn filled_in(take car: Car) -> Car {
  if (car.released, car.missed_pickups.max()) is (some(released), some(latest)) {
    car.missed_pickups = released.through(latest).map(day => day)
  }

  car
}

// Returns the car's record after an edit, or none if the edit makes no sense for it.
pub fn edited(take car: Car, what: Edit, siding: Str, date: Date) -> Car? {
  latest = car.orders.last()?.date
  match what {
    :order => {
      if car.delivered is not none or date < (latest else car.arrived) { return none }
      car.orders.push(Order { date, siding })
    }
    :deliver => {
      if car.delivered is not none or date < (try latest) { return none }
      car.delivered = date
    }
    :release => {
      if car.released is not none or date < (try car.delivered) { return none }
      car.released = date
    }
    :miss_pickup => {
      if date < (try car.released) { return none }
      car.missed_pickups.push(date)
      return filled_in(car)
    }
    :undo_order => {
      if car.delivered is not none or latest != date { return none }
      _ = car.orders.pop()
    }
    :undo_delivery => {
      if car.delivered is none or car.released is not none { return none }
      car.delivered = none
    }
    :undo_release => {
      if car.released is none or not car.missed_pickups.is_empty() { return none }
      car.released = none
    }
    :undo_missed_pickup => {
      if not car.missed_pickups.has(date) { return none }
      car.missed_pickups.retain(day => day < date)
    }
  }

  car
}

// The log without anything that happened on `end` or later.
fn before(take log: Log, end: Date) -> Log {
  log.items.retain(car => car.arrived < end)
  for edit car in log.items {
    car.orders.retain(order => order.date < end)
    car.missed_pickups.retain(day => day < end)
    if car.delivered is some(day) and day >= end { car.delivered = none }
    if car.released is some(day) and day >= end { car.released = none }
  }

  for edit siding in log.sidings { siding.sizes.retain(size => size.from < end) }
  log.sidings.retain(siding => not siding.sizes.is_empty())
  log
}

fn has_car_in_two_places(log: Log, today: Date) -> Bool {
  log.items.any(one => {
    last = one.missed_pickups.last() else one.released else today
    log.items.count(other => one.car == other.car and one.arrived <= other.arrived <= last) > 1
  })
}

// Its id is "" until the server has given it one.
pub fn Books.new_car(self, car: Str, shipped: Date, arrived: Date) -> Car {
  Car {
    id: "",
    car,
    free_days: @free_days,
    daily_rate_cents: @daily_rate_cents,
    shipped,
    arrived,
    orders: [],
    delivered: none,
    released: none,
    missed_pickups: [],
  }
}

// Returns the books after a step, or none if it should be refused.
pub fn Books.after(self, step: Step, today: Date) -> Books? {
  var books = copy self
  match step {
    :arrive(car, shipped, arrived) => {
      if shifted(shipped, 365) <= arrived { return none }
      books.log.items.push(@new_car(car, shipped, arrived))
    }
    :change(id, what, siding, date) => {
      at = try @log.items.find_where(car => car.id == id)
      is_open = @log.sidings.any(it => it.name == siding and it.capacity(date) > 0)
      if what is :order and not is_open { return none }
      books.log.items[at] = try edited(@log.items[at], what, siding, date)
    }
    :own_order(id, siding) => {
      car = try @log.items.first_where(it => it.id == id)
      had_spot = car.destination(today) is some(name) and @log.has_empty_spot(name, today)
      is_repeat = car.destination(today) == siding
      if had_spot and not is_repeat and not @log.has_spare_spot(siding, today) { return none }
      if car.orders.count(order => order.date == today) >= 100 { return none }
      return @after(:change(id, :order, siding, today), today)
    }
    :remove(id) => _ = books.log.items.remove(try @log.items.find_where(car => car.id == id))
    :resize(name, capacity, from) => {
      if not @log.sidings.any(it => it.name == name) {
        books.log.sidings.push(Siding { name, sizes: [] })
      }

      edit siding = try books.log.sidings.first_where(it => it.name == name)
      siding.sizes.retain(size => size.from < from)
      siding.sizes.push(Resizing { from, capacity })
    }
    :set_terms(free_days, daily_rate_cents) => return Books { ..books, free_days, daily_rate_cents }
    :issue(month) => {
      if month.first_day() != @first_open or month.last_day() >= today { return none }
      return Books { ..books, first_open: shifted(month.last_day(), 1) }
    }
    :withdraw(month) => {
      if shifted(month.last_day(), 1) != @first_open or @first_open == @opened { return none }
      return Books { ..books, first_open: month.first_day() }
    }
  }

  breaks_a_rule = before(books.log, @first_open) != before(@log, @first_open)
    or has_car_in_two_places(books.log, today)
    or @opened.through(today).any(day => books.log.is_overfilled(day))
  if breaks_a_rule { none } else { books }
}

// A forgotten stay's id is "", and a stay that's removed has no `after`.
pub data Change { id: Text, after: Car? }

// The status that a correction should get, and words that its reply has.
pub data Refusal { status: Int, words: Text }

// Returns the books after a correction whose logs are each in order.
pub fn Books.corrected(self, changes: [Change], is_manager: Bool, today: Date) -> Books {
  var log = copy @log
  for change in changes {
    if change.after is some(car) and shifted(car.shipped, 365) <= car.arrived {
      fail Refusal { status: 400, words: "shipped_too_early" }
    }

    at = @log.items.find_where(car => car.id == change.id)
    for order in change.after?.orders else [] {
      is_open = log.sidings.any(it => it.name == order.siding and it.capacity(order.date) > 0)
      if not is_open and not (at is some(i) and @log.items[i].orders.has(order)) {
        fail Refusal { status: 409, words: "no_siding" }
      }
    }

    if change.after is some(sent) {
      car = filled_in(sent)
      if at is some(i) { log.items[i] = car } else { log.items.push(car) }
    }
  }

  log.items.retain(car => not changes.has(Change { id: car.id, after: none }))
  if not is_manager and before(log, @first_open) != before(@log, @first_open) {
    fail Refusal { status: 403, words: "only a manager" }
  }

  reach = (@first_open.year_month().plus_months(-3) else panic("that's a month")).first_day()
  if before(log, reach) != before(@log, reach) { fail Refusal { status: 409, words: "too_old" } }

  // Either may be the reason that's given, if both are wrong.
  is_overfilled = @opened.through(today).any(day => log.is_overfilled(day))
  match (is_overfilled, has_car_in_two_places(log, today)) {
    (false, false) => Books { ..self, log }
    (true, false) => fail Refusal { status: 409, words: "has room for" }
    (false, true) => fail Refusal { status: 409, words: "already logged" }
    (true, true) => fail Refusal { status: 409, words: "conflict" }
  }
}
