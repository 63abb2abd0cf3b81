// Sends random corrections to the server and to a plain model, while six months are issued and
// withdrawn. The model keeps no corrections and adds up no adjustments. It works out every month
// from the start, and compares that with what it had when the last statement was issued.
import json { Json }
import random { Rng }
import time { Date }
import server/scenarios
import ../helpers/changes { addition, log_of, removal, replacement }
import ../helpers/model { Bill, Car, Log, Order }
import ../helpers/model_checks { check_finding, check_log, take_step }
import ../helpers/model_log { Books, Change, Step, shifted }
import ../helpers/steps { Cast, set_up }
import ../main { with_server }

with scenarios

const opened = Date { year: 2026, month: 9, day: 1 }
const today = Date { year: 2027, month: 3, day: 1 }

// Cars arrive around the ends of months, so that they queue, bunch and stay on into the next.
fn pick_arrival(edit rng: Rng) -> Date {
  month = opened.year_month().plus_months(rng.below(5)) else panic("that's a month")
  shifted(month.last_day(), [-4, -4, 0, 1][rng.below(4)])
}

fn pick_log(edit rng: Rng, take car: Car) -> Car {
  if rng.below(6) == 0 { car.arrived = pick_arrival(edit rng) }
  if rng.below(3) == 0 { car.shipped = shifted(opened, rng.below(4)) }
  if car.orders.first()?.date != car.arrived or rng.below(3) == 0 {
    siding = if rng.below(3) == 0 { "shed" } else { "dock" }
    ordered = shifted(car.arrived, [0, 0, 0, 1, 3][rng.below(5)])
    car.orders = [Order { date: ordered, siding }]
    car.delivered = if rng.below(20) == 0 { none } else { shifted(ordered, rng.below(6)) }
  }

  car.released = car.delivered.map(day => shifted(day, rng.below(8)))
  car.missed_pickups = []
  if car.released is some(day) and rng.below(5) == 0 {
    car.missed_pickups.push(shifted(day, rng.below(3)))
  }

  // Some logs get an order that the next one repeats or replaces on the same day.
  if car.released is some(date) and date.day % 4 == 0 {
    car.orders.insert(0, Order { date: car.orders[0].date, siding: "dock" })
  }

  car
}

fn pick_changes(edit rng: Rng, books: Books) -> List<Change> {
  var changes = List<Change>()
  for _ in 0..=[0, 0, 1, 2][rng.below(4)] {
    if rng.choice(books.log.items) is some(car) and rng.below(20) < books.log.items.size {
      if changes.any(it => it.id == car.id) { continue }
      after = if rng.below(5) == 0 { none } else { some(pick_log(edit rng, car)) }
      changes.push(Change { id: car.id, after })
    } else {
      car = books.new_car(
        "UP {rng.below(30)}",
        shifted(opened, rng.below(4)),
        pick_arrival(edit rng),
      )
      changes.push(Change { id: "", after: pick_log(edit rng, car) })
    }
  }

  changes
}

fn to_send(change: Change) -> changes.Change {
  car = change.after else return removal(change.id)
  if change.id == "" { addition(car.car, log_of(car)) } else { replacement(change.id, log_of(car)) }
}

data Recorded is Json { before: Car?, after: Car? }

// Returns the reply's status and code, which have to be the model's.
fn correct(plant: Cast, edit books: Books, changes: [Change], is_manager: Bool) -> Text {
  reply = plant.correct(if is_manager { plant.boss } else { plant.clerk }, changes.map(to_send))
  former = copy books.log
  books = books.corrected(changes, is_manager, today) catch refusal {
    expect reply.status() == refusal.status and reply.contains(refusal.words)
    return copy refusal.words
  }

  expect reply.status() == 201
  records = json.decode<List<Recorded>>(reply.json_at("cars"))
  for at, change in changes {
    id = records[at].after?.id else change.id
    if change.id == "" {
      edit added = books.log.items.first_where(car => car.id == "") else panic("it was added")
      added.id = id
    }

    expect records[at].before == former.items.first_where(car => car.id == id)
    expect records[at].after == books.log.items.first_where(car => car.id == id)
  }

  "corrected"
}

// What each month would have cost, had the log been like this from the start.
fn from_the_start(log: Log) -> List<Bill> {
  var bills = List<Bill>()
  for month in opened.year_month().through(today.year_month()) {
    credit = bills.last()?.credit_carried_forward_cents else 0
    bills.push(log.bill(month.first_day(), min(month.last_day(), today), credit))
  }

  bills
}

// A statement as it was issued, and what each month had come to by then.
data Issued { bill: Bill, settled: List<Bill> }

fn first_draft(issued: [Issued], bills: [Bill]) -> Bill {
  settled = issued.last()?.settled else []
  bills[issued.size].adjusted_for(settled[..issued.size], bills[..issued.size])
}

fn check_statements(plant: Cast, issued: [Issued], bills: [Bill]) {
  expected = issued.map(it => it.bill) + [first_draft(issued, bills)] + bills[issued.size + 1..]
  for bill in expected {
    expect json.decode<Bill>(plant.statement("{bill.through.year_month()}").body) == bill
  }
}

// Nothing has been billed or refunded twice, or left out.
fn check_payments(plant: Cast, bills: [Bill]) {
  listed = plant.statements()
  var paid = 0
  for at in 0..bills.size {
    paid += listed.int_at("items.{at}.due_cents") - listed.int_at("items.{at}.refund_cents")
  }

  expect paid == bills.sum(bill => bill.due_cents)
}

// Any other request, which may be about a billed day.
fn pick_step(edit rng: Rng, books: Books) -> Step {
  match rng.below(12) {
    0..=4 => :issue(books.first_open.year_month())
    5..=7 => :withdraw(shifted(books.first_open, -1).year_month())
    8 => :set_terms(rng.below(5), 10 * rng.below(9))
    9 => :resize("shed", rng.below(3), pick_arrival(edit rng))
    10 => :remove(rng.choice(books.log.items)?.id else "none")
    else => {
      car = rng.choice(books.log.items) else return :remove("none")
      :change(car.id, :miss_pickup, "", shifted(car.released else car.arrived, rng.below(3)))
    }
  }
}

fn run(plant: Cast, seed: u64) {
  var rng = random.new(seed), issued = List<Issued>(), seen = Set<Text>()
  var books = Books { opened, first_open: opened, daily_rate_cents: 7_500 }
  for siding in ["dock", "shed"] {
    expect take_step(plant, edit books, :resize(siding, 2, opened), today)
  }

  for turn in 0..200 {
    // It begins by filling the yard, and ends with every month that's over issued.
    if turn < 20 or (turn < 190 and rng.below(4) > 0) {
      seen.add(correct(plant, edit books, pick_changes(edit rng, books), rng.below(5) > 0))
      continue
    }

    step: Step = if turn < 190 and turn % 20 != 0 {
      pick_step(edit rng, books)
    } else {
      :issue(books.first_open.year_month())
    }

    bills = from_the_start(books.log)
    check_statements(plant, issued, bills)
    if not take_step(plant, edit books, step, today) { continue }
    if step is :issue(_) {
      issued.push(Issued { bill: first_draft(issued, bills), settled: copy bills })
      check_payments(plant, bills[..issued.size])
      if issued.any(it => not it.bill.adjustments.is_empty()) { seen.add("adjusted") }
    }

    if step is :withdraw(_) {
      _ = issued.pop()
      seen.add("withdrawn")
    }
  }

  check_log(plant, books)
  check_finding(plant, books.log, today)

  // A run that never got this far would show nothing about it.
  for it in ["corrected", "adjusted", "withdrawn", "only a manager", "too_old", "has room for"] {
    expect seen.has(it)
  }
}

test "corrections, and the statements that settle them, match a plain model" {
  set_time_limit(5m)
  seed = each(0..16)
  with_server(() => {
    plant = set_up("plant", opened: "2026-09-01", rate: 7_500, dock: 2)
    run(plant, u64(seed))
  })
}
