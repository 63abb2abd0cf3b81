// Sends weeks of random requests to the server and to a plain model, and compares the two.
import json
import random { Rng }
import time { Date, YearMonth }
import server/scenarios { wait }
import ../helpers/model { Bill, Log }
import ../helpers/model_checks { check_finding, check_log, take_step }
import ../helpers/model_log { Books, Edit, Step, opened, shifted }
import ../helpers/steps { Cast, set_up }
import ../main { with_server }

with scenarios

// Mostly picks a car that the edit makes sense for, and otherwise any.
fn pick_edit(edit rng: Rng, books: Books, what: Edit, siding: Str, date: Date) -> Step {
  steps = books.log.items.map(
    car => (
      car,
      match what {
        :undo_order => rng.choice(car.orders)?.date else date
        :undo_missed_pickup => rng.choice(car.missed_pickups) else date
        else => date
      },
    )
  )

  sensible = steps.filter(((car, day)) => model_log.edited(car, what, siding, day) is not none)
  choices = if rng.below(4) == 0 { steps[..] } else { sensible.last_items(6) }
  (car, day) = rng.choice(choices) else return :change("none", what, siding, date)
  :change(car.id, what, siding, day)
}

// Something to send on `day`, which may be about an earlier one.
fn pick_step(edit rng: Rng, books: Books, day: Date, free_days: Int) -> Step {
  date = shifted(day, if rng.below(6) == 0 { -rng.below(8) } else { 0 })
  siding = if rng.below(4) == 0 { "shed" } else { "dock" }
  month = shifted(day, -day.day).year_month()
  what: Edit = match rng.below(56) {
    0..=7 => return :arrive("UP {rng.below(200)}", shifted(opened, rng.below(5)), date)
    8..=17 => :order
    18..=25 => :deliver
    26..=32 => :release
    33..=37 => :miss_pickup
    38..=45 => Edit.all[4 + rng.below(4)]
    46 => return :remove(rng.choice(books.log.items.last_items(12))?.id else "none")
    47..=48 => return :resize(siding, rng.below(6), date)
    49 => return :set_terms(free_days + rng.below(4), 1 + rng.below(99))
    50..=52 => return :issue(min(month, books.first_open.year_month()))
    else => return :withdraw(if rng.below(3) == 0 { opened.year_month() } else { month })
  }

  pick_edit(edit rng, books, what, siding, date)
}

// The model works out every month afresh, so this also shows that billed days stayed as they were.
fn check_statements(acme: Cast, books: Books, last: Date) {
  var credit = 0
  for month in opened.year_month().through(last.year_month()) {
    expected = books.log.bill(month.first_day(), min(month.last_day(), last), credit)
    reply = acme.statement("{month}")
    expect json.decode<Bill>(reply.body) == expected
    expect reply.json_at("issued") == "{month.first_day() < books.first_open}"
    credit = expected.credit_carried_forward_cents
  }
}

// Reads a list of cars a few at a time, since each page looks only as far back as its own cars do.
fn listed_clocks(acme: Cast, all: Bool) -> List<model.Clock> {
  var clocks = List<model.Clock>(), from = ""
  loop {
    page = acme.buyer.get("{acme.path}/cars?all={all}&limit=7&from={from}")
    clocks.append(json.decode<List<model.Clock>>(page.json_at("items")))
    if page.json_at("next") == "null" { return clocks }
    from = page.text_at("next")
  }
}

fn check_clocks(acme: Cast, log: Log, today: Date) {
  for car in log.items {
    expect json.decode<model.Clock>(acme.buyer.get("{acme.path}/cars/{car.id}").body)
      == log.clock(car, car.arrived, today)
  }

  for all in [true, false] {
    cars = log.items.filter(car => all or car.released is none)
    expect listed_clocks(acme, all) == cars.map(car => log.clock(car, today, today))
  }

  check_finding(acme, log, today)
}

fn kind_of(step: Step) -> Str {
  match step {
    :arrive(..) => "arrive"
    :change(_, what, ..) => what.name
    :own_order(..) => "own_order"
    :remove(_) => "remove"
    :resize(..) => "resize"
    :set_terms(..) => "set_terms"
    :issue(_) => "issue"
    :withdraw(_) => "withdraw"
  }
}

// Goes from January 20 through March 8. Some events are logged late, some are taken back, and many
// are refused. The scene starts on March 1, and from then on its clock keeps pace with the log.
fn run(acme: Cast, seed: u64) {
  var rng = random.new(seed), books = Books {}, today = Date { year: 2027, month: 3, day: 1 }
  var accepted = Map<Text, Int>()
  expect take_step(acme, edit books, :resize("dock", 1 + Int(seed % 6), opened), today)

  // Only a customer with a lot of free time is charged so little that credit is carried forward.
  free_days = [0, 0, 6, 30][Int(seed / 6 % 4)]
  expect take_step(acme, edit books, :set_terms(free_days + 2, 50), today)

  for day in shifted(opened, 19).through(shifted(today, 7)) {
    if day > today {
      wait(24h)
      today = day
    }

    for _ in 0..12 {
      step = pick_step(edit rng, books, day, free_days)
      if not take_step(acme, edit books, step, today) { continue }
      accepted.increment(kind_of(step))
      if step is :issue(month) { check_statements(acme, books, month.last_day()) }
    }

    // A customer can only order as of today.
    if day == today {
      for car in books.log.items.filter(it => it.delivered is none).last_items(3) {
        step: Step = :own_order(car.id, if rng.below(2) == 0 { "shed" } else { "dock" })
        if take_step(acme, edit books, step, today) { accepted.increment(kind_of(step)) }
      }
    }

    if day == today and day.day % 3 == 2 { check_clocks(acme, books.log, today) }
  }

  check_log(acme, books)
  check_statements(acme, books, today)

  // A run that never got a kind of request through would show nothing about it.
  expect accepted.size == Edit.all.size + 7 and accepted["issue"] >= 3
}

test "a busy yard's log, refusals, clocks and statements match a plain model" {
  set_time_limit(5m)
  seed = each(0..24)
  with_server(() => {
    acme = set_up("acme", opened: "2027-01-01", rate: 10_000)
    run(acme, u64(seed))
  })
}
