// These tests break the rules that no route ever breaks, since nothing else would notice if one
// were weakened. The rules that a request can break are tested in scenes/. The last two are about
// which cars are read, which no reply shows.
import ./correction { Change }
import ./customer { Terms }
import ./helpers/samples

const today = 100
const terms = Terms { free_days: 2, daily_rate_cents: 100 }

// Returns whether the rules let a user make this edit. Ann works for acme, which has a waiting car
// and two statements. `prepare` adds to those beforehand.
fn is_allowed(
  user_id: Str,
  rank: Int,
  make_edit: fn(edit State),
  on: Day = today,
  prepare: fn(edit State) = leave_alone,
) -> Bool {
  var before = State {}, account = Customer { name: "Acme", time_zone: "UTC", opened: 0, terms }
  account.sidings.get_or_insert("dock", Siding()).resize(0, 1)
  before.customers.put("acme", Private("acme", account))
  before.employers.put("ann", "acme")
  put_car(edit before, _ => {})
  put_statement(edit before, 0, 30)
  put_statement(edit before, 31, 58)
  prepare(edit before)

  var after = copy before, tx = saved_state.fake_tx(user_id, Moment.epoch() + 24h * on, rank)
  make_edit(edit after)
  saved_state.run_rules(before, after, edit tx)
  tx.broken_rule is none
}

fn leave_alone(edit _state: State) {}

fn put_car(edit state: State, log: fn(edit Stay)) {
  var stay = Stay("UP 1", terms, 90, 95)
  log(edit stay)
  state.stays.put(("acme", "1"), Private("acme", stay))
}

test "only a manager can change a customer or its users" {
  expect is_allowed("boss", manager_rank, state => state.employers.put("bo", "acme"))
  expect not is_allowed("cy", clerk_rank, state => state.employers.put("bo", "acme"))
  expect not is_allowed("cy", clerk_rank, state => state.customers.remove("acme"))
}

test "a customer is never removed, and a car has a customer" {
  expect not is_allowed("boss", manager_rank, state => state.customers.remove("acme"))
  stray = Private("bolt", Stay("UP 2", terms, 90, 95))
  expect not is_allowed("boss", manager_rank, state => state.stays.put(("bolt", "1"), stray))
}

fn edit_acme(edit state: State, change: fn(edit Customer)) {
  var account = state.customer(private_rows.read_as("acme")) else panic("acme exists")
  change(edit account)
  state.customers.put("acme", Private("acme", account))
}

test "a customer keeps its opening day and its sidings" {
  expect is_allowed("boss", manager_rank, state => edit_acme(edit state, it => it.name = "Acme 2"))
  expect not is_allowed("boss", manager_rank, state => edit_acme(edit state, it => it.opened = 1))
  expect not is_allowed(
    "boss",
    manager_rank,
    state => edit_acme(edit state, it => it.sidings.clear()),
  )
}

test "a customer can only order its own cars, as of today" {
  expect is_allowed("ann", 0, state => put_car(edit state, stay => stay.order(today, "dock")))
  expect not is_allowed("bo", 0, state => put_car(edit state, stay => stay.order(today, "dock")))
  expect not is_allowed("ann", 0, state => put_car(edit state, stay => stay.order(99, "dock")))
  expect not is_allowed("ann", 0, state => state.stays.remove(("acme", "1")))
  expect not is_allowed("ann", 0, state => put_car(edit state, stay => {
    stay.order(today, "dock")
    stay.deliver(today)
  }))
}

test "a customer can't take back or replace an order, even today's" {
  (sidings, is_fair): (List<Text>, Bool) =
    each(([], false), (["shed"], false), (["dock", "shed"], true))
  is_let_through = is_allowed(
    "ann",
    0,
    state => put_car(edit state, stay => for name in sidings { stay.order(today, name) }),
    prepare: state => {
      edit_acme(edit state, it => it.sidings.get_or_insert("shed", Siding()).resize(0, 1))
      put_car(edit state, stay => stay.order(today, "dock"))
    },
  )

  expect is_let_through == is_fair
}

test "a customer can't take a car past 100 orders in a day" {
  (user_id, rank, count, is_fair) =
    each(("ann", 0, 100, true), ("ann", 0, 101, false), ("cy", clerk_rank, 101, true))
  is_let_through = is_allowed(user_id, rank, state => {
    put_car(edit state, stay => for _ in 0..count { stay.order(today, "dock") })
  })

  expect is_let_through == is_fair
}

test "a customer can't send a car from an empty spot to a siding that has none to spare" {
  (user_id, rank, shed_size, is_fair) =
    each(("ann", 0, 0, false), ("ann", 0, 1, true), ("cy", clerk_rank, 0, true))
  is_let_through = is_allowed(
    user_id,
    rank,
    state => put_car(edit state, stay => for name in ["dock", "shed"] { stay.order(today, name) }),
    prepare: state => {
      edit_acme(edit state, it => it.sidings.get_or_insert("shed", Siding()).resize(0, shed_size))
      put_car(edit state, stay => stay.order(today, "dock"))
    },
  )

  expect is_let_through == is_fair
}

test "nothing opens a gap between a car's release and its missed pickups" {
  (released, missed_pickups, is_fair): (Day, List<Day>, Bool) = each(
    (92, [94, 95], true),
    (92, [94], true),
    (92, [92, 93, 94, 95], true),
    (92, [95], false),
    (92, [94, 95, 97], false),
    (91, [94, 95], false),
  )

  former = samples.saved_with(samples.car(90, 90, 90, 92), [94, 95])
  stay = samples.saved_with(samples.car(90, 90, 90, released), missed_pickups)
  is_let_through = is_allowed(
    "cy",
    clerk_rank,
    state => state.stays.put(("acme", "1"), Private("acme", stay)),
    prepare: state => state.stays.put(("acme", "1"), Private("acme", former)),
  )

  expect is_let_through == is_fair
}

test "a car arrives less than 365 days after it's shipped, unless it was saved with both dates" {
  former: (Day, Day)? = each(none, (-270, 95), (90, 95))
  (shipped, arrived): (Day, Day) = (each(calendar.first_day, -271, -270, -269, 94), each(94..=96))
  is_let_through = is_allowed(
    "cy",
    clerk_rank,
    state => state.stays.put(
      ("acme", "1"),
      Private("acme", samples.car(arrived, today, shipped: shipped)),
    ),
    prepare: state => match former {
      some(dates) =>
        state.stays.put(("acme", "1"), Private("acme", samples.car(dates.1, shipped: dates.0)))
      none => state.stays.remove(("acme", "1"))
    },
  )

  expect is_let_through == (shipped + 364 >= arrived or former == (shipped, arrived))
}

fn put_statement(
  edit state: State,
  first: Day,
  last: Day,
  brought_forward: Cents = 0,
  corrections_settled: Int = 0,
) {
  bill = Statement {
    first,
    last,
    entries: [],
    balance: balance.settle(0, brought_forward, 0),
    corrections_settled,
  }

  state.statements.put(("acme", last), Private("acme", bill))
}

test "only a manager can issue or withdraw a statement" {
  expect is_allowed("boss", manager_rank, state => put_statement(edit state, 59, 89))
  expect not is_allowed("cy", clerk_rank, state => put_statement(edit state, 59, 89))
  expect is_allowed("boss", manager_rank, state => state.statements.remove(("acme", 58)))
  expect not is_allowed("cy", clerk_rank, state => state.statements.remove(("acme", 58)))
}

test "each statement follows on from the one before, and is never edited" {
  expect not is_allowed("boss", manager_rank, state => put_statement(edit state, each(58, 60), 89))
  expect not is_allowed("boss", manager_rank, state => put_statement(edit state, 59, 89, 1))
  expect not is_allowed("boss", manager_rank, state => put_statement(edit state, 31, 58, 1))
  expect not is_allowed("boss", manager_rank, state => state.statements.remove(("acme", 30)))
}

test "a statement ends with its month, which has to be over" {
  expect not is_allowed("boss", manager_rank, state => put_statement(edit state, 59, each(88, 90)))
  expect is_allowed("boss", manager_rank, state => put_statement(edit state, 59, 89), on: 90)
  expect not is_allowed("boss", manager_rank, state => put_statement(edit state, 59, 89), on: 89)
}

fn acme_car(state: State) -> Stay? { state.stay(private_rows.read_as("acme"), "1") }

fn put_correction(edit state: State, number: Int, before: Stay?, after: Stay?) {
  changes: List<Change> = [Change { id: "1", before, after }]
  record = Correction { id: "c", day: today, by: "cy", reason: "A typo", changes }
  state.corrections.put(("acme", number), Private("acme", record))
}

// Replaces the car's stay, and records that.
fn correct_car(edit state: State, stay: Stay, number: Int = 0) {
  put_correction(edit state, number, acme_car(state), stay)
  state.stays.put(("acme", "1"), Private("acme", stay))
}

fn correct_arrival(edit state: State, arrived: Day, number: Int = 0) {
  correct_car(edit state, Stay("UP 1", terms, 0, arrived), number)
}

fn record_no_change(edit state: State) {
  put_correction(edit state, 0, acme_car(state), acme_car(state))
}

test "only staff can make a correction, which comes next and says what happened" {
  expect is_allowed("cy", clerk_rank, state => correct_arrival(edit state, 96))
  expect not is_allowed("cy", clerk_rank, state => correct_arrival(edit state, 96, each(-1, 1)))
  expect is_allowed("cy", clerk_rank, record_no_change)
  expect not is_allowed("ann", 0, record_no_change)
  expect not is_allowed(
    "cy",
    clerk_rank,
    state => put_correction(edit state, 0, none, acme_car(state)),
  )
  expect not is_allowed(
    "cy",
    clerk_rank,
    state => put_correction(edit state, 0, acme_car(state), none),
  )
}

test "a correction is never edited or removed" {
  expect not is_allowed(
    "boss",
    manager_rank,
    state => if each(false, true) {
      state.corrections.remove(("acme", 0))
    } else {
      correct_arrival(edit state, 97)
    },
    prepare: state => correct_arrival(edit state, 96),
  )
}

fn passing_stay(car: Str, arrived: Day, released: Day?) -> Stay {
  var stay = Stay(car, terms, 0, arrived)
  if released is some(day) {
    stay.order(day, "dock")
    stay.deliver(day)
    stay.release(day)
  }

  stay
}

// March is days 59 to 89, and April is 90 to 119. The other cars are all in April, and today is in
// May.
test "a correction leaves no month with over 10,000 cars, whatever later months have" {
  (others, former, arrived, released, is_fair): (Int, Day?, Day, Day?, Bool) = each(
    (10_000, none, 60, 89, true),
    (10_000, none, 120, none, true),
    (10_000, none, 60, 90, false),
    (10_000, none, 119, 120, false),
    (10_000, none, 60, none, false),
    (10_000, 60, 60, 90, false),
    (9_999, none, 60, none, true),
    (9_999, 95, 96, 97, true),
  )

  is_let_through = is_allowed(
    "cy",
    clerk_rank,
    state => correct_car(edit state, passing_stay("UP 1", arrived, released)),
    on: 125,
    prepare: state => {
      state.stays.remove(("acme", "1"))
      if former is some(day) {
        state.stays.put(("acme", "1"), Private("acme", passing_stay("UP 1", day, day)))
      }

      for at in 0..others {
        day: Day = if at % 2 == 0 { 90 } else { 119 }
        state.stays.put(("acme", "BN {at}"), Private("acme", passing_stay("BN {at}", day, day)))
      }
    },
  )

  expect is_let_through == is_fair
}

// Days 0 to 30 are billed, and so are the three months through day 119.
test "a billed day changes only by a manager's correction, in the last three issued months" {
  (rank, is_recorded, arrived, is_fair): (Int, Bool, Day, Bool) = each(
    (manager_rank, true, 31, true),
    (manager_rank, true, 30, false),
    (manager_rank, false, 31, false),
    (clerk_rank, true, 31, false),
  )

  is_let_through = is_allowed(
    "boss",
    rank,
    state => {
      correct_arrival(edit state, arrived, number: 1)
      if not is_recorded { state.corrections.remove(("acme", 1)) }
    },
    on: 125,
    prepare: state => {
      record_no_change(edit state)
      put_statement(edit state, 59, 89)
      put_statement(edit state, 90, 119)
    },
  )

  expect is_let_through == is_fair
}

test "a correction covers only the stays that it lists" {
  expect not is_allowed("boss", manager_rank, state => {
    correct_arrival(edit state, 40)
    state.stays.put(("acme", "2"), Private("acme", Stay("UP 2", terms, 0, 40)))
  })
}

test "a statement settles every correction so far" {
  count = each(0, 1, 2)
  is_let_through = is_allowed(
    "boss",
    manager_rank,
    state => put_statement(edit state, 59, 89, corrections_settled: count),
    prepare: record_no_change,
  )

  expect is_let_through == (count == 1)
}

// A stay for each of two customers. Its shipping day tells it from the others.
fn put_stay(edit state: State, number: Int, delivered: Day?, released: Day?, left: Day? = none) {
  stay = samples.car(0, 0, delivered, released, left, shipped: -number)
  for code in ["acme", "acme-2"] { state.stays.put((code, "{number}"), Private(code, stay)) }
}

fn numbers_on_sidings(state: State, periods: [Period]) -> List<Int> {
  state.stays_on_sidings(private_rows.read_as("acme"), periods).map(stay => -stay.shipped).sorted()
}

test "each car that was on a siding is read once, and no other unless it had just left" (
  stays: List<(u8, u8, u8)>,
  spans: List<(u8, u8)>,
) {
  var state = State {}
  for number, (day, held, left) in stays {
    released = Int(day) + held
    put_stay(edit state, number, day, released, if left > 0 { released + left % 4 } else { none })
  }

  periods =
    spans.first_items(4).map(((day, more)) => Period { first: day, last: Int(day) + more % 8 })
  numbers = numbers_on_sidings(state, periods)
  for number, (day, held, left) in stays {
    length = Int(held) + left % 4
    times_read = numbers.count(it => it == number)
    if periods.any(it => day <= it.last and it.first <= day + length) {
      expect times_read == 1
    } else {
      expect times_read <= Int(periods.any(it => day <= it.last and it.first <= day + 2 * length))
    }
  }
}

test "the cars that are read for two days years apart don't include the years between" {
  var state = State {}
  for day in 1..1_000 { put_stay(edit state, day, day, day + 1) }
  put_stay(edit state, 1_000, 1, 999)
  put_stay(edit state, 1_001, 500, none)
  put_stay(edit state, 1_002, 950, none)
  put_stay(edit state, 1_003, none, none)
  expect numbers_on_sidings(state, [Period { first: 900, last: 900 }, Period { first: 9, last: 9 }])
    == [8, 9, 899, 900, 1_000, 1_001]
  expect numbers_on_sidings(state, []).is_empty()
}
