// Who may see which customer. Staff see them all, and anyone else sees only the one they work for.
// Which role a route needs is in its handler's first parameter, and again in `State.rules`.
import error
import server/http { SignedIn }
import server/private_rows { Private, Reader }
import server/verbs { HasRole }
import ./balance { Cents }
import ./calendar { Day }
import ./correction { Correction }
import ./customer { Customer }
import ./state { State, clerk_rank, manager_rank, max_daily_orders, open }
import ./statement { Records, Statement }
import ./stay { Stay }
import ./timesheet
import ./yard { Yard }

pub type Clerk = HasRole<Text, clerk_rank>
pub type Manager = HasRole<Text, manager_rank>

// Someone who has been let in to one customer's rows.
pub check Viewer { reader: Reader, role: Int }

pub fn may_see(state: State, caller: SignedIn<Text>, code: Str) -> Bool {
  caller.role >= clerk_rank or (state.employers.get(caller.id) is some(own) and own == code)
}

// Someone else's customer gets 404, as if it didn't exist.
pub fn viewer_for(state: State, caller: SignedIn<Text>, code: Str) -> Viewer {
  claim if succeeds {
    result.reader.owner == code
      and (caller.role >= clerk_rank
        or (state.employers.get(caller.id) is some(own) and own == code))
  }

  if not may_see(state, caller, code) or not state.customers.has(code) { fail error.not_found() }
  Viewer { reader: private_rows.read_as(code), role: caller.role }
}

fn Viewer.is_staff(self) -> Bool { @role >= clerk_rank }

pub fn Viewer.code(self) -> Str { @reader.owner }

pub fn Viewer.open<T>(self, row: Private<T>) -> read T { open(@reader, row) }

pub fn Viewer.customer(self, state: State) -> Customer {
  state.customer(@reader) else panic("a viewer's customer exists")
}

pub fn Viewer.stay(self, state: State, id: Str) -> Stay { error.found(state.stay(@reader, id)) }

pub fn Viewer.issued(self, state: State, last: Day) -> Statement? { state.statement(@reader, last) }

pub fn Viewer.first_open_day(self, state: State) -> Day { state.first_open_day(@reader) }

pub fn Viewer.unused_credit(self, state: State) -> Cents { state.unused_credit(@reader) }

pub fn Viewer.statements_to_rework(self, state: State) -> List<Statement> {
  state.statements_to_rework(@reader)
}

// What's needed to work out the statements from `first` through `last`. A car that was there then
// may have arrived earlier, and its free time and credit depend on the cars that were there with
// it. So a second read adds those that left before `first`, back to the earliest such arrival.
pub fn Viewer.records_between(self, state: State, first: Day, last: Day) -> Records {
  var found = state.stays_between(@reader, first, last)
  start = found.stays.map(stay => stay.arrived).min() else last
  end = min(last, found.stays.map(stay => stay.last_day()).max() else last)
  if start < first {
    found.append(state.stays_between(@reader, start, end, gone_by: first - 1))
  }

  Records(@customer(state).sidings, take found.ids, take found.stays, start, end)
}

// How to find the cars that were on the sidings while some stays waited. The clocks come out the
// same, but speed needs both. One scan reads every car since the first wait, which a search mustn't
// do, since one car's stays can be years apart. Looking around each wait skips those years. But it
// takes 23 lookups for each wait, and also reads cars that had just left, so it can make a
// customer's own pages several times slower.
pub type Lookup = one_scan | around_each_wait

// A yard that's good only for these stays' own clocks, which depend on other cars only while they
// waited outside.
pub fn Viewer.yard_for_clocks(
  self,
  state: State,
  stays: [Stay],
  today: Day,
  lookup: Lookup,
) -> Yard {
  waits = stays.filter_map(stay => timesheet.days_waiting(stay, today))
  first = waits.map(wait => wait.first).min() else today
  last = waits.map(wait => wait.last).max() else today
  others: List<Stay> = match lookup {
    :one_scan if waits.is_empty() => []
    :one_scan => state.stays_between(@reader, first, last).stays
    :around_each_wait => state.stays_on_sidings(@reader, waits)
  }

  Yard(@customer(state).sidings, others, first, last)
}

// An earlier order would excuse days that have passed, so only the railroad can log one.
pub fn Viewer.permit_order_on(self, day: Day, today: Day) {
  if day != today and not @is_staff() {
    fail error.forbidden("only staff can log an order for an earlier day", code: "backdated")
  }
}

// A day is judged by its last order, so a customer could otherwise keep a car from being delivered
// all day, send it back at night, and have the day excused. `new` hasn't been saved yet.
pub fn Viewer.permit_redirect(self, state: State, former: Stay, new: Stay, today: Day) {
  if not @is_staff()
      and state.gives_up_spot_for(@reader, former, new, today) is some(name)
      and state.spare_spots(@reader, name, today) < 1 {
    fail error.conflict(
      "the car's siding has an empty spot, and that one has none to spare",
      code: "no_room",
    )
  }
}

// Every order is kept, so a customer could otherwise grow a car's log without end.
pub fn Viewer.permit_order_count(self, new: Stay, today: Day) {
  if not @is_staff() and new.order_count_on(today) > max_daily_orders {
    fail error.conflict(
      "the car already has {max_daily_orders} orders today",
      code: "too_many_orders",
    )
  }
}

pub fn Viewer.permit_correction(self, state: State, record: Correction) {
  changed_from = record.first_change() else return
  if changed_from < @first_open_day(state) and @role < manager_rank {
    fail error.forbidden("only a manager can correct a day that has been billed")
  }

  if changed_from < state.first_correctable_day(@reader) {
    fail error.conflict("a correction reaches only the last three issued months", code: "too_old")
  }
}
