// The routes for monthly statements.
import error
import format { Flat }
import json { Json }
import time { Date, YearMonth }
import server/http { Created, Reply, Request, Response, SignedIn }
import server/private_rows { Private }
import server/verbs { Verbs }
import ./access { Manager, Viewer }
import ./adjustment { Adjustment, DayChange, Totals }
import ./balance { Balance }
import ./bunching { Cause }
import ./calendar { Day, date_of }
import ./paging { Page, Wanted }
import ./replies { DayReply, day_reply }
import ./settlement
import ./state { State, database }
import ./statement { Entry, Statement }

pub fn add_routes(edit router: http.Router<Text>) {
  router.read("GET /customers/:code/statements", list_statements)
  router.write("DELETE /customers/:code/statements/:month", withdraw)

  // The largest month has 310,000 days, and is about 50 MB of JSON. Adjustments that replace every
  // car in three such months bring a statement to about 300 MB.
  router.with(http.Options { cpu: 5s, memory: 1 << 30 }, group => {
    group.read("GET /customers/:code/statements/:month", show_statement)
    group.write("POST /customers/:code/statements/:month", issue)
  })
}

data CreditReply { date: Date, reason: Cause, days: Int, cents: Int, explanation: Text }

data EntryReply {
  id: Text,
  car: Text,
  daily_rate_cents: Int,
  free_days: Int,
  excused_days: Int,
  charged_days: Int,
  charges_cents: Int,
  days: List<DayReply>,
  credits: List<CreditReply>,
}

fn entry_reply(entry: Entry) -> EntryReply {
  EntryReply {
    id: entry.id,
    car: entry.car,
    daily_rate_cents: entry.daily_rate_cents,
    free_days: entry.days_that_are(:free),
    excused_days: entry.days_that_are(:excused),
    charged_days: entry.days_that_are(:charged),
    charges_cents: entry.charges_cents(),
    days: entry.lines.map(line => day_reply(line, entry.daily_rate_cents)),
    credits: entry.credits.map(credit => CreditReply {
      date: date_of(credit.day),
      reason: credit.cause,
      days: credit.days,
      cents: credit.days * entry.daily_rate_cents,
      explanation: credit.cause.explanation,
    }),
  }
}

data Summary is Json {
  customer: Text,
  month: YearMonth,
  through: Date,
  issued: Bool,
  balance: Flat<Balance>,
}

fn summary_of(code: Str, bill: Statement, issued: Bool) -> Summary {
  Summary {
    customer: code,
    month: date_of(bill.first).year_month(),
    through: date_of(bill.last),
    issued,
    balance: Flat(bill.balance),
  }
}

data DayChangeReply { date: Date, status: Str, reason: Str, cents: Int, explanation: Str? }

fn day_change_reply(change: DayChange) -> DayChangeReply {
  DayChangeReply {
    date: date_of(change.day),
    status: change.line?.status.name else "removed",
    reason: change.line?.reason.name else "removed",
    cents: change.cents,
    explanation: if change.line is some(line) { line.explanation() } else { none },
  }
}

data CarChangeReply { id: Text, car: Text, credit_cents: Int, days: List<DayChangeReply> }

data AdjustmentReply {
  month: YearMonth,
  totals: Flat<Totals>,
  cents: Int,
  cars: List<CarChangeReply>,
}

fn adjustment_reply(change: Adjustment) -> AdjustmentReply {
  AdjustmentReply {
    month: date_of(change.last).year_month(),
    totals: Flat(change.totals),
    cents: change.cents(),
    cars: change.cars.map(it => CarChangeReply {
      id: it.id,
      car: it.car,
      credit_cents: it.credit_cents,
      days: it.days.map(day_change_reply),
    }),
  }
}

data StatementReply is Json {
  summary: Flat<Summary>,
  cars: List<EntryReply>,
  adjustments: List<AdjustmentReply>,
}

fn reply_for(code: Str, bill: Statement, issued: Bool) -> StatementReply {
  StatementReply {
    summary: Flat(summary_of(code, bill, issued)),
    cars: bill.entries.map(entry_reply),
    adjustments: bill.adjustments.map(adjustment_reply),
  }
}

// Works out the statement for a month that hasn't been issued, and no further than today.
fn draft(state: State, viewer: Viewer, month: YearMonth, today: Day) -> Statement {
  since = viewer.first_open_day(state)
  last = min(month.last_day().day_number(), today)
  if last < max(since, month.first_day().day_number()) { fail error.not_found() }

  corrected = viewer.statements_to_rework(state)
  records = viewer.records_between(state, corrected.first()?.first else since, last)
  if corrected.is_empty() {
    statement.for_month(records, since, viewer.unused_credit(state), last)
  } else {
    settlement.for_month(records, corrected, since, last)
  }
}

fn show_statement(
  caller: SignedIn<Text>,
  request: Request,
  code: Str,
  month: YearMonth,
) -> Response {
  now = Clock.now()
  database.read(request, state => {
    viewer = access.viewer_for(state, caller, code)
    if viewer.issued(state, month.last_day().day_number()) is some(bill) {
      return http.json_of(200, reply_for(code, bill, issued: true))
    }

    bill = draft(state, viewer, month, viewer.customer(state).today(now))
    http.json_of(200, reply_for(code, bill, issued: false))
  })
}

// Lists those that have been issued, newest first.
fn list_statements(
  caller: SignedIn<Text>,
  request: Request,
  code: Str,
  wanted: Wanted,
) -> Page<Summary> {
  database.read(request, state => {
    viewer = access.viewer_for(state, caller, code)
    rows = state.statements.all().under(code).reversed()
    page = rows.page(
      wanted.from,
      wanted.limit,
      (_, row) => summary_of(code, viewer.open(row), issued: true),
    )
    Page { items: page.items, next: page.next }
  })
}

// Makes a month's statement final, with its adjustments. From then on, only a manager's correction
// can change its days.
fn issue(manager: Manager, request: Request, code: Str, month: YearMonth) -> Response {
  database.write(request, manager.caller, (state, tx) => {
    viewer = access.viewer_for(state, manager.caller, code)
    (last, today) = (month.last_day().day_number(), viewer.customer(state).today(tx.now))
    if state.statements.has((code, last)) {
      fail error.conflict("that statement has been issued", code: "already_issued")
    }

    if today <= last {
      fail error.conflict("that month hasn't ended", code: "month_not_over")
    }

    if viewer.first_open_day(state) < month.first_day().day_number() {
      fail error.conflict("issue the earlier months' statements first", code: "out_of_order")
    }

    var bill = draft(state, viewer, month, today)
    bill.corrections_settled = state.correction_count(code)
    response = Created(summary_of(code, bill, issued: true)).respond()
    state.statements.insert((code, last), Private(code, bill))
    response
  })
}

// Reopens the last month that was issued. The corrections that it settled are then unsettled again.
fn withdraw(manager: Manager, request: Request, code: Str, month: YearMonth) -> Response {
  database.write(request, manager.caller, (state, _) => {
    viewer = access.viewer_for(state, manager.caller, code)
    last = month.last_day().day_number()
    if not state.statements.has((code, last)) { fail error.not_found() }
    if viewer.first_open_day(state) != last + 1 {
      fail error.conflict("withdraw the later months' statements first", code: "not_latest")
    }

    state.statements.remove((code, last))
    http.empty(204)
  })
}
