// The routes for monthly statements.
import error
import format { Flat }
import json { Json }
import time { Date, YearMonth }
import server/http { Request, SignedIn }
import server/verbs { Verbs }
import ./access { Viewer }
import ./balance { Balance }
import ./bunching { Cause }
import ./calendar { Day, date_of }
import ./clock_routes { DayReply }
import ./state { State, database }
import ./statement { Entry, Statement }

pub fn add_routes(edit router: http.Router<Text>) {
  router.read("GET /customers/:code/statements/:month", show_statement)
}

data CreditReply { date: Date, reason: Cause, days: Int, cents: Int, explanation: Text }

data EntryReply {
  id: Text,
  car: Text,
  daily_rate_cents: Int,
  free_days: Int,
  excused_days: Int,
  charged_days: Int,
  charges_cents: Int,
  days: List<DayReply>,
  credits: List<CreditReply>,
}

fn entry_reply(entry: Entry) -> EntryReply {
  EntryReply {
    id: entry.id,
    car: entry.car,
    daily_rate_cents: entry.daily_rate_cents,
    free_days: entry.days_that_are(:free),
    excused_days: entry.days_that_are(:excused),
    charged_days: entry.days_that_are(:charged),
    charges_cents: entry.charges_cents(),
    days: entry.lines.map(line => clock_routes.day_reply(line, entry.daily_rate_cents)),
    credits: entry.credits.map(credit => CreditReply {
      date: date_of(credit.day),
      reason: credit.cause,
      days: credit.days,
      cents: credit.days * entry.daily_rate_cents,
      explanation: credit.cause.explanation,
    }),
  }
}

data StatementReply is Json {
  customer: Text,
  month: YearMonth,
  through: Date,
  balance: Flat<Balance>,
  cars: List<EntryReply>,
}

fn reply_for(code: Str, bill: Statement) -> StatementReply {
  StatementReply {
    customer: code,
    month: date_of(bill.first).year_month(),
    through: date_of(bill.last),
    balance: Flat(bill.balance),
    cars: bill.entries.map(entry_reply),
  }
}

// Works out a month's statement from the log as it stands, and no further than today.
fn draft(state: State, viewer: Viewer, month: YearMonth, today: Day) -> Statement {
  since = viewer.customer(state).opened
  last = min(month.last_day().day_number(), today)
  if last < max(since, month.first_day().day_number()) { fail error.not_found() }

  (_, stays) = viewer.visits_between(state, since, last)
  statement.for_month(viewer.records_for(state, stays, last), since, 0, last)
}

fn show_statement(
  caller: SignedIn<Text>,
  request: Request,
  code: Str,
  month: YearMonth,
) -> StatementReply {
  now = Clock.now()
  database.read(request, state => {
    viewer = access.viewer_for(state, caller, code)
    reply_for(code, draft(state, viewer, month, viewer.customer(state).today(now)))
  })
}
