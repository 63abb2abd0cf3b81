// The routes for customers, their terms and their sidings.
import error
import json { Json }
import time { Date }
import server/http { Created, Reply, Request, Response, SignedIn }
import server/private_rows { Private }
import server/verbs { Verbs }
import ./access { Clerk, Manager }
import ./calendar { ZoneName, date_of }
import ./customer { Code, Customer, FreeDays, Name, RateCents, Terms }
import ./paging { Page, Wanted }
import ./siding { Capacity, Siding }
import ./state { database }

pub fn add_routes(edit router: http.Router<Text>) {
  router.write("POST /customers", add_customer)
  router.read("GET /customers", list_customers)
  router.read("GET /customers/:code", show_customer)
  router.write("PUT /customers/:code/terms", set_terms)
  router.write("PUT /customers/:code/sidings/:name", set_siding)
}

data SizeReply { from: Date, capacity: Int }
data SidingReply { name: Text, sizes: List<SizeReply> }

data CustomerReply is Json {
  code: Text,
  name: Text,
  time_zone: Text,
  opened: Date,
  free_days: Int,
  daily_rate_cents: Int,
  sidings: List<SidingReply>,
}

fn reply_for(code: Str, account: Customer) -> CustomerReply {
  CustomerReply {
    code,
    name: account.name,
    time_zone: account.time_zone,
    opened: date_of(account.opened),
    free_days: account.terms.free_days,
    daily_rate_cents: account.terms.daily_rate_cents,
    sidings: account.sidings.map((name, siding) => SidingReply {
      name,
      sizes: siding.resizings.map(it => SizeReply { from: date_of(it.day), capacity: it.capacity }),
    }),
  }
}

// A draft statement goes through every month since the account opened, so a mistyped year is
// refused.
type OpeningDate = Date where it.year >= 2000, "must be in 2000 or later"

data NewCustomer is Json {
  code: Code,
  name: Name,
  time_zone: ZoneName,
  opened: OpeningDate?,
  free_days: FreeDays,
  daily_rate_cents: RateCents,
}

fn add_customer(manager: Manager, request: Request, new: NewCustomer) -> Response {
  database.write(request, manager.caller, (state, tx) => {
    if state.customers.has(new.code) { fail error.conflict("that code is in use", code: "taken") }

    account = Customer {
      name: new.name,
      time_zone: new.time_zone,
      opened: calendar.day_or_today(new.opened, calendar.day_at(tx.now, new.time_zone)),
      terms: Terms { free_days: new.free_days, daily_rate_cents: new.daily_rate_cents },
    }

    state.customers.insert(new.code, Private(new.code, account))
    Created(reply_for(new.code, account)).respond()
  })
}

fn list_customers(clerk: Clerk, request: Request, wanted: Wanted) -> Page<CustomerReply> {
  database.read(request, state => {
    page = state.customers.all().page(wanted.from, wanted.limit, (code, row) => {
      reply_for(code, access.viewer_for(state, clerk.caller, code).open(row))
    })

    Page { items: page.items, next: page.next }
  })
}

fn show_customer(caller: SignedIn<Text>, request: Request, code: Str) -> CustomerReply {
  database.read(request, state => {
    reply_for(code, access.viewer_for(state, caller, code).customer(state))
  })
}

data NewTerms is Json { free_days: FreeDays, daily_rate_cents: RateCents }

fn set_terms(manager: Manager, request: Request, code: Str, new: NewTerms) -> Response {
  database.write(request, manager.caller, (state, _) => {
    var account = access.viewer_for(state, manager.caller, code).customer(state)
    account.terms = Terms { free_days: new.free_days, daily_rate_cents: new.daily_rate_cents }
    state.customers.put(code, Private(code, account))
    http.json_of(200, reply_for(code, account))
  })
}

data NewSize is Json { capacity: Capacity, date: Date? }

// Builds a siding or resizes it. A capacity of 0 closes it.
fn set_siding(manager: Manager, request: Request, code: Str, name: Code, new: NewSize) -> Response {
  database.write(request, manager.caller, (state, tx) => {
    var account = access.viewer_for(state, manager.caller, code).customer(state)
    day = account.day_to_log(new.date, tx.now)
    account.sidings.get_or_insert(name, Siding()).resize(day, new.capacity)
    if account.sidings.size > customer.max_sidings {
      fail error.conflict("a customer may have 200 sidings", code: "too_many_sidings")
    }

    state.customers.put(code, Private(code, account))
    http.json_of(200, reply_for(code, account))
  })
}
