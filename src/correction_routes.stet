// The routes that correct several cars' logs at once, and list the corrections that were made.
import error
import json { Json }
import time { Date }
import server/http { Created, Reply, Request, Response, SignedIn }
import server/private_rows { Private }
import server/saved_state { Tx }
import server/verbs { Verbs }
import ./access { Clerk, Viewer }
import ./calendar { date_of }
import ./car_number
import ./correction { Change, Correction }
import ./customer { Code, Customer, Terms }
import ./paging { Page, Wanted }
import ./replies { CarReply, car_reply }
import ./state { State, database }
import ./stay { Order, Stay }

pub fn add_routes(edit router: http.Router<Text>) {
  router.read("GET /customers/:code/corrections", list_corrections)

  // This is room for 50 cars that were each redirected every day for a year, or 25 with `was`.
  router.with(http.Options { max_body: 2 << 20, cpu: 5s }, group => {
    group.write("POST /customers/:code/corrections", correct)
  })
}

data ChangeReply { before: CarReply?, after: CarReply? }
ChangeReply is Json { writes_null = true }

data CorrectionReply is Json {
  id: Text,
  date: Date,
  by: Text,
  reason: Text,
  cars: List<ChangeReply>,
}

fn reply_for(record: Correction) -> CorrectionReply {
  CorrectionReply {
    id: record.id,
    date: date_of(record.day),
    by: record.by,
    reason: record.reason,
    cars: record.changes.map(change => ChangeReply {
      before: change.before.map(stay => car_reply(change.id, stay)),
      after: change.after.map(stay => car_reply(change.id, stay)),
    }),
  }
}

// Newest first.
fn list_corrections(
  caller: SignedIn<Text>,
  request: Request,
  code: Str,
  wanted: Wanted,
) -> Page<CorrectionReply> {
  database.read(request, state => {
    viewer = access.viewer_for(state, caller, code)
    rows = state.corrections.all().under(code).reversed()
    page = rows.page(wanted.from, wanted.limit, (_, row) => reply_for(viewer.open(row)))
    Page { items: page.items, next: page.next }
  })
}

data SentOrder { date: Date, siding: Code }

data CarLog {
  shipped: Date,
  arrived: Date,
  orders: List<SentOrder> = [],
  delivered: Date?,
  released: Date?,
  missed_pickups: List<Date> = [],
}

// A change as the body has it, with the fields of all three kinds. It's only read to make an
// `Edit`.
data SentChange {
  id: Text? = none,
  car: Text? = none,
  remove: Bool = false,
  was: CarLog? = none,
  shipped: Date? = none,
  arrived: Date? = none,
  orders: List<SentOrder> = [],
  delivered: Date? = none,
  released: Date? = none,
  missed_pickups: List<Date> = [],
}

type CorrectionReason = Text where 1 <= it.char_count() <= 200, "must be 1 to 200 characters"
type SentChanges = List<SentChange> where 1 <= it.size <= 50, "must have 1 to 50 changes"

data NewCorrection is Json { reason: CorrectionReason, cars: SentChanges }

// A change that's well formed. `was` is the stay's log, as the sender read it.
type Edit =
  | replace(id: Text, was: CarLog?, log: CarLog)
  | add(car: Text, log: CarLog)
  | remove(id: Text, was: CarLog?)

fn SentChange.log(self) -> CarLog {
  CarLog {
    shipped: error.check_field("shipped", @shipped, "is needed"),
    arrived: error.check_field("arrived", @arrived, "is needed"),
    orders: @orders,
    delivered: @delivered,
    released: @released,
    missed_pickups: @missed_pickups,
  }
}

fn SentChange.to_edit(self) -> Edit {
  match (@id, @car, @remove) {
    (some(id), none, false) => :replace(id, @was, @log())
    (none, some(car), false) if @was is none => :add(car_number.checked(car), @log())
    (some(id), none, true) if self == SentChange { id, remove: true, was: @was } =>
      :remove(id, @was)
    else =>
      fail error.bad_request("a change is an id and a log, a car and a log, or an id to remove")
  }
}

// A forgotten stay has no id yet.
fn Edit.id(self) -> Text? {
  match self {
    :replace(id, _, _) | :remove(id, _) => id
    :add(..) => none
  }
}

fn SentOrder.to_order(self) -> Order { Order { day: @date.day_number(), siding: @siding } }

fn CarLog.is_log_of(self, stay: Stay) -> Bool {
  // A new kind of event won't compile until it's listed here.
  Stay {
    car: _,
    terms: _,
    shipped,
    arrived,
    orders,
    delivered,
    released,
    missed_pickups: missed_pickups,
  } = stay

  @shipped == date_of(shipped)
    and @arrived == date_of(arrived)
    and @orders.map(sent => sent.to_order()) == orders
    and @delivered == delivered.map(date_of)
    and @released == released.map(date_of)
    and Set.of(@missed_pickups) == Set.of(missed_pickups.map(date_of))
}

// Fails if the stay's log has changed since the sender read it.
fn Edit.check_current(self, state: State, viewer: Viewer) {
  (:replace(id, some(was), _) | :remove(id, some(was))) = self else return
  stay = viewer.stay(state, id)
  if not was.is_log_of(stay) {
    // A saved number has only letters, a space and digits, so it's safe in a reply or a log.
    fail error.conflict(
      error.any_text("the log of {stay.car} has changed since it was read"),
      code: "changed",
    )
  }
}

// Logs each event in turn. The orders of `former` were accepted before, and stand even if their
// sidings have since been closed for those days.
fn CarLog.to_stay(
  self,
  car: Str,
  terms: Terms,
  former: Stay?,
  account: Customer,
  now: Moment,
) -> Stay {
  var stay = Stay(car, terms, @shipped.day_number(), account.day_to_log(@arrived, now))
  stay.check_shipping(former)

  judged = Set.of(former?.orders else [])
  for sent in @orders {
    order = sent.to_order()
    if not judged.has(order) {
      account.check_open(order.siding, account.day_to_log(sent.date, now))
    }

    stay.order(order.day, order.siding)
  }

  if @delivered is some(date) { stay.deliver(account.day_to_log(date, now)) }
  if @released is some(date) { stay.release(account.day_to_log(date, now)) }
  stay.set_missed_pickups(@missed_pickups.map(date => account.day_to_log(date, now)), former)
  stay
}

fn Edit.to_change(self, state: State, viewer: Viewer, account: Customer, edit tx: Tx) -> Change {
  match self {
    :replace(id, _, log) => {
      former = viewer.stay(state, id)
      stay = log.to_stay(former.car, former.terms, former, account, tx.now)
      Change { id, before: former, after: stay }
    }
    :add(car, log) => {
      stay = log.to_stay(car, account.terms, none, account, tx.now)
      Change { id: tx.new_id(), before: none, after: stay }
    }
    :remove(id, _) => Change { id, before: viewer.stay(state, id), after: none }
  }
}

// `State.rules` judges the result, so a car may take a spot that a later change gives up.
fn correct(clerk: Clerk, request: Request, code: Str, new: NewCorrection) -> Response {
  edits = new.cars.map(sent => sent.to_edit())
  ids = edits.filter_map(it => it.id())
  error.check(Set.of(ids).size == ids.size, "a stay is listed twice")

  database.write(request, clerk.caller, (state, tx) => {
    viewer = access.viewer_for(state, clerk.caller, code)

    // Every `was` is compared before any new log is judged.
    for it in edits { it.check_current(state, viewer) }

    account = viewer.customer(state)
    changes = edits.map(it => it.to_change(state, viewer, account, edit tx))
    record = Correction {
      id: tx.new_id(),
      day: account.today(tx.now),
      by: (tx.members.get(tx.user_id) else panic("the caller is a member")).name,
      reason: new.reason,
      changes,
    }

    viewer.permit_correction(state, record)
    for change in record.changes {
      match change.after {
        some(stay) => state.stays.put((code, change.id), Private(code, stay))
        none => state.stays.remove((code, change.id))
      }
    }

    response = Created(reply_for(record)).respond()
    state.corrections.insert((code, state.correction_count(code)), Private(code, record))
    response
  })
}
