// Runs the largest month that a customer may have through the built server: 200 sidings, and 10,000
// cars that are all there on each of its 31 days. It then corrects three such months.
import exec
import json { Json }
import settings
import tasks
import web

const car_count = 10_000
const siding_count = 200

data Session is Json { token: Text }
data Car is Json { id: Text }
data Cars is Json { items: List<Car> }
data Stay { id: Text, free_days_left: Int }
data Found is Json { items: List<Stay>, total: Int }
data Adjustment { cars: List<Car> }

data Statement is Json {
  due_cents: Int,
  refund_cents: Int,
  cars: List<Car> = [],
  adjustments: List<Adjustment> = [],
}

// Starts the server, and waits until it says that it's ready.
fn start() -> exec.Child {
  program = settings.program("PROGRAM") else panic("PROGRAM isn't set")
  options = exec.Start {
    output: :pipe,
    error: :inherit,
    overrides: exec.any_environment(),
    settings: [
      exec.EnvVar { name: "MANAGER_NAME", value: "boss" },
      exec.EnvVar { name: "MANAGER_PASSWORD", value: "a long password" },
    ],
  }

  :started(server) = exec.start(program, options) else panic("the server didn't start")
  if Exec.stream(server, :output)?.next() is none { panic("the server didn't start") }
  server
}

fn shipped(number: Int) -> Str {
  if number == 0 { "2025-12-20" } else { "2025-12-21" }
}

fn arrival(number: Int) -> Text {
  json.object()
    .put("car", "UP {number}")
    .put("shipped", shipped(number))
    .put("date", "2026-01-01")
    .finish()
}

// Half of the cars fill the sidings on the day that they arrive, and the others wait outside.
// Returns their ids.
fn fill_yard(api: web.Client) -> List<Text> {
  _ = api.post_json<json.RawJson>(
    "/customers",
    `{"code":"acme","name":"Acme","time_zone":"UTC","opened":"2026-01-01","free_days":2,"daily_rate_cents":100}`,
  )

  for number in 0..siding_count {
    size =
      json.object().put("capacity", car_count / siding_count / 2).put("date", "2026-01-01").finish()
    _ = api.request("/customers/acme/sidings/s{number}", web.Request {
      method: "PUT",
      body: :json(size),
    })
  }

  ids = tasks.map_index(car_count, max_tasks: 32, number => {
    id = api.post_json<Car>("/customers/acme/cars", arrival(number)).id
    order = json.object().put("siding", "s{number % siding_count}").put("date", "2026-01-01")
    _ = api.post_json<Car>("/customers/acme/cars/{id}/orders", order.finish())
    if number < car_count / 2 {
      _ = api.post_json<Car>("/customers/acme/cars/{id}/delivery", `{"date":"2026-01-01"}`)
    }

    id
  })

  one_more = web.Request { method: "POST", body: :json(arrival(car_count)) }
  if not (api.send("/customers/acme/cars", one_more) is :response(reply) and reply.status == 409) {
    panic("a car over the limit wasn't refused")
  }

  ids
}

// Each car is charged for 28 days, and each but the first earns a day's credit.
const due_cents = (car_count * 28 - (car_count - 1)) * 100

fn check_january(api: web.Client) {
  reply = api.request("/customers/acme/statements/2026-01", web.Request { max_body: 100 << 20 })
  statement = json.decode<Statement>(reply.body)
  if statement.due_cents != due_cents or statement.cars.size != car_count {
    panic("the statement is wrong")
  }
}

// The last car has waited outside since January, so its clock depends on the cars on the sidings.
fn check_search(api: web.Client, ids: [Text], free_days_left: Int) {
  found = api.get_json<Found>("/cars/UP{car_count - 1}")
  if found != Found { items: [Stay { id: ids[car_count - 1], free_days_left }], total: 1 } {
    panic("the car that was found is wrong")
  }
}

data Order { date: Text, siding: Text }

data Change {
  id: Text,
  shipped: Text,
  arrived: Text = "2026-01-01",
  orders: List<Order>,
  delivered: Text = "2026-01-01",
  released: Text = "2026-01-01",
}

data Correction is Json { reason: Text, cars: List<Change> }

// One car on each siding turns out to have left at once, so every car that waited is excused.
fn correct_yard(api: web.Client, ids: [Text]) {
  for first in 0..siding_count by 50 {
    cars = List.filled_by(50, at => Change {
      id: ids[first + at],
      shipped: shipped(first + at),
      orders: [Order { date: "2026-01-01", siding: "s{first + at}" }],
    })

    body = json.encode(Correction { reason: "They left at once", cars })
    _ = api.post_json<Car>("/customers/acme/corrections", body)
  }

  forgotten =
    `{"reason":"One more","cars":[{"car":"BN 1","shipped":"2026-01-01","arrived":"2026-01-01"}]}`
  one_more = web.Request { method: "POST", body: :json(forgotten) }
  if not (api.send("/customers/acme/corrections", one_more) is :response(reply)
      and reply.status == 409) {
    panic("a forgotten stay over the limit wasn't refused")
  }
}

// Those cars get back what they were charged through March, and the others are charged for April.
const excused_count = siding_count + car_count / 2
const refund_cents = (excused_count * (28 + 28 + 31) - (car_count - excused_count) * 30) * 100

fn check_april(api: web.Client) {
  reply = api.request("/customers/acme/statements/2026-04", web.Request { max_body: 200 << 20 })
  statement = json.decode<Statement>(reply.body)
  if statement.refund_cents != refund_cents
      or statement.adjustments.map(it => it.cars.size) != List.filled(3, excused_count) {
    panic("the adjustments are wrong")
  }
}

// Each siding now has one empty spot, and 25 cars are waiting for it.
fn check_redirect(api: web.Client, ids: [Text]) {
  order = web.Request { method: "POST", body: :json(`{"siding":"s0"}`) }
  if not (api.send("/customers/acme/cars/{ids[car_count - 1]}/orders", order) is :response(reply)
      and reply.status == 409
      and reply.body.contains("no_room")) {
    panic("a redirect to a spot that others wait for wasn't refused")
  }
}

fn issue(api: web.Client, month: Str) -> Statement {
  api.post_json<Statement>("/customers/acme/statements/{month}", "\{}")
}

fn timed<E>(what: Str, work: fn() fails E) {
  began = Clock.monotonic()
  work()
  Console.print("{what}: {Clock.monotonic() - began}")
}

fn main() {
  url = settings.url("URL") else panic("URL isn't set")
  var api = web.Client { site: web.site(url) }, server = start()
  token = api.post_json<Session>("/login", `{"name":"boss","password":"a long password"}`).token
  api.auth = web.bearer_from_secret(copy token, url)

  var ids = List<Text>()
  timed("log", () => ids = fill_yard(api))
  timed("list", () => {
    if api.get_json<Cars>("/customers/acme/cars?limit=200").items.size != 200 {
      panic("the page is short")
    }
  })

  timed("find", () => check_search(api, ids, 0))
  timed("draft", () => check_january(api))
  timed("draft after a year of unissued months", () => {
    reply = api.request("/customers/acme/statements/2026-12", web.Request { max_body: 100 << 20 })
    if json.decode<Statement>(reply.body).due_cents != car_count * 31 * 100 {
      panic("December is wrong")
    }
  })

  timed("issue", () => {
    if issue(api, "2026-01").due_cents != due_cents { panic("the wrong amount was billed") }
  })

  for month in ["2026-02", "2026-03"] { _ = issue(api, month) }
  timed("correct", () => correct_yard(api, ids))
  timed("draft with adjustments", () => check_april(api))
  timed("issue with adjustments", () => {
    if issue(api, "2026-04").refund_cents != refund_cents { panic("the wrong amount was refunded") }
  })

  _ = api.post_json<json.RawJson>(
    "/users",
    `{"name":"ann","password":"her long password","role":"customer","customer":"acme"}`,
  )
  var buyer = web.Client { site: web.site(url) }
  session = buyer.post_json<Session>("/login", `{"name":"ann","password":"her long password"}`)
  buyer.auth = web.bearer_from_secret(copy session.token, url)

  // It's really on the disk.
  _ = exec.stop(server, :kill, 0s)
  server = start()
  timed("find after a crash", () => check_search(api, ids, 2))
  timed("redirect after a crash", () => check_redirect(buyer, ids))
  timed("read after a crash", () => check_january(api))
  timed("read adjustments after a crash", () => check_april(api))
  if exec.stop(server, :term, 10s) is not :exited(0) { panic("the server didn't stop cleanly") }
}
