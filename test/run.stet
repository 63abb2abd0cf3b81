// Runs the largest month that a customer may have through the built server: 200 sidings, and 10,000
// cars that are all there on each of its 31 days.
import exec
import json { Json }
import settings
import tasks
import web

const car_count = 10_000
const siding_count = 200

data Session is Json { token: Text }
data Car is Json { id: Text }
data Cars is Json { items: List<Car> }
data Statement is Json { due_cents: Int, cars: List<Car> = [] }

// Starts the server, and waits until it says that it's ready.
fn start() -> exec.Child {
  program = settings.program("PROGRAM") else panic("PROGRAM isn't set")
  options = exec.Start {
    output: :pipe,
    error: :inherit,
    overrides: exec.any_environment(),
    settings: [
      exec.EnvVar { name: "MANAGER_NAME", value: "boss" },
      exec.EnvVar { name: "MANAGER_PASSWORD", value: "a long password" },
    ],
  }

  :started(server) = exec.start(program, options) else panic("the server didn't start")
  if Exec.stream(server, :output)?.next() is none { panic("the server didn't start") }
  server
}

fn arrival(number: Int) -> Text {
  shipped = if number == 0 { "2025-12-20" } else { "2025-12-21" }
  json.object().put("car", "UP {number}").put("shipped", shipped).put("date", "2026-01-01").finish()
}

// Half of the cars fill the sidings on the day that they arrive, and the others wait outside.
fn fill_yard(api: web.Client) {
  _ = api.post_json<json.RawJson>(
    "/customers",
    `{"code":"acme","name":"Acme","time_zone":"UTC","opened":"2026-01-01","free_days":2,"daily_rate_cents":100}`,
  )

  for number in 0..siding_count {
    size =
      json.object().put("capacity", car_count / siding_count / 2).put("date", "2026-01-01").finish()
    _ = api.request("/customers/acme/sidings/s{number}", web.Request {
      method: "PUT",
      body: :json(size),
    })
  }

  _ = tasks.map_index(car_count, max_tasks: 32, number => {
    id = api.post_json<Car>("/customers/acme/cars", arrival(number)).id
    order = json.object().put("siding", "s{number % siding_count}").put("date", "2026-01-01")
    _ = api.post_json<Car>("/customers/acme/cars/{id}/orders", order.finish())
    if number < car_count / 2 {
      _ = api.post_json<Car>("/customers/acme/cars/{id}/delivery", `{"date":"2026-01-01"}`)
    }
  })

  one_more = web.Request { method: "POST", body: :json(arrival(car_count)) }
  if not (api.send("/customers/acme/cars", one_more) is :response(reply) and reply.status == 409) {
    panic("a car over the limit wasn't refused")
  }
}

// Each car is charged for 28 days, and each but the first earns a day's credit.
const due_cents = (car_count * 28 - (car_count - 1)) * 100

fn check_january(api: web.Client) {
  reply = api.request("/customers/acme/statements/2026-01", web.Request { max_body: 100 << 20 })
  statement = json.decode<Statement>(reply.body)
  if statement.due_cents != due_cents or statement.cars.size != car_count {
    panic("the statement is wrong")
  }
}

fn timed<E>(what: Str, work: fn() fails E) {
  began = Clock.monotonic()
  work()
  Console.print("{what}: {Clock.monotonic() - began}")
}

fn main() {
  url = settings.url("URL") else panic("URL isn't set")
  var api = web.Client { site: web.site(url) }, server = start()
  token = api.post_json<Session>("/login", `{"name":"boss","password":"a long password"}`).token
  api.auth = web.bearer_from_secret(copy token, url)

  timed("log", () => fill_yard(api))
  timed("list", () => {
    if api.get_json<Cars>("/customers/acme/cars?limit=200").items.size != 200 {
      panic("the page is short")
    }
  })

  timed("draft", () => check_january(api))
  timed("draft after a year of unissued months", () => {
    reply = api.request("/customers/acme/statements/2026-12", web.Request { max_body: 100 << 20 })
    if json.decode<Statement>(reply.body).due_cents != car_count * 31 * 100 {
      panic("December is wrong")
    }
  })

  timed("issue", () => {
    issued = api.post_json<Statement>("/customers/acme/statements/2026-01", "\{}")
    if issued.due_cents != due_cents { panic("the wrong amount was billed") }
  })

  // It's really on the disk.
  _ = exec.stop(server, :kill, 0s)
  server = start()
  timed("read after a crash", () => check_january(api))
  if exec.stop(server, :term, 10s) is not :exited(0) { panic("the server didn't stop cleanly") }
}
