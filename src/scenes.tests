// Steps that the scenes in main.tests share.
import json
import server/scenarios { Reply, TestClient, anonymous, as_user }

pub const manager_settings: List<Text> = ["MANAGER_NAME=boss", "MANAGER_PASSWORD=boss password"]

pub fn log_in(name: Str) -> TestClient {
  as_user(name)
    .with_login(anonymous().post("/login", "name={name}&password={name}+password", :form))
}

// A customer in Chicago since the start of 2027, with two free days and then $100 a day.
pub fn new_customer(code: Str) -> Text {
  `{"code":"CODE","name":"CODE Mills","time_zone":"America/Chicago","opened":"2027-01-01",`.replace(
    "CODE",
    code,
  ) + `"free_days":2,"daily_rate_cents":10000}`
}

// The status and the error's code, as in "409 taken".
pub fn refusal(reply: Reply) -> Text { "{reply.status()} {reply.text_at("error")}" }

// Adds a user, and returns their id. `code` is the customer that they work for, if any.
pub fn add_user(boss: TestClient, name: Str, role: Str, code: Str = "") -> Text {
  var user = json.object().put("name", name).put("password", "{name} password").put("role", role)
  if code != "" { user = user.put("customer", code) }
  boss.post("/users", user.finish()).text_at("id")
}

// A customer that has a siding named "dock", with one of its own users and the staff who serve it.
pub data Cast { path: Text, year: Int, boss: TestClient, clerk: TestClient, buyer: TestClient }

// Its dock has room for one car.
pub fn set_up(code: Str) -> Cast { open_account(code, 2027, "01-01", 10_000, 1) }

// A customer since October 2026, with two free days and then $75 a day.
pub fn set_up_plant(spots: Int) -> Cast { open_account("plant", 2026, "10-01", 7_500, spots) }

fn open_account(code: Str, year: Int, day: Str, rate: Int, spots: Int) -> Cast {
  (boss, opened) = (log_in("boss"), "{year}-{day}")
  account = new_customer(code).replace("2027-01-01", opened).replace("10000", "{rate}")
  expect boss.post("/customers", account).status() == 201
  size = json.object().put("capacity", spots).put("date", opened)
  expect boss.put("/customers/{code}/sidings/dock", size.finish()).status() == 200
  _ = add_user(boss, "{code}-clerk", "clerk")
  _ = add_user(boss, "{code}-buyer", "customer", code)
  Cast {
    path: "/customers/{code}",
    year,
    boss,
    clerk: log_in("{code}-clerk"),
    buyer: log_in("{code}-buyer"),
  }
}

pub fn Cast.try_arrival(self, car: Str, shipped: Str, date: Str) -> Reply {
  body =
    json.object().put("car", car).put("shipped", "{@year}-{shipped}").put("date", "{@year}-{date}")
  @clerk.post("{@path}/cars", body.finish())
}

// Logs an arrival, and returns the car's path. Here and below, a date in the customer's first year
// is written as 02-28.
pub fn Cast.arrive(self, car: Str, shipped: Str, date: Str) -> Text {
  "{@path}/cars/{@try_arrival(car, shipped, date).text_at("id")}"
}

// Has the clerk log an event, such as "delivery". An order is for the dock.
pub fn Cast.try_log(self, car: Str, event: Str, date: Str) -> Reply {
  var body = json.object().put("date", "{@year}-{date}")
  if event == "orders" { body = body.put("siding", "dock") }
  @clerk.post("{car}/{event}", body.finish())
}

pub fn Cast.log(self, car: Str, events: [(Str, Str)]) {
  for (event, date) in events { expect @try_log(car, event, date).status() == 200 }
}

// Orders a car onto a siding, as of today.
pub fn order(user: TestClient, car: Str, siding: Str) -> Reply {
  user.post("{car}/orders", json.object().put("siding", siding).finish())
}

// Delivers a new car to a siding in February, and returns its path.
pub fn Cast.place(self, number: Str, siding: Str) -> Text {
  car = @arrive(number, "02-01", "02-02")
  body = json.object().put("siding", siding).put("date", "{@year}-02-02")
  expect @clerk.post("{car}/orders", body.finish()).status() == 200
  @log(car, [("delivery", "02-02")])
  car
}

// Logs a car that's ordered onto the dock on the day that it arrives, and returns its path.
pub fn Cast.send_for(self, number: Str, date: Str, shipped: Str = "10-01") -> Text {
  car = @arrive(number, shipped, date)
  @log(car, [("orders", date)])
  car
}
