// The steps that scenes share: setting up a customer, and sending requests about it.
import json
import time { Date }
import server/scenarios { Reply, TestClient, anonymous, as_user, move_clock }
import ./changes { CarLog, Change, Order, correction_body }
import ./model

fn parse_date(date: Str) -> Date { Date.parse(date) else panic("it's a date") }

// Moves the clock of a scene that has just started, on 2027-03-01, to another day.
pub fn set_today(date: Str) {
  move_clock(24h * (parse_date(date).day_number() - parse_date("2027-03-01").day_number()))
}

pub fn log_in(name: Str) -> TestClient {
  as_user(name)
    .with_login(anonymous().post("/login", "name={name}&password={name}+password", :form))
}

// The body that adds a customer in Chicago, with two free days and then `rate` cents a day.
pub fn new_customer(code: Str, opened: Str = "2027-01-01", rate: Int = 10_000) -> Text {
  json.object()
    .put("code", code)
    .put("name", "{code} Mills")
    .put("time_zone", "America/Chicago")
    .put("opened", opened)
    .put("free_days", 2)
    .put("daily_rate_cents", rate)
    .finish()
}

// Adds a user, and returns their id. `code` is the customer that they work for, if any.
pub fn add_user(boss: TestClient, name: Str, role: Str, code: Str = "") -> Text {
  var user = json.object().put("name", name).put("password", "{name} password").put("role", role)
  if code != "" { user = user.put("customer", code) }
  boss.post("/users", user.finish()).text_at("id")
}

// A customer that has a siding named "dock", with one of its own users and the staff who serve it.
pub data Cast { path: Text, year: Int, boss: TestClient, clerk: TestClient, buyer: TestClient }

// Adds a `new_customer` and its users. `dock` and `shed` are how many spots those sidings have had
// since it opened.
pub fn set_up(code: Str, opened: Str, rate: Int, dock: Int = 1, shed: Int? = none) -> Cast {
  boss = log_in("boss")
  expect boss.post("/customers", new_customer(code, opened, rate)).status() == 201
  _ = add_user(boss, "{code}-clerk", "clerk")
  _ = add_user(boss, "{code}-buyer", "customer", code)
  cast = Cast {
    path: "/customers/{code}",
    year: parse_date(opened).year,
    boss,
    clerk: log_in("{code}-clerk"),
    buyer: log_in("{code}-buyer"),
  }

  cast.resize("dock", dock, opened)
  if shed is some(spots) { cast.resize("shed", spots, opened) }
  cast
}

// A date in the customer's first year may be written as 02-28.
fn Cast.whole_date(self, date: Str) -> Text {
  if date.size == "02-28".size { "{@year}-{date}" } else { date }
}

// Has the manager build a siding or resize it.
pub fn Cast.resize(self, siding: Str, spots: Int, date: Str) {
  size = json.object().put("capacity", spots).put("date", @whole_date(date))
  expect @boss.put("{@path}/sidings/{siding}", size.finish()).status() == 200
}

pub fn Cast.try_arrival(self, car: Str, shipped: Str, date: Str) -> Reply {
  body = json.object()
    .put("car", car)
    .put("shipped", @whole_date(shipped))
    .put("date", @whole_date(date))
  @clerk.post("{@path}/cars", body.finish())
}

// Logs an arrival, and returns the car's path.
pub fn Cast.arrive(self, car: Str, shipped: Str, date: Str) -> Text {
  "{@path}/cars/{@try_arrival(car, shipped, date).text_at("id")}"
}

// Has the clerk log an event, such as "delivery". An order is for the dock.
pub fn Cast.try_log(self, car: Str, event: Str, date: Str) -> Reply {
  var body = json.object().put("date", @whole_date(date))
  if event == "orders" { body = body.put("siding", "dock") }
  @clerk.post("{car}/{event}", body.finish())
}

pub fn Cast.log(self, car: Str, events: [(Str, Str)]) {
  for (event, date) in events { expect @try_log(car, event, date).status() == 200 }
}

// Orders a car onto a siding, as of today.
pub fn order(user: TestClient, car: Str, siding: Str) -> Reply {
  user.post("{car}/orders", json.object().put("siding", siding).finish())
}

// Has the clerk log an order.
pub fn Cast.order_on(self, car: Str, siding: Str, date: Str) {
  body = json.object().put("siding", siding).put("date", @whole_date(date))
  expect @clerk.post("{car}/orders", body.finish()).status() == 200
}

// Delivers a new car to a siding in February, and returns its path.
pub fn Cast.place(self, number: Str, siding: Str) -> Text {
  car = @arrive(number, "02-01", "02-02")
  @order_on(car, siding, "02-02")
  @log(car, [("delivery", "02-02")])
  car
}

// Logs a car that's ordered onto the dock on the day that it arrives, and returns its path.
pub fn Cast.send_for(self, number: Str, date: Str, shipped: Str = "10-01") -> Text {
  car = @arrive(number, shipped, date)
  @log(car, [("orders", date)])
  car
}

// The same, for a car that has been delivered and released.
pub fn Cast.pass_through(self, number: Str, days: [Str; 3], shipped: Str = "10-01") -> Text {
  car = @send_for(number, days[0], shipped)
  @log(car, [("delivery", days[1]), ("release", days[2])])
  car
}

// The log that `pass_through` gives a car.
pub fn Cast.passing_log(self, days: [Str; 3], shipped: Str = "10-01") -> CarLog {
  CarLog {
    shipped: @whole_date(shipped),
    arrived: @whole_date(days[0]),
    orders: [Order { date: @whole_date(days[0]), siding: "dock" }],
    delivered: @whole_date(days[1]),
    released: @whole_date(days[2]),
  }
}

pub fn id_of(car: Str) -> Text {
  car.cut_last('/').1 else panic("a car's path ends with its id")
}

pub fn Cast.read(self, car: Str) -> model.Car {
  json.try_decode<model.Car>(@clerk.get(car).body) else panic("the stay exists")
}

pub fn Cast.correct(self, user: TestClient, changes: [Change]) -> Reply {
  user.post("{@path}/corrections", correction_body(changes))
}

pub fn Cast.corrections(self) -> Reply { @buyer.get("{@path}/corrections") }

pub fn Cast.statement(self, month: Str) -> Reply { @buyer.get("{@path}/statements/{month}") }

pub fn Cast.statements(self) -> Reply { @buyer.get("{@path}/statements") }

pub fn Cast.try_issue(self, month: Str) -> Reply { @boss.post("{@path}/statements/{month}", "") }

pub fn Cast.issue(self, months: [Str]) {
  for month in months { expect @try_issue(month).status() == 201 }
}

pub fn Cast.try_withdraw(self, month: Str) -> Reply { @boss.delete("{@path}/statements/{month}") }

pub fn Cast.withdraw(self, month: Str) { expect @try_withdraw(month).status() == 204 }
