// The tests that try every route. Those about one subject are in scenes/, and what they share is in
// helpers/.
import json
import server/access_test
import server/request_search
import server/scenarios
import server/two_worlds
import ./helpers/changes { CarLog, addition, correction_body, log_of, removal, replacement }
import ./helpers/steps { add_user, id_of, log_in, set_up }

with scenarios

// Runs the real server on a simulated network, disk and clock. It starts on 2027-03-01, at 03:00 in
// Chicago.
pub fn with_server(scene: fn()) {
  scenarios.run(main, settings: ["MANAGER_NAME=boss", "MANAGER_PASSWORD=boss password"], scene)
}

// These refuse a customer's user by their role, before any row is read, as the access test shows.
// The search for a way to make each one work for an outsider would take many minutes.
const staff_writes: [Str] = [
  "POST /users",
  "DELETE /users/:id",
  "POST /customers",
  "PUT /customers/:code/terms",
  "PUT /customers/:code/sidings/:name",
  "POST /customers/:code/cars",
  "POST /customers/:code/cars/:id/delivery",
  "POST /customers/:code/cars/:id/release",
  "POST /customers/:code/cars/:id/missed-pickups",
  "DELETE /customers/:code/cars/:id",
  "DELETE /customers/:code/cars/:id/orders/:date",
  "DELETE /customers/:code/cars/:id/delivery",
  "DELETE /customers/:code/cars/:id/release",
  "DELETE /customers/:code/cars/:id/missed-pickups/:date",
  "POST /customers/:code/statements/:month",
  "POST /customers/:code/corrections",
  "DELETE /customers/:code/statements/:month",
]

test "nothing that one customer is sent depends on another's cars, terms, statements or corrections" {
  set_time_limit(5m)
  two_worlds.run(with_server, except: staff_writes, worlds => {
    acme = set_up("acme", opened: "2027-01-01", rate: 10_000)
    bolt = set_up("bolt", opened: "2027-01-01", rate: 10_000)
    waiting = bolt.arrive("UP 2", "01-03", "01-30")
    bolt.log(waiting, [("orders", "01-30")])
    bolt.issue(["2027-01"])

    _ = worlds.secretly(owner: acme.buyer, outsiders: [bolt.buyer], () => {
      _ = acme.boss.put("{acme.path}/terms", `{"free_days":0,"daily_rate_cents":5}`)
      _ = acme.boss.put("{acme.path}/sidings/shed", `{"capacity":1}`)
      arrival = acme.try_arrival("UP 1", "01-01", "01-30")
      acme.log("{acme.path}/cars/{arrival.text_at("id")}", [
        ("orders", "01-30"),
        ("delivery", "01-30"),
      ])
      acme.issue(["2027-01"])
      forgotten = addition("UP 4", acme.passing_log(["01-05", "01-05", "01-09"], shipped: "01-01"))
      expect acme.correct(acme.boss, [forgotten]).status() == 201

      // This car also comes to bolt, before and after the first of these stays.
      between = addition("UP 5", acme.passing_log(["01-12", "01-12", "01-13"], shipped: "01-01"))
      expect acme.correct(acme.boss, [between]).status() == 201
      _ = acme.arrive("UP 5", "02-01", "02-20")
      arrival
    })

    for number in ["UP 5", "UP 6"] {
      forgotten = addition(number, bolt.passing_log(["01-05", "01-05", "01-05"], shipped: "01-01"))
      expect bolt.correct(bolt.boss, [forgotten]).status() == 201
    }

    again = addition("UP 5", bolt.passing_log(["02-02", "02-02", "02-03"], shipped: "01-20"))
    expect bolt.correct(bolt.clerk, [again]).status() == 201
    worlds.also_get(["/cars/UP1", "/cars/UP5", "/cars/UP5?limit=1"])

    _ = bolt.arrive("UP 3", "02-01", "02-27")
    _ = bolt.buyer.post("{waiting}/orders", `{"siding":"shed"}`)
    for cast in [acme, bolt] {
      worlds.also_get(
        [
          "cars?all=true&limit=1", "statements?limit=1", "statements/2027-01", "statements/2027-02",
          "corrections?limit=1",
        ].map(route => "{cast.path}/{route}")
      )
    }
  })
}

// The next two tests find each route by themselves. If one can't make a request work, send that
// route one here.
fn set_up_customer(name: Str) -> access_test.Customer {
  cast = set_up(name, opened: "2027-01-01", rate: 10_000)
  mark = name.first_bytes(4)

  // A list of statements has only amounts to tell it from another's, so each gets its own rate.
  rate =
    100_003 + 70_001 * (access_test.names.find_where(it => it == name) else panic("it's listed"))
  terms = json.object().put("free_days", 2).put("daily_rate_cents", rate)
  expect cast.boss.put("{cast.path}/terms", terms.finish()).status() == 200

  gone = cast.arrive("{mark} 1", "02-01", "02-05")
  cast.log(gone, [("orders", "02-05"), ("delivery", "02-06"), ("release", "02-12")])
  cast.log(gone, [("missed-pickups", "02-13")])
  late = cast.arrive("{mark} 3", "01-02", "01-05")
  cast.log(late, [("orders", "01-05")])
  _ = cast.clerk.post("{late}/delivery", `{"date":"2027-01-06","released":"2027-01-12"}`)
  mistake = cast.arrive("{mark} 4", "02-14", "02-15")
  cast.log(mistake, [
    ("orders", "02-15"),
    ("delivery", "02-16"),
    ("release", "02-17"),
    ("missed-pickups", "02-17"),
  ])
  for event in ["missed-pickups/2027-02-17", "release", "delivery", "orders/2027-02-15"] {
    expect cast.clerk.delete("{mistake}/{event}").status() == 200
  }

  waiting = cast.arrive("{mark} 2", "02-02", "02-05")
  expect cast.buyer.post("{waiting}/orders", `{"siding":"dock"}`).status() == 200
  expect cast.buyer.get("/cars/{mark}2").status() == 200

  forgotten = cast.passing_log(["01-20", "01-20", "01-21"], shipped: "01-02")
  longer = cast.passing_log(["01-05", "01-06", "01-13"], shipped: "01-02")
  for change in [
    addition("{mark} 5", CarLog { ..forgotten, missed_pickups: ["2027-01-22"] }),
    replacement(id_of(late), longer, was: log_of(cast.read(late))),
    removal(id_of(cast.arrive("{mark} 6", "01-02", "01-25"))),
  ] {
    body = correction_body([change], "{name} sent a fax")
    expect cast.clerk.post("{cast.path}/corrections", body).status() == 201
  }

  cast.issue(["2027-01"])
  cast.withdraw("2027-01")
  cast.issue(["2027-01"])
  expect cast.statement("2027-02").status() == 200

  spare_id = add_user(cast.boss, "{name}-spare", "customer", name)
  _ = add_user(cast.boss, "{name}-new", "customer", name)
  change =
    json.object().put("old_password", "{name}-new password").put("new_password", "another one")
  expect log_in("{name}-new").put("/password", change.finish()).status() == 200

  access_test.Customer {
    people: [cast.buyer],
    staff: [cast.boss, cast.clerk],
    staff_only: [
      "/users/*",
      "/customers",
      "PUT /customers/*",
      "DELETE /customers/*",
      "POST /customers/* except /customers/:code/cars/:id/orders",
    ],
    refused: [
      (cast.clerk, "/users/*"),
      (cast.clerk, "PUT /customers/*"),
      (cast.clerk, "POST /customers"),
    ],
    leavers: [(log_in("{name}-spare"), cast.boss.new_request("DELETE", "/users/{spare_id}", ""))],
  }
}

test "each route keeps customers apart" {
  set_time_limit(5m)
  access_test.run(with_server, set_up_customer)
}

test "no sequence of requests breaks a rule" (seed: request_search.Seed) {
  set_time_limit(5m)
  request_search.run(with_server, seed, name => {
    // Only `people` send its requests, and it's the staff who can break most rules.
    customer = set_up_customer(name)
    access_test.Customer { people: customer.staff + customer.people }
  })
}
