// Finding a car by its number.
import json
import tasks
import server/scenarios { Reply, anonymous, wait }
import ../helpers/changes { addition, removal }
import ../helpers/readings { refusal }
import ../helpers/steps { Cast, id_of, new_customer, order, set_up }
import ../main { with_server }

with scenarios

// UTLX 42 has come to acme twice. Returns acme, birch and the ids of those stays, latest first.
fn set_up_tank_car() -> (Cast, Cast, List<Text>) {
  acme = set_up("acme", opened: "2026-11-01", rate: 7_500)
  birch = set_up("birch", opened: "2026-11-01", rate: 7_500)
  earlier = acme.pass_through("UTLX 42", ["11-02", "11-02", "11-06"])
  later = acme.pass_through("UTLX 42", ["12-01", "12-01", "12-02"])
  (acme, birch, [id_of(later), id_of(earlier)])
}

// A page's ids, its `total` and its `on_hand`.
fn found(page: Reply) -> (List<Text>, Int, Bool) {
  ids = List.filled_by(page.int_at("items.size"), at => page.text_at("items.{at}.id"))
  (ids, page.int_at("total"), json.decode<Bool>(page.json_at("on_hand")))
}

test "a car is found by its number, however that's spelled" {
  with_server(() => {
    (acme, _, ids) = set_up_tank_car()
    page = acme.clerk.get("/cars/UTLX42")
    expect found(page) == (ids, 2, false) and page.json_at("next") == "null"
    for at, free_days_left in [1, 0] {
      expect page.text_at("items.{at}.customer") == "acme"
      expect page.int_at("items.{at}.free_days_left") == free_days_left
      expect page.json_at("items.{at}.days") == "[]"
    }

    for user in [acme.clerk, acme.buyer] {
      for number in ["UTLX42", "utlx000042", "UTLX%2042"] {
        expect user.get("/cars/{number}").body == page.body
      }
    }
  })
}

test "a car is found only by its whole number, and only by a user" {
  with_server(() => {
    (acme, _, _) = set_up_tank_car()
    for number in ["UTLX4", "UTLX420", "UTL42"] {
      expect refusal(acme.clerk.get("/cars/{number}")) == "404 not_found"
    }

    for number in ["42", "UTLX", "UTLX1234567", "UTLX%2F42", "UTLX%FF"] {
      expect acme.clerk.get("/cars/{number}").status() == 400
    }

    expect anonymous().get("/cars/UTLX42").status() == 401
  })
}

test "staff find a car's stays with every customer, a page at a time" {
  with_server(() => {
    (acme, birch, ids) = set_up_tank_car()
    waiting = id_of(birch.arrive("UTLX 42", "10-01", "12-10"))
    whole = acme.clerk.get("/cars/UTLX42")
    expect found(whole) == ([waiting] + ids, 3, true)
    expect whole.text_at("items.0.customer") == "birch" and whole.int_at("items.0.days.size") == 1
    expect ["date", "status", "reason"].map(field => whole.text_at("items.0.days.0.{field}"))
      == ["2027-03-01", "charged", "not_ordered"]
    expect whole.int_at("items.0.days.0.cents") == 7_500

    first = acme.clerk.get("/cars/UTLX42?limit=2")
    expect found(first) == ([waiting, ids[0]], 3, true)
    second = acme.clerk.get("/cars/UTLX42?limit=2&from={first.text_at("next")}")
    expect found(second) == ([ids[1]], 3, true) and second.json_at("next") == "null"
  })
}

test "finding a car shows corrections and removals at once" {
  with_server(() => {
    (acme, birch, ids) = set_up_tank_car()
    waiting = birch.arrive("UTLX 42", "10-01", "12-10")
    record = birch.correct(birch.clerk, [
      addition("UTLX 42", birch.passing_log(["11-15", "11-15", "11-16"])),
    ])
    forgotten = record.text_at("cars.0.after.id")
    expect found(acme.clerk.get("/cars/UTLX42"))
      == ([id_of(waiting), ids[0], forgotten, ids[1]], 4, true)

    // A page goes on from where the last one ended, even if the stay that ended it has gone.
    next = acme.clerk.get("/cars/UTLX42?limit=1").text_at("next")
    expect birch.clerk.delete(waiting).status() == 204
    for query in ["", "?from={next}"] {
      expect found(acme.clerk.get("/cars/UTLX42{query}")) == ([ids[0], forgotten, ids[1]], 3, false)
    }
  })
}

test "a search that races with a correction shows the log as it was before, or after" {
  with_server(() => {
    (acme, _, ids) = set_up_tank_car()
    before = acme.buyer.get("/cars/UTLX42").body
    replies = simulate(only: [], () => tasks.map_index(2, i => {
      if i == 0 { return acme.buyer.get("/cars/UTLX42") }
      acme.correct(acme.clerk, [removal(ids[0])])
    }))

    expect replies[1].status() == 201
    expect [before, acme.buyer.get("/cars/UTLX42").body].has(replies[0].body)
  })
}

test "a customer finds a new car, and orders it by the id that was found" {
  with_server(() => {
    acme = set_up("acme", opened: "2027-01-01", rate: 10_000)
    car = acme.arrive("GATX 7", "02-01", "03-01")
    page = acme.buyer.get("/cars/GATX7")
    expect found(page) == ([id_of(car)], 1, true) and page.int_at("items.0.free_days_left") == 2
    expect order(acme.buyer, "{acme.path}/cars/{page.text_at("items.0.id")}", "dock").status()
      == 200
    expect acme.buyer.get("/cars/GATX7").json_at("items.0.orders")
      == `[{"date":"2027-03-01","siding":"dock"}]`

    expect acme.clerk.delete(car).status() == 204
    for user in [acme.clerk, acme.buyer] { expect user.get("/cars/GATX7").status() == 404 }
  })
}

test "a customer finds a car as if it had never been with anyone else" {
  with_server(() => {
    (acme, birch, _) = set_up_tank_car()
    expect birch.buyer.get("/cars/UTLX42").body == birch.buyer.get("/cars/UTLX43").body

    paths = ["/cars/UTLX42", "/cars/UTLX42?limit=1", "/cars/UTLX42?limit=2"]
    alone = paths.map(path => acme.buyer.get(path).body)
    others = [["11-01", "11-01", "11-01"], ["11-15", "11-15", "11-16"]]
    expect birch.correct(
      birch.clerk,
      others.map(days => addition("UTLX 42", birch.passing_log(days))),
    ).status() == 201
    _ = birch.arrive("UTLX 42", "10-01", "12-10")
    expect paths.map(path => acme.buyer.get(path).body) == alone
    expect found(birch.buyer.get("/cars/UTLX42")) is ([_, _, _], 3, true)
  })
}

test "a found stay is as its customer's list shows it, by that customer's own midnight" {
  with_server(() => {
    acme = set_up("acme", opened: "2027-01-01", rate: 10_000)
    _ = acme.boss.post("/customers", new_customer("fuji").replace("America/Chicago", "Asia/Tokyo"))
    left = acme.pass_through("UP 1", ["02-01", "02-03", "02-04"], shipped: "01-20")
    acme.log(left, [("missed-pickups", "03-01")])
    expect found(acme.clerk.get("/cars/UP1")) == ([id_of(left)], 1, false)

    wait(8h)  // It's already the 2nd in Tokyo.
    _ = acme.clerk.post("/customers/fuji/cars", `{"car":"UP 1","shipped":"2027-02-01"}`)
    page = acme.clerk.get("/cars/UP1")
    expect page.text_at("items.0.days.0.date") == "2027-03-02"
    for at, code in ["fuji", "acme"] {
      listed = acme.clerk.get("/customers/{code}/cars?all=true").json_at("items.0")
      expect page.json_at("items.{at}") == "\{\"customer\":\"{code}\",{listed[1..]}"
    }
  })
}
