// A car's orders, each of which is kept as an event.
import server/scenarios { wait }
import ../helpers/changes { log_of, replacement }
import ../helpers/readings { days_of, orders_of, refusal }
import ../helpers/steps { order, set_today, set_up }
import ../main { with_server }

with scenarios

test "a customer orders and redirects a car, but only as of today" {
  with_server(() => {
    acme = set_up("acme", opened: "2027-01-01", rate: 10_000)
    _ = acme.boss.put("{acme.path}/sidings/shed", `{"capacity":1}`)
    orders = acme.arrive("UP 1", "02-01", "02-05") + "/orders"
    expect refusal(acme.buyer.post(orders, `{"siding":"dock","date":"2027-02-28"}`))
      == "403 backdated"
    expect refusal(acme.buyer.post(orders, `{"siding":"pier"}`)) == "409 no_siding"
    expect refusal(acme.clerk.post(orders, `{"siding":"shed","date":"2027-02-28"}`))
      == "409 no_siding"

    _ = acme.buyer.post(orders, `{"siding":"dock"}`)
    _ = acme.buyer.post(orders, `{"siding":"shed"}`)
    wait(24h)
    _ = acme.buyer.post(orders, `{"siding":"shed"}`)
    wait(24h)
    expect acme.buyer.post(orders, `{"siding":"dock"}`).json_at("orders")
      == `[{"date":"2027-03-01","siding":"dock"},{"date":"2027-03-01","siding":"shed"},`
        + `{"date":"2027-03-02","siding":"shed"},{"date":"2027-03-03","siding":"dock"}]`
  })
}

test "taking back a clerk's order leaves the customer's of the same day" {
  with_server(() => {
    set_today("2027-01-08")
    plant = set_up("plant", opened: "2026-11-01", rate: 7_500, shed: 1)
    car = plant.arrive("UP 1", "10-01", "2027-01-05")
    expect order(plant.buyer, car, "dock").status() == 200
    expect order(plant.clerk, car, "shed").status() == 200
    expect orders_of(plant, car) == ["8 dock", "8 shed"]

    expect plant.clerk.delete("{car}/orders/2027-01-08").status() == 200
    expect orders_of(plant, car) == ["8 dock"]
    expect days_of(plant, car).last() == "8 excused railroad_delay"
    plant.log(car, [("delivery", "2027-01-08")])
  })
}

test "a repeated order is an event like any other" {
  with_server(() => {
    set_today("2027-01-08")
    plant = set_up("plant", opened: "2026-11-01", rate: 7_500, shed: 1)
    car = plant.arrive("UP 1", "10-01", "2027-01-05")
    plant.order_on(car, "dock", "2027-01-06")
    expect order(plant.buyer, car, "dock").status() == 200
    expect orders_of(plant, car) == ["6 dock", "8 dock"]
    expect refusal(plant.clerk.delete("{car}/orders/2027-01-06")) == "409 not_latest"
    expect refusal(plant.try_log(car, "delivery", "2027-01-07")) == "409 out_of_order"

    var log = plant.read(car)
    _ = log.orders.remove(0)
    expect plant.correct(plant.clerk, [replacement(log.id, log_of(log))]).status() == 201
    expect days_of(plant, car)
      == ["6 free not_ordered", "7 free not_ordered", "8 excused railroad_delay"]
  })
}

test "an order that's sent again is logged again only if it has another idempotency key" {
  with_server(() => {
    set_today("2027-01-08")
    plant = set_up("plant", opened: "2026-11-01", rate: 7_500, shed: 1)
    car = plant.arrive("UP 1", "10-01", "2027-01-05")
    sender = plant.buyer.with_header("idempotency-key", "a")
    (first, again) = (order(sender, car, "dock"), order(sender, car, "dock"))
    expect (first.status(), again.status()) == (200, 200) and again.body == first.body
    expect orders_of(plant, car) == ["8 dock"]

    expect order(plant.buyer.with_header("idempotency-key", "b"), car, "dock").status() == 200
    expect orders_of(plant, car) == ["8 dock", "8 dock"]
  })
}

test "orders that leave a car bound as it was cost it no credit, and a correction keeps them" {
  with_server(() => {
    set_today("2027-01-08")
    plant = set_up("plant", opened: "2026-11-01", rate: 7_500, dock: 2, shed: 2)
    x = plant.send_for("UP 1", "11-02", shipped: "10-20")
    y = plant.send_for("UP 2", "11-04", shipped: "10-22")
    for (siding, date) in [("dock", "11-05"), ("shed", "11-06"), ("dock", "11-06")] {
      plant.order_on(x, siding, date)
    }

    for car in [x, y] {
      plant.log(car, [("delivery", "11-08"), ("release", "11-09")])
    }

    expect orders_of(plant, x) == ["2 dock", "5 dock", "6 shed", "6 dock"]
    bill = plant.statement("2026-11")
    expect bill.int_at("credit_earned_cents") == 7_500
    expect bill.int_at("cars.1.credits.0.cents") == 7_500

    plant.issue(["2026-11"])
    log = plant.read(x)
    expect plant.correct(plant.clerk, [replacement(log.id, log_of(log))]).status() == 201
    expect plant.read(x) == log
  })
}

test "a billed day's orders take a manager to repeat, drop or rearrange" {
  with_server(() => {
    set_today("2027-01-08")
    plant = set_up("plant", opened: "2026-11-01", rate: 7_500, shed: 1)
    car = plant.send_for("UP 1", "11-02")
    for siding in ["shed", "dock", "dock"] { plant.order_on(car, siding, "11-02") }
    plant.issue(["2026-11"])
    for reply in [
      plant.try_log(car, "orders", "11-02"),
      plant.clerk.delete("{car}/orders/2026-11-02"),
    ] {
      expect reply.status() == 409 and reply.contains("has been issued")
    }

    var log = plant.read(car)
    kept: List<Int> = each([0, 1, 2, 3, 3], [0, 1, 2], [1, 0, 2, 3])
    log.orders = kept.map(at => log.orders[at])
    expect plant.correct(plant.clerk, [replacement(log.id, log_of(log))]).status() == 403
    expect plant.correct(plant.boss, [replacement(log.id, log_of(log))]).status() == 201
    expect plant.read(car) == log
  })
}

test "a customer can't add to a car's 100 orders of the day, and any other refusal comes first" {
  with_server(() => {
    set_today("2027-01-08")
    plant = set_up("plant", opened: "2026-11-01", rate: 7_500, shed: 1)
    car = plant.arrive("UP 1", "10-01", "2027-01-05")
    plant.order_on(car, "shed", "2027-01-07")
    sender = each(plant.buyer, plant.clerk)
    for _ in 0..99 { expect order(sender, car, "shed").status() == 200 }
    expect order(plant.buyer, car, "shed").status() == 200
    expect refusal(order(plant.buyer, car, "shed")) == "409 too_many_orders"
    expect order(plant.clerk, car, "shed").int_at("orders.size") == 102

    plant.log(plant.send_for("UP 2", "12-01"), [("delivery", "12-01")])
    expect refusal(order(plant.buyer, car, "dock")) == "409 no_room"
    expect refusal(order(plant.buyer, car, "pier")) == "409 no_siding"
    expect refusal(plant.buyer.post("{car}/orders", `{"siding":"shed","date":"2027-01-07"}`))
      == "403 backdated"
    plant.log(car, [("delivery", "2027-01-08")])
    expect refusal(order(plant.buyer, car, "shed")) == "409 already_delivered"

    expect plant.clerk.delete("{car}/delivery").status() == 200
    wait(24h)
    expect order(plant.buyer, car, "shed").status() == 200
  })
}
