import json
import tasks
import server/access_test
import server/request_search
import server/scenarios
import server/two_worlds
import ./busy_yard
import ./disputes
import ./helpers/changes {
  CarLog, Change, Order, addition, correction_body, log_of, removal, replacement,
}
import ./helpers/queue { later_queue, release_on, set_up_queue }
import ./helpers/readings { adjustments_on, bottom_line, is_overfull, orders_of, refusal, totals }
import ./helpers/steps { Cast, add_user, id_of, log_in, order, set_today, set_up }
import ./redirects

with scenarios

// Runs the real server on a simulated network, disk and clock. It starts on 2027-03-01, at 03:00 in
// Chicago.
pub fn with_server(scene: fn()) {
  scenarios.run(main, settings: ["MANAGER_NAME=boss", "MANAGER_PASSWORD=boss password"], scene)
}

test "a customer's order is refused just when it would stop a delivery" (plan: redirects.Plan) {
  set_time_limit(5m)
  with_server(() => {
    acme = set_up("acme", opened: "2027-01-01", rate: 10_000)
    redirects.run(acme, plan)
  })
}

test "a clerk corrects a stay, which keeps its terms, and only its customer sees the record" {
  with_server(() => {
    (plant, a, _) = set_up_queue()
    _ = plant.boss.put("{plant.path}/terms", `{"free_days":2,"daily_rate_cents":9000}`)
    made = plant.correct(plant.clerk, [release_on(plant, a, 7)])
    expect made.status() == 201 and made.text_at("date") == "2027-03-01"
    expect plant.buyer.get(a).int_at("daily_rate_cents") == 7_500
    bill = plant.statement("2026-11")
    expect bill.int_at("due_cents") == 52_500 and bill.json_at("adjustments") == "[]"

    listed = plant.corrections()
    expect listed.json_at("items") == "[{made.body}]"
    expect made.text_at("by") == "plant-clerk"
    expect made.text_at("reason") == "Released by fax on the 7th"
    expect made.text_at("cars.0.before.released") == "2026-11-10"
    expect made.text_at("cars.0.after.released") == "2026-11-07"

    expect plant.correct(plant.buyer, [release_on(plant, a, 6)]).status() == 403
    bolt = set_up("bolt", opened: "2027-01-01", rate: 10_000)
    expect bolt.buyer.get("{plant.path}/corrections").status() == 404
  })
}

test "a correction's changes happen together or not at all" {
  with_server(() => {
    (plant, a, b) = set_up_queue()
    expect is_overfull(plant.correct(plant.boss, [release_on(plant, a, 12)]))
    expect plant.statement("2026-11").int_at("due_cents") == 97_500
    expect plant.corrections().int_at("items.size") == 0

    changes = later_queue(plant, a, b)
    expect plant.correct(plant.boss, each(copy changes, changes.reversed())).status() == 201
    expect plant.statement("2026-11").int_at("due_cents") == 120_000
  })
}

test "room is judged from the earliest of a correction's changes to a siding" {
  with_server(() => {
    (plant, a, b) = set_up_queue()
    in_the_way = addition("UP 3", plant.passing_log(["11-03", "11-03", "11-04"]))
    later = addition("UP 4", plant.passing_log(["11-20", "11-20", "11-21"]))
    for changes in [
      [copy in_the_way, copy later],
      [copy later, copy in_the_way],
      [release_on(plant, a, 11), in_the_way],
      [replacement(id_of(b), plant.passing_log(["11-02", "11-09", "11-12"])), later],
    ] {
      expect is_overfull(plant.correct(plant.clerk, changes))
    }
  })
}

test "a forgotten stay gets today's terms, and the records are paged and outlast their author" {
  with_server(() => {
    (plant, _, b) = set_up_queue()
    _ = plant.boss.put("{plant.path}/terms", `{"free_days":1,"daily_rate_cents":9000}`)
    ann_id = add_user(plant.boss, "ann", "clerk")
    added = plant.correct(log_in("ann"), [
      addition("up0009", CarLog { shipped: "2026-11-20", arrived: "2026-11-25" }),
    ])
    id = added.text_at("cars.0.after.id")
    expect added.json_at("cars")
      == `[{"before":null,"after":{"id":"ID","car":"UP 9",`.replace("ID", id)
        + `"free_days":1,"daily_rate_cents":9000,"shipped":"2026-11-20","arrived":"2026-11-25",`
        + `"orders":[],"delivered":null,"released":null,"missed_pickups":[]}}]`
    expect plant.buyer.get("{plant.path}/cars/{id}").text_at("car") == "UP 9"

    removed = plant.correct(plant.clerk, [removal(id_of(b)), removal(id)])
    expect removed.json_at("cars.0.after") == "null" and plant.buyer.get(b).status() == 404
    expect plant.boss.delete("/users/{ann_id}").status() == 204

    first = plant.buyer.get("{plant.path}/corrections?limit=1")
    second = plant.buyer.get("{plant.path}/corrections?from={first.text_at("next")}")
    expect first.json_at("items") == "[{removed.body}]"
    expect second.json_at("items") == "[{added.body}]" and second.json_at("next") == "null"
  })
}

test "a correction needs a reason, and 1 to 50 changes that are each of one kind" {
  with_server(() => {
    (plant, a, b) = set_up_queue()
    log = plant.passing_log(["11-02", "11-02", "11-07"])
    good = replacement(id_of(a), log)
    one_day = plant.passing_log(["11-20", "11-20", "11-20"])
    forgotten = List.filled_by(51, at => addition("BN {at}", one_day))
    for body in [
      correction_body([good], ""),
      correction_body([good], "x".repeat(201)),
      correction_body([]),
      correction_body(forgotten),
      correction_body([good, removal(id_of(b)), removal(id_of(a))]),
      correction_body([Change { ..good, car: "UP 1" }]),
      correction_body([Change { ..good, remove: true }]),
      correction_body([replacement(id_of(a), CarLog { ..log, shipped: none })]),
      correction_body([replacement(id_of(a), CarLog { ..log, arrived: none })]),
      correction_body([Change { id: id_of(a), remove: false }]),
      correction_body([Change { car: "UP 1", remove: true }]),
      correction_body([Change { ..forgotten[0], car: none }]),
      correction_body([addition("boxcar", one_day)]),
      correction_body([Change { ..forgotten[0], was: log_of(plant.read(a)) }]),
      correction_body([Change { ..good, was: CarLog { shipped: "2026-10-01" } }]),
    ] {
      expect plant.clerk.post("{plant.path}/corrections", body).status() == 400
    }

    bolt = set_up("bolt", opened: "2027-01-01", rate: 10_000)
    others = bolt.arrive("UP 3", "02-01", "02-02")
    for unknown in [removal(id_of(others)), release_on(plant, others, 7), removal("none")] {
      expect plant.correct(plant.clerk, [good, unknown]).status() == 404
    }

    largest = correction_body(forgotten[..50], "é".repeat(200))
    expect plant.clerk.post("{plant.path}/corrections", largest).int_at("cars.size") == 50
  })
}

// This body is written out, since `Change` leaves out what a car's reply shows as null.
test "a log and its `was` may have nulls and empty lists, as a car's reply does" {
  with_server(() => {
    acme = set_up("acme", opened: "2027-01-01", rate: 10_000)
    car = acme.arrive("UP 1", "02-01", "02-02")
    body = """
      \{"reason":"A typo","cars":[\{"id":"{id_of(car)}",
        "was":\{"shipped":"2027-02-01","arrived":"2027-02-02",
          "orders":[],"delivered":null,"released":null,"missed_pickups":[]},
        "shipped":"2027-02-01","arrived":"2027-02-03",
        "orders":[],"delivered":null,"released":null,"missed_pickups":[]}]}
      """
    expect acme.clerk.post("{acme.path}/corrections", body).status() == 201
    expect acme.buyer.get(car).text_at("arrived") == "2027-02-03"
  })
}

test "a corrected log is refused as its events would be" {
  with_server(() => {
    (plant, a, _) = set_up_queue()
    log = plant.passing_log(["11-02", "11-02", "11-07"])
    for (bad, expected) in [
      (CarLog { ..log, shipped: "2026-11-03" }, "409 out_of_order"),
      (CarLog { ..log, arrived: "2026-10-31" }, "400 before_opening"),
      (CarLog { ..log, arrived: "2026-11-03" }, "409 out_of_order"),
      (CarLog { ..log, orders: [Order("2027-03-02", "dock")] }, "400 future_date"),
      (CarLog { ..log, orders: [Order("2026-11-03", "dock")] }, "409 out_of_order"),
      (CarLog { ..log, orders: [Order("2026-11-02", "pier")] }, "409 no_siding"),
      (CarLog { ..log, orders: none }, "409 not_ordered"),
      (CarLog { ..log, delivered: none }, "409 not_delivered"),
      (CarLog { ..log, released: "2026-11-01" }, "409 out_of_order"),
      (CarLog { ..log, released: "2027-03-02" }, "400 future_date"),
      (CarLog { ..log, released: none, missed_pickups: ["2026-11-08"] }, "409 not_released"),
      (CarLog { ..log, missed_pickups: ["2026-11-08", "2026-11-06"] }, "409 out_of_order"),
      (CarLog { ..log, missed_pickups: ["2027-03-02"] }, "400 future_date"),
    ] {
      expect refusal(plant.correct(plant.clerk, [replacement(id_of(a), bad)])) == expected
    }
  })
}

test "a correction takes orders in turn, judges only new ones, and fills in missed days" {
  with_server(() => {
    acme = set_up("acme", opened: "2027-01-01", rate: 10_000)
    shed = "{acme.path}/sidings/shed"
    _ = acme.boss.put(shed, `{"capacity":1,"date":"2027-01-01"}`)
    car = acme.arrive("UP 1", "02-01", "02-02")
    _ = acme.clerk.post("{car}/orders", `{"siding":"shed","date":"2027-02-03"}`)
    expect acme.boss.put(shed, `{"capacity":0,"date":"2027-01-01"}`).status() == 200

    var log = CarLog {
      shipped: "2027-02-01",
      arrived: "2027-02-02",
      delivered: "2027-02-07",
      released: "2027-02-08",
      missed_pickups: ["2027-02-12", "2027-02-10", "2027-02-12"],
    }

    later = [Order("2027-02-05", "dock"), Order("2027-02-06", "dock")]
    log.orders = [Order("2027-02-04", "dock"), Order("2027-02-04", "shed")] + later
    expect refusal(acme.correct(acme.clerk, [replacement(id_of(car), log)])) == "409 no_siding"
    log.orders = [Order("2027-02-03", "dock"), Order("2027-02-03", "shed")] + later
    expect acme.correct(acme.clerk, [replacement(id_of(car), log)]).status() == 201

    shown = acme.buyer.get(car)
    expect shown.json_at("orders")
      == `[{"date":"2027-02-03","siding":"dock"},{"date":"2027-02-03","siding":"shed"},`
        + `{"date":"2027-02-05","siding":"dock"},{"date":"2027-02-06","siding":"dock"}]`
    expect shown.json_at("missed_pickups")
      == `["2027-02-08","2027-02-09","2027-02-10","2027-02-11","2027-02-12"]`
  })
}

test "a correction that says what the log was doesn't drop an order that came meanwhile" {
  with_server(() => {
    set_today("2027-01-08")
    plant = set_up("plant", opened: "2026-11-01", rate: 7_500, shed: 1)
    cars = ["UP 1", "UTLX 42"].map(number => plant.arrive(number, "10-01", "2027-01-05"))
    expect order(plant.buyer, cars[1], "dock").status() == 200
    logs = cars.map(car => plant.read(car))
    mended = logs.map(log => CarLog { ..log_of(log), shipped: "2026-12-30" })

    was = CarLog { shipped: "2026-10-01", arrived: "2027-01-05" }
    for stale in [
      replacement(logs[1].id, CarLog { ..was, shipped: "2026-12-30" }, was),
      removal(logs[1].id, was),
    ] {
      // It's refused for that before any new log is judged.
      for arrived in ["2027-01-05", "2027-01-09"] {
        first = replacement(logs[0].id, CarLog { ..mended[0], arrived })
        refused = plant.correct(plant.clerk, [first, stale])
        expect refusal(refused) == "409 changed" and refused.text_at("message").contains("UTLX 42")
      }
    }

    expect cars.map(car => plant.read(car)) == logs
    expect plant.corrections().int_at("items.size") == 0
    current = [
      replacement(logs[0].id, mended[0]),
      replacement(logs[1].id, mended[1], was: log_of(logs[1])),
    ]
    expect plant.correct(plant.clerk, current).status() == 201
    expect orders_of(plant, cars[1]) == ["8 dock"]
    for car in cars {
      expect plant.buyer.get(car).text_at("shipped") == "2026-12-30"
    }
  })
}

// Logs that differ in each way that logs can, most of them from the one before by a single event.
fn differing_logs() -> List<CarLog> {
  (dock, shed) = (Order("2027-01-03", "dock"), Order("2027-01-03", "shed"))
  arrived = CarLog { shipped: "2026-12-01", arrived: "2027-01-02" }
  delivered = CarLog { ..arrived, orders: [dock], delivered: "2027-01-04" }
  released = CarLog { ..delivered, released: "2027-01-06" }
  [
    CarLog { ..arrived, orders: [dock] },
    CarLog { ..arrived, orders: [shed] },
    CarLog { ..arrived, orders: [Order("2027-01-04", "dock")] },
    CarLog { ..arrived, orders: [dock, dock] },
    CarLog { ..arrived, orders: [dock, shed, dock] },
    CarLog { ..arrived, orders: [shed, dock, dock] },
    arrived,
    CarLog { ..arrived, shipped: "2026-12-02" },
    CarLog { ..arrived, arrived: "2027-01-03" },
    delivered,
    CarLog { ..delivered, delivered: "2027-01-05" },
    released,
    CarLog { ..released, released: "2027-01-07" },
    CarLog { ..released, missed_pickups: ["2027-01-06"] },
    CarLog { ..released, missed_pickups: ["2027-01-06", "2027-01-07"] },
  ]
}

test "a correction with `was` is accepted just when that's the stay's log, however they differ" {
  with_server(() => {
    set_today("2027-01-08")
    plant = set_up("plant", opened: "2026-11-01", rate: 7_500, shed: 1)
    logs = differing_logs()
    now = logs[each(0..logs.size)]
    id = plant.correct(plant.clerk, [addition("UP 1", now)]).text_at("cars.0.after.id")
    car = "{plant.path}/cars/{id}"
    change =
      each(removal(id), replacement(id, CarLog { shipped: "2026-12-30", arrived: "2027-01-05" }))

    // The last two are no stay's log, and are neither filled in nor judged.
    others = logs.filter(log => log != now) + [
      CarLog { ..logs[logs.size - 1], missed_pickups: ["2027-01-07"] },
      CarLog { shipped: "9999-01-01", arrived: "0026-01-01" },
    ]
    untouched = plant.read(car)
    for was in others {
      expect refusal(plant.correct(plant.clerk, [Change { ..change, was }])) == "409 changed"
      expect plant.read(car) == untouched
    }

    expect plant.correct(plant.clerk, [Change { ..change, was: now }]).status() == 201
    expect plant.corrections().int_at("items.size") == 2
  })
}

test "an order that races with a correction that has `was` is never lost" {
  with_server(() => {
    set_today("2027-01-08")
    plant = set_up("plant", opened: "2026-11-01", rate: 7_500, shed: 1)
    car = plant.arrive("UP 1", "10-01", "2027-01-05")
    was = log_of(plant.read(car))
    change = replacement(id_of(car), CarLog { ..was, shipped: "2026-12-30" }, was)
    statuses = simulate(only: [], () => tasks.map_index(2, i => {
      reply = if i == 0 {
        order(plant.buyer, car, "dock")
      } else {
        plant.correct(plant.clerk, [change])
      }

      reply.status()
    }))

    expect statuses[0] == 200 and orders_of(plant, car) == ["8 dock"]
    expect (statuses[1], plant.read(car).shipped.month) is (201, 12) | (409, 10)
  })
}

test "a manager corrects a billed month, and the next statement settles the difference" {
  with_server(() => {
    (plant, a, _) = set_up_queue()
    plant.issue(["2026-11"])
    billed = plant.statement("2026-11").body
    expect plant.correct(plant.clerk, [release_on(plant, a, 7)]).status() == 403
    expect plant.correct(plant.boss, [release_on(plant, a, 7)]).status() == 201
    expect plant.statement("2026-11").body == billed
    expect adjustments_on(plant, "2026-12") == [
      "2026-11: -45000, 0 0 0 0 0, -45000",
      "UP 1: 0",
      "8 removed removed -7500",
      "9 removed removed -7500",
      "10 removed removed -7500",
      "UP 2: 0",
      "8 excused railroad_delay -7500",
      "9 excused railroad_delay -7500",
      "10 excused railroad_delay -7500",
    ]

    expect bottom_line(plant.statement("2026-12")) == [-45_000, 0, 45_000]
    expect adjustments_on(plant, "2027-01").is_empty()
    expect bottom_line(plant.statement("2027-01")) == [0, 0, 0]

    _ = plant.pass_through("UP 3", ["12-01", "12-01", "12-11"])
    expect bottom_line(plant.statement("2026-12")) == [-45_000, 15_000, 0]
  })
}

test "a pickup that was missed since a billed day takes a manager's correction, which fills it in" {
  with_server(() => {
    set_today("2027-01-08")
    plant = set_up("plant", opened: "2026-11-01", rate: 7_500, shed: 0)
    a = plant.pass_through("UP 1", ["11-20", "11-20", "11-27"])
    _ = plant.arrive("UP 2", "10-01", "11-24")
    plant.issue(["2026-11"])
    expect plant.statement("2026-11").int_at("due_cents") == 67_500

    log = plant.read(a)
    refused = each(plant.clerk, plant.boss).post("{a}/missed-pickups", `{"date":"2026-12-02"}`)
    expect refusal(refused) == "409 billed" and refused.contains("manager's correction")
    expect plant.read(a) == log

    change = replacement(log.id, CarLog { ..log_of(log), missed_pickups: ["2026-12-02"] })
    expect plant.correct(plant.clerk, [change]).status() == 403
    made = plant.correct(plant.boss, [change])
    days = `["2026-11-27","2026-11-28","2026-11-29","2026-11-30","2026-12-01","2026-12-02"]`
    expect made.status() == 201 and made.json_at("cars.0.after.missed_pickups") == days
    expect plant.buyer.get(a).json_at("missed_pickups") == days
    expect plant.statement("2026-12").int_at("adjustments_cents") == -30_000

    // None of these adds a billed day.
    expect plant.correct(plant.clerk, [change]).status() == 201
    expect plant.try_log(a, "missed-pickups", "11-28").json_at("missed_pickups") == days
    expect plant.try_log(a, "missed-pickups", "12-03").int_at("missed_pickups.size") == 7
  })
}

test "issuing a statement fixes its adjustments, and withdrawing it unsettles them" {
  with_server(() => {
    (plant, a, _) = set_up_queue()
    plant.issue(["2026-11"])
    _ = plant.correct(plant.boss, [release_on(plant, a, 7)])
    draft = plant.statement("2026-12").body
    expect bottom_line(plant.try_issue("2026-12")) == [-45_000, 0, 45_000]
    expect bottom_line(plant.statements(), "items.0.") == [-45_000, 0, 45_000]
    expect adjustments_on(plant, "2027-01").is_empty()

    _ = plant.correct(plant.boss, [release_on(plant, a, 8)])
    expect plant.statement("2026-12").body == draft.replace(`"issued":false`, `"issued":true`)
    expect bottom_line(plant.statement("2027-01")) == [15_000, 15_000, 0]
    expect adjustments_on(plant, "2027-01") == [
      "2026-11: 15000, 0 0 0 0 0, 15000",
      "UP 1: 0",
      "8 charged held 7500",
      "UP 2: 0",
      "8 charged siding_full 7500",
    ]

    expect plant.statement("2027-01").text_at("adjustments.0.cars.1.days.0.explanation")
      == "The car waited because the customer's cars used every spot on its siding that day."

    plant.withdraw("2026-12")
    december = plant.statement("2026-12")
    expect december.int_at("adjustments.size") == 1
      and december.int_at("adjustments.0.cents") == -30_000
    expect adjustments_on(plant, "2027-01").is_empty()

    plant.withdraw("2026-11")
    expect bottom_line(plant.statement("2026-11")) == [0, 67_500, 0]
    for month in ["2026-11", "2026-12", "2027-01"] {
      expect adjustments_on(plant, month).is_empty()
    }
  })
}

// P, Q and R earn credit in November, and S uses some of it in December. Both have been issued.
// Returns the changes that ship R with P, and that release S a day sooner.
fn set_up_credit() -> (Cast, Change, Change) {
  plant = set_up("plant", opened: "2026-11-01", rate: 7_500, dock: 5)
  days: [Str; 3] = ["11-10", "11-10", "11-11"]
  cars = [1, 2, 3].map(number => plant.pass_through("UP {number}", days, "10-0{number}"))
  s = plant.pass_through("UP 4", ["12-01", "12-01", "12-05"])
  plant.issue(["2026-11", "2026-12"])
  expect totals(plant.statement("2026-12")) == [15_000, 22_500, 0, 15_000, 7_500, 0, 0]
  (
    plant,
    replacement(id_of(cars[2]), plant.passing_log(days)),
    replacement(id_of(s), plant.passing_log(["12-01", "12-01", "12-04"])),
  )
}

test "a change in one month's credit is followed through the later months" {
  with_server(() => {
    (plant, ship_sooner, _) = set_up_credit()
    expect plant.correct(plant.boss, [ship_sooner]).status() == 201
    expect bottom_line(plant.statement("2027-01")) == [7_500, 7_500, 0]
    expect adjustments_on(plant, "2027-01") == [
      "2026-11: 0, 0 -15000 0 0 -15000, 0",
      "UP 3: -15000",
      "2026-12: 0, -15000 0 -7500 -7500 0, 7500",
    ]
  })
}

test "a statement brings forward what the last billed month now carries" {
  with_server(() => {
    (plant, ship_sooner, _) = set_up_credit()
    plant.withdraw("2026-12")
    expect plant.correct(plant.boss, [ship_sooner]).status() == 201
    if each(false, true) { plant.issue(["2026-12"]) }
    expect totals(plant.statement("2026-12")) == [15_000, 7_500, 0, 7_500, 0, 0, 7_500]
    expect bottom_line(plant.statement("2026-12")) == [0, 7_500, 0]
  })
}

test "a charge that credit had covered isn't refunded" {
  with_server(() => {
    (plant, _, release_sooner) = set_up_credit()
    expect plant.correct(plant.boss, [release_sooner]).status() == 201
    expect bottom_line(plant.statement("2027-01")) == [0, 0, 0]
    expect adjustments_on(plant, "2027-01")
      == ["2026-12: -7500, 0 0 -7500 7500 0, 0", "UP 4: 0", "5 removed removed -7500"]
  })
}

test "one correction removes a billed stay, and adds one before the same car's later stay" {
  with_server(() => {
    (plant, _, b) = set_up_queue()
    _ = plant.pass_through("UP 5", ["11-25", "11-25", "11-26"])
    plant.issue(["2026-11"])
    refused = plant.correct(plant.boss, [
      removal(id_of(b)),
      addition("UP 5", plant.passing_log(["11-14", "11-14", "11-25"])),
    ])
    expect refused.status() == 409 and refused.contains("already logged")
    expect plant.buyer.get(b).status() == 200

    forgotten = addition("UP 5", plant.passing_log(["11-14", "11-14", "11-19"]))
    expect plant.correct(plant.boss, [removal(id_of(b)), forgotten]).status() == 201
    expect bottom_line(plant.statement("2026-12")) == [-30_000, 0, 30_000]

    var lines: List<Text> = ["2026-11: -30000, 0 0 0 0 0, -30000", "UP 2: 0"]
    for day in 2..=12 {
      lines.push("{day} removed removed {if day is 5..=10 | 12 { -7_500 } else { 0 }}")
    }

    lines.append(["UP 5: 0", "14 excused arrived 0", "15 free held 0", "16 free held 0"])
    for day in 17..=19 { lines.push("{day} charged held 7500") }
    expect adjustments_on(plant, "2026-12") == lines
  })
}

test "a correction reaches only the last three issued months" {
  with_server(() => {
    plant = set_up("plant", opened: "2026-09-01", rate: 7_500)
    id = id_of(plant.pass_through("UP 1", ["09-28", "09-28", "10-03"], "09-20"))
    plant.issue(["2026-09", "2026-10", "2026-11", "2026-12"])
    log = plant.passing_log(["09-28", "09-28", "10-02"], "09-20")
    expect plant.correct(plant.boss, [replacement(id, log)]).status() == 201
    expect bottom_line(plant.statement("2027-01")) == [-7_500, 0, 7_500]

    for change in [
      replacement(id, CarLog { ..log, shipped: "2026-09-19" }),
      replacement(id, CarLog { ..log, released: "2026-09-30" }),
      removal(id),
    ] {
      expect refusal(plant.correct(plant.boss, [change])) == "409 too_old"
      expect plant.correct(plant.clerk, [change]).status() == 403
    }

    earliest = replacement(id, CarLog { ..log, released: "2026-10-01" })
    expect plant.correct(plant.boss, [earliest]).status() == 201
  })
}

test "credit is never set against an adjustment" {
  with_server(() => {
    (plant, a, b) = set_up_queue()
    plant.issue(["2026-11"])
    _ = plant.pass_through("UP 3", ["12-01", "12-01", "12-02"], "11-20")
    _ = plant.pass_through("UP 4", ["12-01", "12-02", "12-03"], "11-21")
    expect plant.correct(plant.boss, later_queue(plant, a, b)).status() == 201
    expect totals(plant.statement("2026-12")) == [0, 0, 7_500, 0, 0, 7_500, 22_500]
  })
}

test "a busy yard's log, refusals, clocks and statements match a plain model" {
  set_time_limit(5m)
  seed = each(0..24)
  with_server(() => {
    acme = set_up("acme", opened: "2027-01-01", rate: 10_000)
    busy_yard.run(acme, u64(seed))
  })
}

test "corrections, and the statements that settle them, match a plain model" {
  set_time_limit(5m)
  seed = each(0..16)
  with_server(() => {
    plant = set_up("plant", opened: "2026-09-01", rate: 7_500, dock: 2)
    disputes.run(plant, u64(seed))
  })
}

test "whatever fails, a correction is saved whole and once, and is refunded once" {
  set_time_limit(5m)
  with_server(() => {
    (plant, a, b) = set_up_queue()
    plant.issue(["2026-11"])
    body = correction_body([release_on(plant, a, 7), removal(id_of(b))])
    calls = [
      plant.boss.with_header("idempotency-key", "a")
        .new_request("POST", "{plant.path}/corrections", body),
      plant.boss.with_header("idempotency-key", "b")
        .new_request("POST", "{plant.path}/statements/2026-12", ""),
    ]

    replies = simulate(() => tasks.map_index(2, i => calls[i].send()))
    records = plant.corrections().int_at("items.size")
    outcome = (records, plant.buyer.get(a).text_at("released"), plant.buyer.get(b).status())
    expect outcome == (1, "2026-11-07", 404)
      or (outcome == (0, "2026-11-10", 200) and replies[0].end is not :status(201))

    expect calls.map(call => call.send().status()) == [201, 201]
    expect plant.corrections().int_at("items.size") == 1
    refunds = ["2026-12", "2027-01"].map(month => plant.statement(month).int_at("refund_cents"))
    expect refunds.sorted() == [0, 75_000]
  })
}

test "a clerk's correction that races with the issue of its month is either billed or refused" {
  with_server(() => {
    (plant, a, _) = set_up_queue()
    replies = simulate(only: [], () => tasks.map_index(2, i => {
      if i == 0 {
        plant.try_issue("2026-11")
      } else {
        plant.correct(plant.clerk, [release_on(plant, a, 7)])
      }
    }))

    expect (replies[1].status(), replies[0].int_at("due_cents")) is (201, 52_500) | (403, 97_500)
    expect adjustments_on(plant, "2026-12").is_empty()
  })
}

test "when two managers correct one stay at once, each record follows on from the other" {
  with_server(() => {
    (plant, a, _) = set_up_queue()
    plant.issue(["2026-11"])
    _ = add_user(plant.boss, "ann", "manager")
    managers = [copy plant.boss, log_in("ann")]
    statuses = simulate(only: [], () => {
      tasks.map_index(2, i => plant.correct(managers[i], [release_on(plant, a, 7 + i)]).status())
    })

    listed = plant.corrections()
    expect statuses == [201, 201]
    expect listed.json_at("items.0.cars.0.before") == listed.json_at("items.1.cars.0.after")
    expect plant.statement("2026-12").int_at("refund_cents")
      == if listed.text_at("items.0.by") == "ann" { 30_000 } else { 45_000 }
  })
}

// These refuse a customer's user by their role, before any row is read, as the access test shows.
// The search for a way to make each one work for an outsider would take many minutes.
const staff_writes: [Str] = [
  "POST /users",
  "DELETE /users/:id",
  "POST /customers",
  "PUT /customers/:code/terms",
  "PUT /customers/:code/sidings/:name",
  "POST /customers/:code/cars",
  "POST /customers/:code/cars/:id/delivery",
  "POST /customers/:code/cars/:id/release",
  "POST /customers/:code/cars/:id/missed-pickups",
  "DELETE /customers/:code/cars/:id",
  "DELETE /customers/:code/cars/:id/orders/:date",
  "DELETE /customers/:code/cars/:id/delivery",
  "DELETE /customers/:code/cars/:id/release",
  "DELETE /customers/:code/cars/:id/missed-pickups/:date",
  "POST /customers/:code/statements/:month",
  "POST /customers/:code/corrections",
  "DELETE /customers/:code/statements/:month",
]

test "nothing that one customer is sent depends on another's cars, terms, statements or corrections" {
  set_time_limit(5m)
  two_worlds.run(with_server, except: staff_writes, worlds => {
    acme = set_up("acme", opened: "2027-01-01", rate: 10_000)
    bolt = set_up("bolt", opened: "2027-01-01", rate: 10_000)
    waiting = bolt.arrive("UP 2", "01-03", "01-30")
    bolt.log(waiting, [("orders", "01-30")])
    bolt.issue(["2027-01"])

    _ = worlds.secretly(owner: acme.buyer, outsiders: [bolt.buyer], () => {
      _ = acme.boss.put("{acme.path}/terms", `{"free_days":0,"daily_rate_cents":5}`)
      _ = acme.boss.put("{acme.path}/sidings/shed", `{"capacity":1}`)
      arrival = acme.try_arrival("UP 1", "01-01", "01-30")
      acme.log("{acme.path}/cars/{arrival.text_at("id")}", [
        ("orders", "01-30"),
        ("delivery", "01-30"),
      ])
      acme.issue(["2027-01"])
      forgotten = addition("UP 4", acme.passing_log(["01-05", "01-05", "01-09"], shipped: "01-01"))
      expect acme.correct(acme.boss, [forgotten]).status() == 201

      // This car also comes to bolt, before and after the first of these stays.
      between = addition("UP 5", acme.passing_log(["01-12", "01-12", "01-13"], shipped: "01-01"))
      expect acme.correct(acme.boss, [between]).status() == 201
      _ = acme.arrive("UP 5", "02-01", "02-20")
      arrival
    })

    for number in ["UP 5", "UP 6"] {
      forgotten = addition(number, bolt.passing_log(["01-05", "01-05", "01-05"], shipped: "01-01"))
      expect bolt.correct(bolt.boss, [forgotten]).status() == 201
    }

    again = addition("UP 5", bolt.passing_log(["02-02", "02-02", "02-03"], shipped: "01-20"))
    expect bolt.correct(bolt.clerk, [again]).status() == 201
    worlds.also_get(["/cars/UP1", "/cars/UP5", "/cars/UP5?limit=1"])

    _ = bolt.arrive("UP 3", "02-01", "02-27")
    _ = bolt.buyer.post("{waiting}/orders", `{"siding":"shed"}`)
    for cast in [acme, bolt] {
      worlds.also_get(
        [
          "cars?all=true&limit=1", "statements?limit=1", "statements/2027-01", "statements/2027-02",
          "corrections?limit=1",
        ].map(route => "{cast.path}/{route}")
      )
    }
  })
}

// The next two tests find each route by themselves. If one can't make a request work, send that
// route one here.
fn set_up_customer(name: Str) -> access_test.Customer {
  cast = set_up(name, opened: "2027-01-01", rate: 10_000)
  mark = name.first_bytes(4)

  // A list of statements has only amounts to tell it from another's, so each gets its own rate.
  rate =
    100_003 + 70_001 * (access_test.names.find_where(it => it == name) else panic("it's listed"))
  terms = json.object().put("free_days", 2).put("daily_rate_cents", rate)
  expect cast.boss.put("{cast.path}/terms", terms.finish()).status() == 200

  gone = cast.arrive("{mark} 1", "02-01", "02-05")
  cast.log(gone, [("orders", "02-05"), ("delivery", "02-06"), ("release", "02-12")])
  cast.log(gone, [("missed-pickups", "02-13")])
  late = cast.arrive("{mark} 3", "01-02", "01-05")
  cast.log(late, [("orders", "01-05")])
  _ = cast.clerk.post("{late}/delivery", `{"date":"2027-01-06","released":"2027-01-12"}`)
  mistake = cast.arrive("{mark} 4", "02-14", "02-15")
  cast.log(mistake, [
    ("orders", "02-15"),
    ("delivery", "02-16"),
    ("release", "02-17"),
    ("missed-pickups", "02-17"),
  ])
  for event in ["missed-pickups/2027-02-17", "release", "delivery", "orders/2027-02-15"] {
    expect cast.clerk.delete("{mistake}/{event}").status() == 200
  }

  waiting = cast.arrive("{mark} 2", "02-02", "02-05")
  expect cast.buyer.post("{waiting}/orders", `{"siding":"dock"}`).status() == 200
  expect cast.buyer.get("/cars/{mark}2").status() == 200

  forgotten = cast.passing_log(["01-20", "01-20", "01-21"], shipped: "01-02")
  longer = cast.passing_log(["01-05", "01-06", "01-13"], shipped: "01-02")
  for change in [
    addition("{mark} 5", CarLog { ..forgotten, missed_pickups: ["2027-01-22"] }),
    replacement(id_of(late), longer, was: log_of(cast.read(late))),
    removal(id_of(cast.arrive("{mark} 6", "01-02", "01-25"))),
  ] {
    body = correction_body([change], "{name} sent a fax")
    expect cast.clerk.post("{cast.path}/corrections", body).status() == 201
  }

  cast.issue(["2027-01"])
  cast.withdraw("2027-01")
  cast.issue(["2027-01"])
  expect cast.statement("2027-02").status() == 200

  spare_id = add_user(cast.boss, "{name}-spare", "customer", name)
  _ = add_user(cast.boss, "{name}-new", "customer", name)
  change =
    json.object().put("old_password", "{name}-new password").put("new_password", "another one")
  expect log_in("{name}-new").put("/password", change.finish()).status() == 200

  access_test.Customer {
    people: [cast.buyer],
    staff: [cast.boss, cast.clerk],
    staff_only: [
      "/users/*",
      "/customers",
      "PUT /customers/*",
      "DELETE /customers/*",
      "POST /customers/* except /customers/:code/cars/:id/orders",
    ],
    refused: [
      (cast.clerk, "/users/*"),
      (cast.clerk, "PUT /customers/*"),
      (cast.clerk, "POST /customers"),
    ],
    leavers: [(log_in("{name}-spare"), cast.boss.new_request("DELETE", "/users/{spare_id}", ""))],
  }
}

test "each route keeps customers apart" {
  set_time_limit(5m)
  access_test.run(with_server, set_up_customer)
}

test "no sequence of requests breaks a rule" (seed: request_search.Seed) {
  set_time_limit(5m)
  request_search.run(with_server, seed, name => {
    // Only `people` send its requests, and it's the staff who can break most rules.
    customer = set_up_customer(name)
    access_test.Customer { people: customer.staff + customer.people }
  })
}
