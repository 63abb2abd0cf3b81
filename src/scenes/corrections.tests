// Making a correction, and its record. adjustments.tests has those that change a billed day.
import server/scenarios
import ../helpers/changes {
  CarLog, Change, Order, addition, correction_body, log_of, removal, replacement,
}
import ../helpers/queue { later_queue, release_on, set_up_queue }
import ../helpers/readings { is_overfull, refusal }
import ../helpers/steps { add_user, id_of, log_in, set_up }
import ../main { with_server }

with scenarios

test "a clerk corrects a stay, which keeps its terms, and only its customer sees the record" {
  with_server(() => {
    (plant, a, _) = set_up_queue()
    _ = plant.boss.put("{plant.path}/terms", `{"free_days":2,"daily_rate_cents":9000}`)
    made = plant.correct(plant.clerk, [release_on(plant, a, 7)])
    expect made.status() == 201 and made.text_at("date") == "2027-03-01"
    expect plant.buyer.get(a).int_at("daily_rate_cents") == 7_500
    bill = plant.statement("2026-11")
    expect bill.int_at("due_cents") == 52_500 and bill.json_at("adjustments") == "[]"

    listed = plant.corrections()
    expect listed.json_at("items") == "[{made.body}]"
    expect made.text_at("by") == "plant-clerk"
    expect made.text_at("reason") == "Released by fax on the 7th"
    expect made.text_at("cars.0.before.released") == "2026-11-10"
    expect made.text_at("cars.0.after.released") == "2026-11-07"

    expect plant.correct(plant.buyer, [release_on(plant, a, 6)]).status() == 403
    bolt = set_up("bolt", opened: "2027-01-01", rate: 10_000)
    expect bolt.buyer.get("{plant.path}/corrections").status() == 404
  })
}

test "a correction's changes happen together or not at all" {
  with_server(() => {
    (plant, a, b) = set_up_queue()
    expect is_overfull(plant.correct(plant.boss, [release_on(plant, a, 12)]))
    expect plant.statement("2026-11").int_at("due_cents") == 97_500
    expect plant.corrections().int_at("items.size") == 0

    changes = later_queue(plant, a, b)
    expect plant.correct(plant.boss, each(copy changes, changes.reversed())).status() == 201
    expect plant.statement("2026-11").int_at("due_cents") == 120_000
  })
}

test "room is judged from the earliest of a correction's changes to a siding" {
  with_server(() => {
    (plant, a, b) = set_up_queue()
    in_the_way = addition("UP 3", plant.passing_log(["11-03", "11-03", "11-04"]))
    later = addition("UP 4", plant.passing_log(["11-20", "11-20", "11-21"]))
    for changes in [
      [copy in_the_way, copy later],
      [copy later, copy in_the_way],
      [release_on(plant, a, 11), in_the_way],
      [replacement(id_of(b), plant.passing_log(["11-02", "11-09", "11-12"])), later],
    ] {
      expect is_overfull(plant.correct(plant.clerk, changes))
    }
  })
}

test "a forgotten stay gets today's terms, and the records are paged and outlast their author" {
  with_server(() => {
    (plant, _, b) = set_up_queue()
    _ = plant.boss.put("{plant.path}/terms", `{"free_days":1,"daily_rate_cents":9000}`)
    ann_id = add_user(plant.boss, "ann", "clerk")
    added = plant.correct(log_in("ann"), [
      addition("up0009", CarLog { shipped: "2026-11-20", arrived: "2026-11-25" }),
    ])
    id = added.text_at("cars.0.after.id")
    expect added.json_at("cars")
      == `[{"before":null,"after":{"id":"ID","car":"UP 9",`.replace("ID", id)
        + `"free_days":1,"daily_rate_cents":9000,"shipped":"2026-11-20","arrived":"2026-11-25",`
        + `"orders":[],"delivered":null,"released":null,"missed_pickups":[]}}]`
    expect plant.buyer.get("{plant.path}/cars/{id}").text_at("car") == "UP 9"

    removed = plant.correct(plant.clerk, [removal(id_of(b)), removal(id)])
    expect removed.json_at("cars.0.after") == "null" and plant.buyer.get(b).status() == 404
    expect plant.boss.delete("/users/{ann_id}").status() == 204

    first = plant.buyer.get("{plant.path}/corrections?limit=1")
    second = plant.buyer.get("{plant.path}/corrections?from={first.text_at("next")}")
    expect first.json_at("items") == "[{removed.body}]"
    expect second.json_at("items") == "[{added.body}]" and second.json_at("next") == "null"
  })
}

test "a correction needs a reason, and 1 to 50 changes that are each of one kind" {
  with_server(() => {
    (plant, a, b) = set_up_queue()
    log = plant.passing_log(["11-02", "11-02", "11-07"])
    good = replacement(id_of(a), log)
    one_day = plant.passing_log(["11-20", "11-20", "11-20"])
    forgotten = List.filled_by(51, at => addition("BN {at}", one_day))
    for body in [
      correction_body([good], ""),
      correction_body([good], "x".repeat(201)),
      correction_body([]),
      correction_body(forgotten),
      correction_body([good, removal(id_of(b)), removal(id_of(a))]),
      correction_body([Change { ..good, car: "UP 1" }]),
      correction_body([Change { ..good, remove: true }]),
      correction_body([replacement(id_of(a), CarLog { ..log, shipped: none })]),
      correction_body([replacement(id_of(a), CarLog { ..log, arrived: none })]),
      correction_body([Change { id: id_of(a), remove: false }]),
      correction_body([Change { car: "UP 1", remove: true }]),
      correction_body([Change { ..forgotten[0], car: none }]),
      correction_body([addition("boxcar", one_day)]),
      correction_body([Change { ..forgotten[0], was: log_of(plant.read(a)) }]),
      correction_body([Change { ..good, was: CarLog { shipped: "2026-10-01" } }]),
    ] {
      expect plant.clerk.post("{plant.path}/corrections", body).status() == 400
    }

    bolt = set_up("bolt", opened: "2027-01-01", rate: 10_000)
    others = bolt.arrive("UP 3", "02-01", "02-02")
    for unknown in [removal(id_of(others)), release_on(plant, others, 7), removal("none")] {
      expect plant.correct(plant.clerk, [good, unknown]).status() == 404
    }

    largest = correction_body(forgotten[..50], "é".repeat(200))
    expect plant.clerk.post("{plant.path}/corrections", largest).int_at("cars.size") == 50
  })
}

test "a corrected log is refused as its events would be" {
  with_server(() => {
    (plant, a, _) = set_up_queue()
    log = plant.passing_log(["11-02", "11-02", "11-07"])
    for (bad, expected) in [
      (CarLog { ..log, shipped: "2026-11-03" }, "409 out_of_order"),
      (CarLog { ..log, arrived: "2026-10-31" }, "400 before_opening"),
      (CarLog { ..log, arrived: "2026-11-03" }, "409 out_of_order"),
      (CarLog { ..log, orders: [Order("2027-03-02", "dock")] }, "400 future_date"),
      (CarLog { ..log, orders: [Order("2026-11-03", "dock")] }, "409 out_of_order"),
      (CarLog { ..log, orders: [Order("2026-11-02", "pier")] }, "409 no_siding"),
      (CarLog { ..log, orders: none }, "409 not_ordered"),
      (CarLog { ..log, delivered: none }, "409 not_delivered"),
      (CarLog { ..log, released: "2026-11-01" }, "409 out_of_order"),
      (CarLog { ..log, released: "2027-03-02" }, "400 future_date"),
      (CarLog { ..log, released: none, missed_pickups: ["2026-11-08"] }, "409 not_released"),
      (CarLog { ..log, missed_pickups: ["2026-11-08", "2026-11-06"] }, "409 out_of_order"),
      (CarLog { ..log, missed_pickups: ["2027-03-02"] }, "400 future_date"),
    ] {
      expect refusal(plant.correct(plant.clerk, [replacement(id_of(a), bad)])) == expected
    }
  })
}

test "a correction takes orders in turn, judges only new ones, and fills in missed days" {
  with_server(() => {
    acme = set_up("acme", opened: "2027-01-01", rate: 10_000)
    shed = "{acme.path}/sidings/shed"
    _ = acme.boss.put(shed, `{"capacity":1,"date":"2027-01-01"}`)
    car = acme.arrive("UP 1", "02-01", "02-02")
    _ = acme.clerk.post("{car}/orders", `{"siding":"shed","date":"2027-02-03"}`)
    expect acme.boss.put(shed, `{"capacity":0,"date":"2027-01-01"}`).status() == 200

    var log = CarLog {
      shipped: "2027-02-01",
      arrived: "2027-02-02",
      delivered: "2027-02-07",
      released: "2027-02-08",
      missed_pickups: ["2027-02-12", "2027-02-10", "2027-02-12"],
    }

    later = [Order("2027-02-05", "dock"), Order("2027-02-06", "dock")]
    log.orders = [Order("2027-02-04", "dock"), Order("2027-02-04", "shed")] + later
    expect refusal(acme.correct(acme.clerk, [replacement(id_of(car), log)])) == "409 no_siding"
    log.orders = [Order("2027-02-03", "dock"), Order("2027-02-03", "shed")] + later
    expect acme.correct(acme.clerk, [replacement(id_of(car), log)]).status() == 201

    shown = acme.buyer.get(car)
    expect shown.json_at("orders")
      == `[{"date":"2027-02-03","siding":"dock"},{"date":"2027-02-03","siding":"shed"},`
        + `{"date":"2027-02-05","siding":"dock"},{"date":"2027-02-06","siding":"dock"}]`
    expect shown.json_at("missed_pickups")
      == `["2027-02-08","2027-02-09","2027-02-10","2027-02-11","2027-02-12"]`
  })
}
