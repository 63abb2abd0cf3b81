// Statements: their charges and credit, and issuing and withdrawing them.
import tasks
import server/scenarios { wait }
import ../helpers/readings { refusal, totals }
import ../helpers/steps { Cast, log_in, set_up }
import ../main { with_server }

with scenarios

test "statements explain each charged day, and a stay goes on across the end of a month" {
  with_server(() => {
    acme = set_up("acme", opened: "2027-01-01", rate: 10_000)
    blocker = acme.arrive("UP 1", "01-20", "01-25")
    acme.log(blocker, [("orders", "01-25"), ("delivery", "01-26"), ("release", "01-31")])
    car = acme.arrive("UP 2", "01-20", "01-29")
    acme.log(car, [("orders", "01-29"), ("delivery", "02-02"), ("release", "02-05")])

    january = acme.statement("2027-01")
    expect january.int_at("charges_cents") == 30_000 and january.int_at("cars.1.free_days") == 2
    expect january.json_at("cars.0.days.4")
      == `{"date":"2027-01-29","status":"charged","reason":"held","cents":10000,`
        + `"explanation":"The customer held the car on its siding."}`

    // The car that was in the way left in January, but it still cost the other its free days.
    february = acme.statement("2027-02")
    expect february.int_at("cars.size") == 1 and february.int_at("charges_cents") == 30_000
    expect february.int_at("cars.0.excused_days") == 2 and february.int_at("cars.0.free_days") == 0

    expect acme.statement("2027-03").text_at("through") == "2027-03-01"
    for month in ["2026-12", "2027-04", "2027-13", "0000-01", "9999-12"] {
      expect acme.statement(month).status() == 404
    }
  })
}

test "a plant that releases a car a day pays the same, whenever its spots are refilled" {
  with_server(() => {
    plant = set_up("plant", opened: "2026-10-01", rate: 7_500, dock: 4)
    (refill_delay, full_days, held_days) = each((1, 105, 50), (0, 91, 64))
    for at in 0..20 {
      (delivered, released) = (if at < 4 { 2 } else { at - 1 + refill_delay }, at + 3)
      car = plant.send_for("UP {at + 1}", "11-02")
      plant.log(car, [("delivery", "11-{delivered.zero_pad(2)}")])
      plant.log(car, [("release", "11-{released.zero_pad(2)}")])
    }

    bill = plant.statement("2026-11")
    expect bill.int_at("due_cents") == 1_162_500
    expect bill.body.count(`"status":"charged","reason":"siding_full"`) == full_days
    expect bill.body.count(`"status":"charged","reason":"held"`) == held_days
    expect not bill.contains("railroad_delay")
  })
}

test "cars that come the day after their spots were released weren't held up" {
  with_server(() => {
    plant = set_up("plant", opened: "2026-10-01", rate: 7_500, dock: 2)
    for number in ["UP 1", "UP 2"] {
      plant.log(plant.send_for(number, "11-02"), [("delivery", "11-02"), ("release", "11-06")])
    }

    (delivered, earned) = each(("11-07", 0), ("11-08", 7_500))
    plant.log(plant.send_for("UP 3", "11-03", shipped: "10-28"), [("delivery", delivered)])
    plant.log(plant.send_for("UP 4", "11-04", shipped: "10-29"), [("delivery", delivered)])
    bill = plant.statement("2026-11")
    expect bill.int_at("credit_earned_cents") == earned
    expect bill.int_at("cars.3.credits.size") == earned / 7_500
  })
}

// Three days' shipments arrive on the last day of January, and earn $300. The railroad then leaves
// two in the yard, and the customer holds the third, whose path is returned.
fn bunch_up(acme: Cast) -> Text {
  acme.resize("dock", 3, "01-01")
  cars = [1, 2, 3].map(number => acme.arrive("UP {number}", "01-2{number}", "01-31"))
  for car in cars { acme.log(car, [("orders", "01-31")]) }
  acme.log(cars[2], [("delivery", "01-31")])
  cars[2]
}

test "credit never takes a statement below zero, and the rest is carried forward once" {
  with_server(() => {
    acme = set_up("acme", opened: "2027-01-01", rate: 10_000)
    car = bunch_up(acme)
    january = acme.statement("2027-01")
    expect january.int_at("credit_earned_cents") == 30_000 and january.int_at("due_cents") == 0
    expect january.int_at("cars.2.credits.0.cents") == 20_000

    (date, due, left) = each(("02-03", 0, 20_000), ("02-05", 0, 0), ("02-06", 10_000, 0))
    acme.log(car, [("release", date)])
    february = acme.statement("2027-02")
    expect february.int_at("credit_brought_forward_cents") == 30_000
    expect february.int_at("credit_earned_cents") == 0 and february.int_at("due_cents") == due
    expect february.int_at("credit_expired_cents") == left
    march = acme.statement("2027-03")
    expect march.int_at("credit_brought_forward_cents") == 0
  })
}

test "older credit is used first and the rest of it expires, whichever months have been issued" {
  with_server(() => {
    plant = set_up("plant", opened: "2026-10-01", rate: 7_500, dock: 5)
    for (number, shipped, arrived, released) in [
      ("UP 1", "10-01", "10-10", "10-11"),
      ("UP 2", "10-02", "10-10", "10-11"),
      ("UP 3", "10-03", "10-10", "10-11"),
      ("UP 4", "11-01", "11-10", "11-13"),
      ("UP 5", "11-02", "11-10", "11-11"),
    ] {
      car = plant.send_for(number, arrived, shipped)
      plant.log(car, [("delivery", arrived), ("release", released)])
    }

    months: List<(Text, List<Int>)> = [
      ("2026-10", [0, 0, 22_500, 0, 0, 22_500, 0]),
      ("2026-11", [7_500, 22_500, 7_500, 7_500, 15_000, 7_500, 0]),
      ("2026-12", [0, 7_500, 0, 0, 7_500, 0, 0]),
    ]

    for (month, expected) in months[..each(0..=3)] {
      expect totals(plant.try_issue(month)) == expected
      expect totals(plant.statements(), "items.0.") == expected
    }

    for (month, expected) in months { expect totals(plant.statement(month)) == expected }
  })
}

test "a draft shows what would expire if its month ended today" {
  with_server(() => {
    acme = set_up("acme", opened: "2027-01-01", rate: 10_000)
    cars = [1, 2].map(number => acme.arrive("UP {number}", "02-0{number}", "02-26"))
    for car in cars { acme.log(car, [("orders", "02-26")]) }
    acme.log(cars[0], [("delivery", "02-27"), ("release", "02-27")])
    acme.log(cars[1], [("delivery", "02-28")])
    expect totals(acme.statement("2027-03")) == [0, 10_000, 0, 0, 10_000, 0, 0]
    wait(24h)
    expect totals(acme.statement("2027-03")) == [10_000, 10_000, 0, 10_000, 0, 0, 0]
  })
}

test "statements are issued in order, once each, when their months are over" {
  with_server(() => {
    acme = set_up("acme", opened: "2027-01-01", rate: 10_000)
    _ = bunch_up(acme)
    draft = acme.statement("2027-02").body
    expect refusal(acme.try_issue("2027-02")) == "409 out_of_order"
    expect acme.try_issue("2026-12").status() == 404
    expect acme.clerk.post("{acme.path}/statements/2027-01", "").status() == 403
    acme.issue(["2027-01"])
    expect refusal(acme.try_issue("2027-01")) == "409 already_issued"
    expect acme.statement("2027-02").body == draft

    expect acme.try_issue("2027-02").int_at("due_cents") == 230_000
    expect acme.statement("2027-02").body == draft.replace(`"issued":false`, `"issued":true`)
    expect acme.statements().text_at("items.0.month") == "2027-02"
    expect refusal(acme.try_withdraw("2027-01")) == "409 not_latest"

    wait(24h * 30)
    expect refusal(log_in("boss").post("{acme.path}/statements/2027-03", ""))
      == "409 month_not_over"
  })
}

test "a month that has been billed can't be changed until its statement is withdrawn" {
  with_server(() => {
    acme = set_up("acme", opened: "2027-01-01", rate: 10_000)
    car = bunch_up(acme)
    acme.issue(["2027-01"])
    for reply in [
      acme.try_arrival("UP 9", "01-01", "01-31"),
      acme.try_log(car, "release", "01-31"),
      acme.clerk.delete("{car}/delivery"),
      acme.clerk.delete(car),
      acme.boss.put("{acme.path}/sidings/dock", `{"capacity":9,"date":"2027-01-31"}`),
    ] {
      expect reply.status() == 409 and reply.contains("has been issued")
    }

    acme.withdraw("2027-01")
    expect acme.try_withdraw("2027-01").status() == 404
    acme.log(car, [("release", "01-31")])
    acme.issue(["2027-01"])

    // A missed pickup can add the billed day once the month is open again, and no sooner.
    for date in ["01-31", "02-02"] {
      expect refusal(acme.try_log(car, "missed-pickups", date)) == "409 billed"
    }

    acme.withdraw("2027-01")
    expect acme.try_log(car, "missed-pickups", "02-02").json_at("missed_pickups")
      == `["2027-01-31","2027-02-01","2027-02-02"]`
  })
}

// This runs many times, each with another crash, power loss or disk fault.
test "whatever fails, what was acknowledged is kept, and a retry bills nothing twice" {
  set_time_limit(5m)
  with_server(() => {
    acme = set_up("acme", opened: "2027-01-01", rate: 10_000)
    car = bunch_up(acme)
    calls = [
      acme.boss.with_header("idempotency-key", "a")
        .new_request("POST", "{acme.path}/statements/2027-01", ""),
      acme.clerk.with_header("idempotency-key", "b")
        .new_request("POST", "{car}/release", `{"date":"2027-02-06"}`),
    ]

    replies = simulate(() => tasks.map_index(2, i => calls[i].send()))
    if replies[0].end is :status(201) { expect acme.statements().int_at("items.size") == 1 }

    if replies[1].end is :status(200) {
      expect acme.buyer.get(car).text_at("released") == "2027-02-06"
    }

    expect calls.map(call => call.send().status()) == [201, 200]
    expect acme.statements().int_at("items.size") == 1
    expect acme.statement("2027-02").int_at("due_cents") == 10_000
  })
}

test "a late event that races with the issue of its month is either billed or refused" {
  with_server(() => {
    acme = set_up("acme", opened: "2027-01-01", rate: 10_000)
    replies = simulate(only: [], () => tasks.map_index(2, i => {
      if i == 0 { acme.try_issue("2027-01") } else { acme.try_arrival("UP 1", "01-01", "01-20") }
    }))

    outcome = (replies[1].status(), acme.statement("2027-01").int_at("due_cents"))
    expect replies[0].status() == 201 and outcome is (201, 90_000) | (409, 0)
  })
}

test "each customer's list has its own statements, and no other's" {
  with_server(() => {
    // One's code begins with the other's, so their rows are next to each other.
    casts = ["acme", "acme-2"].map(code => set_up(code, opened: "2027-01-01", rate: 10_000))
    for at, cast in casts {
      _ = cast.arrive("UP {at}", "01-01", "01-2{at}")
      cast.issue(["2027-01", "2027-02"].first_items(at + 1))
    }

    due: List<List<Int>> = [[90_000], [280_000, 80_000]]
    for at, amounts in due {
      (own, other) = (casts[at], casts[1 - at])
      listed = own.statements()
      expect listed.int_at("items.size") == amounts.size
      for i, amount in amounts { expect listed.int_at("items.{i}.due_cents") == amount }
      expect other.buyer.get("{own.path}/statements").status() == 404
    }
  })
}
