// Correcting a billed month, and settling the difference on a later statement.
import tasks
import server/scenarios
import ../helpers/changes {
  CarLog, Change, addition, correction_body, log_of, removal, replacement,
}
import ../helpers/queue { later_queue, release_on, set_up_queue }
import ../helpers/readings { adjustments_on, bottom_line, refusal, totals }
import ../helpers/steps { Cast, add_user, id_of, log_in, set_today, set_up }
import ../main { with_server }

with scenarios

test "a manager corrects a billed month, and the next statement settles the difference" {
  with_server(() => {
    (plant, a, _) = set_up_queue()
    plant.issue(["2026-11"])
    billed = plant.statement("2026-11").body
    expect plant.correct(plant.clerk, [release_on(plant, a, 7)]).status() == 403
    expect plant.correct(plant.boss, [release_on(plant, a, 7)]).status() == 201
    expect plant.statement("2026-11").body == billed
    expect adjustments_on(plant, "2026-12") == [
      "2026-11: -45000, 0 0 0 0 0, -45000",
      "UP 1: 0",
      "8 removed removed -7500",
      "9 removed removed -7500",
      "10 removed removed -7500",
      "UP 2: 0",
      "8 excused railroad_delay -7500",
      "9 excused railroad_delay -7500",
      "10 excused railroad_delay -7500",
    ]

    expect bottom_line(plant.statement("2026-12")) == [-45_000, 0, 45_000]
    expect adjustments_on(plant, "2027-01").is_empty()
    expect bottom_line(plant.statement("2027-01")) == [0, 0, 0]

    _ = plant.pass_through("UP 3", ["12-01", "12-01", "12-11"])
    expect bottom_line(plant.statement("2026-12")) == [-45_000, 15_000, 0]
  })
}

test "a pickup that was missed since a billed day takes a manager's correction, which fills it in" {
  with_server(() => {
    set_today("2027-01-08")
    plant = set_up("plant", opened: "2026-11-01", rate: 7_500, shed: 0)
    a = plant.pass_through("UP 1", ["11-20", "11-20", "11-27"])
    _ = plant.arrive("UP 2", "10-01", "11-24")
    plant.issue(["2026-11"])
    expect plant.statement("2026-11").int_at("due_cents") == 67_500

    log = plant.read(a)
    refused = each(plant.clerk, plant.boss).post("{a}/missed-pickups", `{"date":"2026-12-02"}`)
    expect refusal(refused) == "409 billed" and refused.contains("manager's correction")
    expect plant.read(a) == log

    change = replacement(log.id, CarLog { ..log_of(log), missed_pickups: ["2026-12-02"] })
    expect plant.correct(plant.clerk, [change]).status() == 403
    made = plant.correct(plant.boss, [change])
    days = `["2026-11-27","2026-11-28","2026-11-29","2026-11-30","2026-12-01","2026-12-02"]`
    expect made.status() == 201 and made.json_at("cars.0.after.missed_pickups") == days
    expect plant.buyer.get(a).json_at("missed_pickups") == days
    expect plant.statement("2026-12").int_at("adjustments_cents") == -30_000

    // None of these adds a billed day.
    expect plant.correct(plant.clerk, [change]).status() == 201
    expect plant.try_log(a, "missed-pickups", "11-28").json_at("missed_pickups") == days
    expect plant.try_log(a, "missed-pickups", "12-03").int_at("missed_pickups.size") == 7
  })
}

test "issuing a statement fixes its adjustments, and withdrawing it unsettles them" {
  with_server(() => {
    (plant, a, _) = set_up_queue()
    plant.issue(["2026-11"])
    _ = plant.correct(plant.boss, [release_on(plant, a, 7)])
    draft = plant.statement("2026-12").body
    expect bottom_line(plant.try_issue("2026-12")) == [-45_000, 0, 45_000]
    expect bottom_line(plant.statements(), "items.0.") == [-45_000, 0, 45_000]
    expect adjustments_on(plant, "2027-01").is_empty()

    _ = plant.correct(plant.boss, [release_on(plant, a, 8)])
    expect plant.statement("2026-12").body == draft.replace(`"issued":false`, `"issued":true`)
    expect bottom_line(plant.statement("2027-01")) == [15_000, 15_000, 0]
    expect adjustments_on(plant, "2027-01") == [
      "2026-11: 15000, 0 0 0 0 0, 15000",
      "UP 1: 0",
      "8 charged held 7500",
      "UP 2: 0",
      "8 charged siding_full 7500",
    ]

    expect plant.statement("2027-01").text_at("adjustments.0.cars.1.days.0.explanation")
      == "The car waited because the customer's cars used every spot on its siding that day."

    plant.withdraw("2026-12")
    december = plant.statement("2026-12")
    expect december.int_at("adjustments.size") == 1
      and december.int_at("adjustments.0.cents") == -30_000
    expect adjustments_on(plant, "2027-01").is_empty()

    plant.withdraw("2026-11")
    expect bottom_line(plant.statement("2026-11")) == [0, 67_500, 0]
    for month in ["2026-11", "2026-12", "2027-01"] {
      expect adjustments_on(plant, month).is_empty()
    }
  })
}

// P, Q and R earn credit in November, and S uses some of it in December. Both have been issued.
// Returns the changes that ship R with P, and that release S a day sooner.
fn set_up_credit() -> (Cast, Change, Change) {
  plant = set_up("plant", opened: "2026-11-01", rate: 7_500, dock: 5)
  days: [Str; 3] = ["11-10", "11-10", "11-11"]
  cars = [1, 2, 3].map(number => plant.pass_through("UP {number}", days, "10-0{number}"))
  s = plant.pass_through("UP 4", ["12-01", "12-01", "12-05"])
  plant.issue(["2026-11", "2026-12"])
  expect totals(plant.statement("2026-12")) == [15_000, 22_500, 0, 15_000, 7_500, 0, 0]
  (
    plant,
    replacement(id_of(cars[2]), plant.passing_log(days)),
    replacement(id_of(s), plant.passing_log(["12-01", "12-01", "12-04"])),
  )
}

test "a change in one month's credit is followed through the later months" {
  with_server(() => {
    (plant, ship_sooner, _) = set_up_credit()
    expect plant.correct(plant.boss, [ship_sooner]).status() == 201
    expect bottom_line(plant.statement("2027-01")) == [7_500, 7_500, 0]
    expect adjustments_on(plant, "2027-01") == [
      "2026-11: 0, 0 -15000 0 0 -15000, 0",
      "UP 3: -15000",
      "2026-12: 0, -15000 0 -7500 -7500 0, 7500",
    ]
  })
}

test "a statement brings forward what the last billed month now carries" {
  with_server(() => {
    (plant, ship_sooner, _) = set_up_credit()
    plant.withdraw("2026-12")
    expect plant.correct(plant.boss, [ship_sooner]).status() == 201
    if each(false, true) { plant.issue(["2026-12"]) }
    expect totals(plant.statement("2026-12")) == [15_000, 7_500, 0, 7_500, 0, 0, 7_500]
    expect bottom_line(plant.statement("2026-12")) == [0, 7_500, 0]
  })
}

test "a charge that credit had covered isn't refunded" {
  with_server(() => {
    (plant, _, release_sooner) = set_up_credit()
    expect plant.correct(plant.boss, [release_sooner]).status() == 201
    expect bottom_line(plant.statement("2027-01")) == [0, 0, 0]
    expect adjustments_on(plant, "2027-01")
      == ["2026-12: -7500, 0 0 -7500 7500 0, 0", "UP 4: 0", "5 removed removed -7500"]
  })
}

test "one correction removes a billed stay, and adds one before the same car's later stay" {
  with_server(() => {
    (plant, _, b) = set_up_queue()
    _ = plant.pass_through("UP 5", ["11-25", "11-25", "11-26"])
    plant.issue(["2026-11"])
    refused = plant.correct(plant.boss, [
      removal(id_of(b)),
      addition("UP 5", plant.passing_log(["11-14", "11-14", "11-25"])),
    ])
    expect refused.status() == 409 and refused.contains("already logged")
    expect plant.buyer.get(b).status() == 200

    forgotten = addition("UP 5", plant.passing_log(["11-14", "11-14", "11-19"]))
    expect plant.correct(plant.boss, [removal(id_of(b)), forgotten]).status() == 201
    expect bottom_line(plant.statement("2026-12")) == [-30_000, 0, 30_000]

    var lines: List<Text> = ["2026-11: -30000, 0 0 0 0 0, -30000", "UP 2: 0"]
    for day in 2..=12 {
      lines.push("{day} removed removed {if day is 5..=10 | 12 { -7_500 } else { 0 }}")
    }

    lines.append(["UP 5: 0", "14 excused arrived 0", "15 free held 0", "16 free held 0"])
    for day in 17..=19 { lines.push("{day} charged held 7500") }
    expect adjustments_on(plant, "2026-12") == lines
  })
}

test "mending a car's number gives the stay today's terms" {
  with_server(() => {
    set_today("2027-01-08")
    plant = set_up("plant", opened: "2026-11-01", rate: 7_500, shed: 1)
    days: [Str; 3] = ["11-02", "11-02", "11-06"]
    car = plant.pass_through("TT 24", days)
    expect plant.try_issue("2026-11").int_at("due_cents") == 15_000
    _ = plant.boss.put("{plant.path}/terms", `{"free_days":1,"daily_rate_cents":10000}`)

    mended = [removal(id_of(car)), addition("TT 42", plant.passing_log(days))]
    expect plant.correct(plant.boss, mended).status() == 201
    expect plant.statement("2026-11").int_at("due_cents") == 15_000
    expect bottom_line(plant.statement("2026-12")) == [15_000, 15_000, 0]
  })
}

test "a correction reaches only the last three issued months" {
  with_server(() => {
    plant = set_up("plant", opened: "2026-09-01", rate: 7_500)
    id = id_of(plant.pass_through("UP 1", ["09-28", "09-28", "10-03"], "09-20"))
    plant.issue(["2026-09", "2026-10", "2026-11", "2026-12"])
    log = plant.passing_log(["09-28", "09-28", "10-02"], "09-20")
    expect plant.correct(plant.boss, [replacement(id, log)]).status() == 201
    expect bottom_line(plant.statement("2027-01")) == [-7_500, 0, 7_500]

    for change in [
      replacement(id, CarLog { ..log, shipped: "2026-09-19" }),
      replacement(id, CarLog { ..log, released: "2026-09-30" }),
      removal(id),
    ] {
      expect refusal(plant.correct(plant.boss, [change])) == "409 too_old"
      expect plant.correct(plant.clerk, [change]).status() == 403
    }

    earliest = replacement(id, CarLog { ..log, released: "2026-10-01" })
    expect plant.correct(plant.boss, [earliest]).status() == 201
  })
}

test "credit is never set against an adjustment" {
  with_server(() => {
    (plant, a, b) = set_up_queue()
    plant.issue(["2026-11"])
    _ = plant.pass_through("UP 3", ["12-01", "12-01", "12-02"], "11-20")
    _ = plant.pass_through("UP 4", ["12-01", "12-02", "12-03"], "11-21")
    expect plant.correct(plant.boss, later_queue(plant, a, b)).status() == 201
    expect totals(plant.statement("2026-12")) == [0, 0, 7_500, 0, 0, 7_500, 22_500]
  })
}

test "whatever fails, a correction is saved whole and once, and is refunded once" {
  set_time_limit(5m)
  with_server(() => {
    (plant, a, b) = set_up_queue()
    plant.issue(["2026-11"])
    body = correction_body([release_on(plant, a, 7), removal(id_of(b))])
    calls = [
      plant.boss.with_header("idempotency-key", "a")
        .new_request("POST", "{plant.path}/corrections", body),
      plant.boss.with_header("idempotency-key", "b")
        .new_request("POST", "{plant.path}/statements/2026-12", ""),
    ]

    replies = simulate(() => tasks.map_index(2, i => calls[i].send()))
    records = plant.corrections().int_at("items.size")
    outcome = (records, plant.buyer.get(a).text_at("released"), plant.buyer.get(b).status())
    expect outcome == (1, "2026-11-07", 404)
      or (outcome == (0, "2026-11-10", 200) and replies[0].end is not :status(201))

    expect calls.map(call => call.send().status()) == [201, 201]
    expect plant.corrections().int_at("items.size") == 1
    refunds = ["2026-12", "2027-01"].map(month => plant.statement(month).int_at("refund_cents"))
    expect refunds.sorted() == [0, 75_000]
  })
}

test "a clerk's correction that races with the issue of its month is either billed or refused" {
  with_server(() => {
    (plant, a, _) = set_up_queue()
    replies = simulate(only: [], () => tasks.map_index(2, i => {
      if i == 0 {
        plant.try_issue("2026-11")
      } else {
        plant.correct(plant.clerk, [release_on(plant, a, 7)])
      }
    }))

    expect (replies[1].status(), replies[0].int_at("due_cents")) is (201, 52_500) | (403, 97_500)
    expect adjustments_on(plant, "2026-12").is_empty()
  })
}

test "when two managers correct one stay at once, each record follows on from the other" {
  with_server(() => {
    (plant, a, _) = set_up_queue()
    plant.issue(["2026-11"])
    _ = add_user(plant.boss, "ann", "manager")
    managers = [copy plant.boss, log_in("ann")]
    statuses = simulate(only: [], () => {
      tasks.map_index(2, i => plant.correct(managers[i], [release_on(plant, a, 7 + i)]).status())
    })

    listed = plant.corrections()
    expect statuses == [201, 201]
    expect listed.json_at("items.0.cars.0.before") == listed.json_at("items.1.cars.0.after")
    expect plant.statement("2026-12").int_at("refund_cents")
      == if listed.text_at("items.0.by") == "ann" { 30_000 } else { 45_000 }
  })
}
