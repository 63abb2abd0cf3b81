// Customers, their terms, their sidings and their users.
import server/scenarios { anonymous, as_user, kill, start }
import ../helpers/readings { refusal }
import ../helpers/steps { add_user, log_in, new_customer, set_today, set_up }
import ../main { with_server }

with scenarios

test "a manager adds a customer, which survives a crash" {
  with_server(() => {
    boss = log_in("boss")
    expect anonymous().post("/customers", new_customer("acme")).status() == 401
    expect boss.post("/customers", new_customer("acme")).text_at("opened") == "2027-01-01"

    kill()
    start([])
    expect refusal(boss.post("/customers", new_customer("acme"))) == "409 taken"
  })
}

test "a customer's code, zone, opening date and terms are checked" {
  with_server(() => {
    boss = log_in("boss")
    for (good, bad) in [
      (`"acme"`, `"Acme Inc"`),
      ("America/Chicago", "Chicago"),
      ("2027-01-01", "2027-03-02"),
      ("2027-01-01", "0027-01-01"),
      (":2,", ":-1,"),
      ("10000", "1000001"),
    ] {
      expect boss.post("/customers", new_customer("acme").replace(good, bad)).status() == 400
    }
  })
}

test "a customer's user sees only that customer, and only a manager sets terms" {
  with_server(() => {
    acme = set_up("acme", opened: "2027-01-01", rate: 10_000)
    bolt = set_up("bolt", opened: "2027-01-01", rate: 10_000)
    expect acme.buyer.get(bolt.path).status() == 404
    expect acme.buyer.get("/customers").status() == 403
    expect acme.clerk.get("/customers").int_at("items.size") == 2

    terms = `{"free_days":3,"daily_rate_cents":5}`
    expect each(acme.buyer, acme.clerk).put("{acme.path}/terms", terms).status() == 403
    expect acme.boss.put("{acme.path}/terms", terms).status() == 200
    expect acme.buyer.get(acme.path).int_at("free_days") == 3
  })
}

test "a manager adds and removes users, who can change their passwords" {
  with_server(() => {
    acme = set_up("acme", opened: "2027-01-01", rate: 10_000)
    user = `{"name":"ann","password":"ann password","role":"customer"`
    expect acme.boss.post("/users", user + "}").status() == 400
    expect refusal(acme.boss.post("/users", user + `,"customer":"bolt"}`)) == "400 unknown_customer"
    expect acme.clerk.post("/users", user + `,"customer":"acme"}`).status() == 403

    id = add_user(acme.boss, "ann", "manager")
    change = `{"old_password":"ann password","new_password":"a better one"}`
    ann = as_user("ann").with_login(log_in("ann").put("/password", change))
    expect anonymous().post("/login", "name=ann&password=ann+password", :form).status() == 401
    expect ann.get("/users").int_at("items.size") == 4
    expect refusal(ann.delete("/users/{id}")) == "409 own_account"

    expect acme.boss.delete("/users/{id}").status() == 204
    expect acme.boss.delete("/users/{id}").status() == 404
    expect ann.get("/users").status() == 401
  })
}

test "logging out ends a session, and the health check needs none" {
  with_server(() => {
    set_today("2027-01-08")
    plant = set_up("plant", opened: "2026-11-01", rate: 7_500, shed: 1)
    expect plant.buyer.post("/logout", "").status() == 204
    expect plant.buyer.get(plant.path).status() == 401
    expect anonymous().get("/healthz").status() == 200
  })
}

test "a siding keeps the sizes that it has had" {
  with_server(() => {
    acme = set_up("acme", opened: "2027-01-01", rate: 10_000)
    dock = "{acme.path}/sidings/dock"
    expect acme.boss.put(dock, `{"capacity":3}`).json_at("sidings.0.sizes")
      == `[{"from":"2027-01-01","capacity":1},{"from":"2027-03-01","capacity":3}]`
    expect refusal(acme.boss.put(dock, `{"capacity":3,"date":"2026-12-31"}`))
      == "400 before_opening"
    expect refusal(acme.boss.put(dock, `{"capacity":3,"date":"2027-03-02"}`)) == "400 future_date"

    for number in 1..200 {
      expect acme.boss.put("{dock}-{number}", `{"capacity":1}`).status() == 200
    }

    expect refusal(acme.boss.put("{dock}-200", `{"capacity":1}`)) == "409 too_many_sidings"
  })
}
