// These tests run the real server on a simulated network, disk and clock. Each starts on
// 2027-03-01, at 03:00 in Chicago.
import server/scenarios { anonymous, kill, start }
import ./scenes { log_in, new_customer, refusal }

with scenarios

fn with_server(scene: fn()) {
  scenarios.run(main, settings: scenes.manager_settings, scene)
}

test "a manager adds a customer, which survives a crash" {
  with_server(() => {
    boss = log_in("boss")
    expect anonymous().post("/customers", new_customer("acme")).status() == 401
    expect boss.post("/customers", new_customer("acme")).text_at("opened") == "2027-01-01"

    kill()
    start([])
    expect refusal(boss.post("/customers", new_customer("acme"))) == "409 taken"
  })
}

test "a customer's code, zone, opening date and terms are checked" {
  with_server(() => {
    boss = log_in("boss")
    for (good, bad) in [
      (`"acme"`, `"Acme Inc"`),
      ("America/Chicago", "Chicago"),
      ("2027-01-01", "2027-03-02"),
      ("2027-01-01", "0027-01-01"),
      (":2,", ":-1,"),
      ("10000", "1000001"),
    ] {
      expect boss.post("/customers", new_customer("acme").replace(good, bad)).status() == 400
    }
  })
}
