// Steps that the scenes in main.tests share.
import server/scenarios { Reply, TestClient, anonymous, as_user }

pub const manager_settings: List<Text> = ["MANAGER_NAME=boss", "MANAGER_PASSWORD=boss password"]

pub fn log_in(name: Str) -> TestClient {
  as_user(name)
    .with_login(anonymous().post("/login", "name={name}&password={name}+password", :form))
}

// A customer in Chicago since the start of 2027, with two free days and then $100 a day.
pub fn new_customer(code: Str) -> Text {
  `{"code":"CODE","name":"CODE Mills","time_zone":"America/Chicago","opened":"2027-01-01",`.replace(
    "CODE",
    code,
  ) + `"free_days":2,"daily_rate_cents":10000}`
}

// The status and the error's code, as in "409 taken".
pub fn refusal(reply: Reply) -> Text { "{reply.status()} {reply.text_at("error")}" }
