// A service that works out demurrage: what a railroad's customers owe for keeping its freight cars
// past their free time. NOTES.md has the rules that must always hold, and these enforce them:
// - Who is blamed for a waiting car: the claims on `timesheet.reason_on` and on `Yard`.
// - Each day counts once, and free days come first: the claims on `statement.for_month`.
// - Credit lasts one further month, and never goes missing or takes a statement below zero: the
//   same claims and `balance.settle`'s, and `State.rules` once it's issued.
// - Sidings aren't overfilled, issued statements don't change, only staff rewrite the log, and
//   billed days change only by a manager's recorded correction: `State.rules` in state_rules.stet,
//   and its claims.
// - Each difference is settled exactly once: the claims on `settlement.for_month`, and the model in
//   scenes/disputes.tests.
// - A customer can't stall a delivery: `State.rules`, the claim on `track.empty_spots`, and
//   scenes/stalling.tests.
// - Taking back an order undoes just that order: the claim on `stay.order_can_be_taken_back`.
// - No gap opens in a car's missed pickups: `State.rules` and its claims.
// - A correction with `was` overwrites no other log: `Edit.check_current` in
//   correction_routes.stet.
// - Customers are kept apart: the claim below, `access.viewer_for` and `State.rules`. Finding a car
//   leaves other customers' stays out of its pages and counts by `access.may_see`.
// - A car's stays are found once each, and as their lists show them: `clock_routes.list_item`, and
//   the model in scenes/busy_yard.tests.

import cores
import settings
import system
import server/auth
import server/config
import server/http
import server/members
import server/private_rows
import server/saved_state
import ./access
import ./accounts
import ./car_routes
import ./clock_routes
import ./correction_routes
import ./customer_routes
import ./state { database }
import ./statement_routes

// A customer's rows can only be read by staff and by that customer's users.
claim never uses private_rows.read_as except [access.viewer_for, state.State.rules]

fn add_routes(edit router: http.Router<Text>) {
  accounts.add_routes(edit router)
  customer_routes.add_routes(edit router)
  car_routes.add_routes(edit router)
  clock_routes.add_routes(edit router)
  correction_routes.add_routes(edit router)
  statement_routes.add_routes(edit router)
  router.health("/healthz", () => true)
}

fn sign_in(request: http.SignInRequest) -> auth.SignIn<Text> {
  members.identify_caller(request, database.members())
}

fn main() {
  system.private_file_modes()  // so that this machine's other users can't read what it saves
  host = settings.host("HOST") else "127.0.0.1"
  port = settings.port("PORT") else 8080
  http_config = http.Config {
    max_body: 65_536,
    staff_role: state.clerk_rank,
    logged_params: ["code", "id", "name", "month", "date"],
  }

  // Check the settings first, since opening the data may upgrade it, and that can't be undone.
  http_config.validate(host)
  with saved_state.Store = database.open() {
    members.add_admin_from_env("MANAGER_NAME", "MANAGER_PASSWORD", database, state.manager_rank)
    cores.each(config.core_count(port), _ => {
      http.serve(
        host,
        port,
        http_config,
        sign_in,
        http.coded_errors,
        add_routes,
        store: database.upkeep(),
      )
    })
  }
}
