// The routes that show a car's clock, and how much free time it has left.
import error
import format { Flat }
import json { Json }
import time { Date }
import server/http { Request, SignedIn }
import server/verbs { Verbs }
import ./access
import ./calendar { Day, date_of }
import ./car_number
import ./paging { Page, PageSize, Wanted }
import ./replies { CarReply, DayReply, car_reply, day_reply }
import ./state { State, database }
import ./stay { Stay }
import ./timesheet { Timesheet }
import ./yard { Yard }

pub fn add_routes(edit router: http.Router<Text>) {
  router.read("GET /customers/:code/cars", list_cars)
  router.read("GET /customers/:code/cars/:id", show_car)
  router.read("GET /cars/:number", find_car)
}

data ClockReply {
  record: Flat<CarReply>,
  free_days_left: Int,  // after today
  release_by: Date?,
  days: List<DayReply>,
}

ClockReply is Json { writes_null = true }

fn reply_for(id: Str, stay: Stay, sheet: Timesheet, today: Day) -> ClockReply {
  // The last day that costs nothing, if every day after today turns out to be the customer's.
  has_time = stay.released is none and sheet.lines.last()?.status != :charged
  ClockReply {
    record: Flat(car_reply(id, stay)),
    free_days_left: sheet.free_days_left,
    release_by: if has_time { date_of(today + sheet.free_days_left) } else { none },
    days: sheet.lines.map(line => day_reply(line, stay.terms.daily_rate_cents)),
  }
}

fn show_car(caller: SignedIn<Text>, request: Request, code: Str, id: Str) -> ClockReply {
  now = Clock.now()
  database.read(request, state => {
    viewer = access.viewer_for(state, caller, code)
    stay = viewer.stay(state, id)
    today = viewer.customer(state).today(now)
    yard = viewer.yard_for_clocks(state, [stay], today, :one_scan)
    reply_for(id, stay, Timesheet(stay, yard, stay.arrived, today), today)
  })
}

// In a list, a stay shows only today among its days.
fn list_item(id: Str, stay: Stay, yard: Yard, today: Day) -> ClockReply {
  reply_for(id, stay, Timesheet(stay, yard, today, today), today)
}

data WantedCars is http.Query { all: Bool = false, from: Text = "", limit: PageSize = 50 }

// Lists the cars that haven't been released, or all of them.
fn list_cars(
  caller: SignedIn<Text>,
  request: Request,
  code: Str,
  wanted: WantedCars,
) -> Page<ClockReply> {
  now = Clock.now()
  database.read(request, state => {
    viewer = access.viewer_for(state, caller, code)
    page = if wanted.all {
      state.stays.all().under(code).page(wanted.from, wanted.limit, ((_, id), _) => id)
    } else {
      unreleased = state.stays.all_with_key(it => it.customer_last_day, (code, calendar.last_day))
      unreleased.page(wanted.from, wanted.limit, ((_, id), _) => id)
    }

    stays = page.items.map(id => viewer.stay(state, id))
    today = viewer.customer(state).today(now)
    yard = viewer.yard_for_clocks(state, stays, today, :one_scan)
    items = List.filled_by(stays.size, i => list_item(page.items[i], stays[i], yard, today))
    Page { items, next: page.next }
  })
}

data FoundStay { customer: Text, clock: Flat<ClockReply> }
FoundStay is Json { writes_null = true }

data FoundCar { items: List<FoundStay>, next: Text?, total: Int, on_hand: Bool }
FoundCar is Json { writes_null = true }

// Lists a car's stays, latest arrival first. A customer's user is answered as if the car had never
// been with anyone else, since even a count would tell them about another customer's cars.
fn find_car(caller: SignedIn<Text>, request: Request, number: Str, wanted: Wanted) -> FoundCar {
  car = car_number.checked(number)
  now = Clock.now()
  database.read(request, state => {
    keys = state.stays.all_by(it => it.car_arrived).under(car).keys()
    total = keys.count(key => access.may_see(state, caller, key.0))
    if total == 0 { fail error.not_found() }

    unreleased = state.stays.all_with_key(it => it.car_last_day, (car, calendar.last_day)).keys()
    latest_first = state.stays.all_by(it => it.car_arrived).under(car).reversed()
    page = latest_first.page<(Text, Text)>(wanted.from, wanted.limit, (key, _) => {
      if access.may_see(state, caller, key.0) { key } else { none }
    })

    FoundCar {
      items: found_stays(state, caller, page.items, now),
      next: page.next,
      total,
      on_hand: unreleased.any(key => access.may_see(state, caller, key.0)),
    }
  })
}

// The items for these keys, latest arrival first. Each customer has its own yard and its own today.
fn found_stays(
  state: State,
  caller: SignedIn<Text>,
  keys: [(Text, Text)],
  now: Moment,
) -> List<FoundStay> {
  var items = List<FoundStay>()
  for code, own_keys in keys.group_by(key => key.0) {
    viewer = access.viewer_for(state, caller, code)
    stays = own_keys.map(key => viewer.stay(state, key.1))
    today = viewer.customer(state).today(now)
    yard = viewer.yard_for_clocks(state, stays, today, :around_each_wait)
    for at, (_, id) in own_keys {
      items.push(FoundStay { customer: code, clock: Flat(list_item(id, stays[at], yard, today)) })
    }
  }

  items.sort_by(item => -item.clock.value.record.value.arrived.day_number())
  items
}
