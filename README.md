# Railcar Waiting Charges

A railroad charges its customers for keeping its freight cars too long, a fee called demurrage. This
HTTP service works that fee out. The railroad's clerks log what happens to each car, and the service
decides whether each day's delay was the customer's doing or the railroad's. It shows how much free
time each car has left, and makes monthly statements that explain every charged day.

## The words that it uses

- A **siding** is a customer's own track, where cars are loaded or unloaded. It has a number of
  **spots**, its capacity, and each spot holds one car.
- A car is **shipped** from somewhere else, and **arrives** in the railroad's yard, where it waits.
- The customer **orders** the car onto a siding, and may **redirect** it by ordering it onto another.
  The railroad then **delivers** it there.
- The customer **releases** the car when they're done with it, and the railroad should take it away
  that day. Each day that ends with it still there is a **missed pickup**.
- A **stay** is one car's time with one customer, from its arrival until it leaves. Its **log** is the
  list of those events, with their dates.
- A customer's **terms** are the number of **free days** that each car gets, and the daily rate that
  it costs after those.
- A month's statement is a **draft** until a manager **issues** it. Its days are then **billed**, unless
  a manager **withdraws** the statement again.
- Clerks and managers are the railroad's **staff**. Any other user works for one customer.

## Running it

Build the server, and start it:

    stet build
    MANAGER_NAME=boss MANAGER_PASSWORD='a long password' tmp/main

It listens on `HOST` and `PORT` (127.0.0.1:8080), and keeps its data in the folder `DATA` (data/).
The two variables above add the first manager. In another shell, these commands log in, add a customer
with a siding, log one car's stay and fetch December's statement:

```sh
field() { sed "s/.*\"$1\":\"\([^\"]*\)\".*/\1/"; }
token=$(curl -s 127.0.0.1:8080/login --json '{"name":"boss","password":"a long password"}' | field token)
api() { route=$1; shift; curl -s -w '\n' -H "Authorization: Bearer $token" "127.0.0.1:8080$route" "$@"; }

api /customers --json '{"code":"acme","name":"Acme Mills","time_zone":"America/Chicago",
  "opened":"2026-12-01","free_days":2,"daily_rate_cents":7500}'
api /customers/acme/sidings/dock -X PUT --json '{"capacity":2,"date":"2026-12-01"}'

id=$(api /customers/acme/cars --json '{"car":"UTLX 42","shipped":"2026-11-27","date":"2026-12-01"}' | field id)
api /customers/acme/cars/$id/orders --json '{"siding":"dock","date":"2026-12-03"}'
api /customers/acme/cars/$id/delivery --json '{"date":"2026-12-05"}'
api /customers/acme/cars/$id/release --json '{"date":"2026-12-08"}'
api /customers/acme/statements/2026-12
```

The statement has `"due_cents":15000`. The 2nd and the 6th were free, the railroad's delay excused
the 3rd and 4th, and the 7th and 8th are each explained like this:

    {"date":"2026-12-07","status":"charged","reason":"held","cents":7500,
     "explanation":"The customer held the car on its siding."}

## How days are counted

Every calendar day from a car's arrival through its release gets one reason. Days are in the
customer's time zone. The customer's days are `free` until the car's free days run out, and then
`charged`. The others are `excused`.

| Reason | Whose | When |
|-|-|-|
| `arrived`, `delivered` | railroad | The day of either |
| `not_ordered` | customer | The car waited without an order |
| `siding_full` | customer | Its siding had no room, and no released car was left on it |
| `railroad_delay` | railroad | It was ordered and there was room, but it wasn't delivered |
| `missed_pickup` | railroad | There was no room, and a released car that wasn't picked up took some of it |
| `siding_closed` | railroad | There was no open siding for it |
| `held` | customer | It was on the siding, through the day of its release |

A spot is in use through the day of its release. So a siding had room on a day if the cars that
stood on it at the day's end, and those released from it that day, were fewer than its capacity.
Each car counts once.

## Credit for bunching

A customer earns credit when the railroad brings several days' shipments at once, which is called
bunching. That happens when cars shipped on different days arrive together, or when the railroad sits
on one car's order and then delivers it with another that was ordered on a later day. Each car earns
a day's credit, at its own rate, for every earlier shipping day in the bunch.

Credit comes off a statement's charges down to zero, starting with what was brought forward from the
month before. What's left of that expires, and is shown as `credit_expired_cents`. What's left of the
month's own is carried to the next. A draft shows what would expire if its month ended today.

## Logging a stay

**Arrivals.** An arrival or a correction gets 400 `shipped_too_early` if the car was shipped 365 days
or more before it arrived. A stay that's already saved with such dates can still have events logged,
and can be corrected if both dates stay as they are.

**Orders.** A car's `orders` has every accepted order, as given, including repeats. A day is judged by
its last order. Once a car has 100 orders dated today, whoever gave them, a customer's user gets 409
`too_many_orders`, unless there's another reason to refuse theirs.

**Redirects.** While a car's siding has an empty spot, a customer's user may redirect it only to a
siding that has more empty spots than undelivered cars already bound for it, and otherwise gets 409
`no_room`. A spot is empty if, as the log stands, no car will be on it at the end of today. So one
that was released today is empty, unless today's pickup is logged as missed. First orders, repeats,
redirects from a siding with no empty spot and orders by staff aren't held to this.

**Deliveries.** Whether a delivery or a new capacity fits is judged at the day's end alone, so a spot
can be refilled on the day of its release.

**Missed pickups.** A missed pickup, whether it's logged or in a correction, fills in every day from
the car's release through its latest missed pickup. Logging one that would add a billed day gets 409
`billed`, and takes a manager's correction. There the days that are filled in count as changed, and
show in its record.

**Mistakes.** A clerk can take back a stay's unbilled events, from the latest to the earliest. Taking
back an order removes only the car's last one, and has to name its date. Taking back a missed pickup
removes that day and the later ones.

## Finding a car

```sh
api /cars/UTLX42
```

This lists a car's stays, released or not, latest arrival first. The number has to match whole, but
case, the space and leading zeros are ignored. Each item is what the customer's list of cars shows
for that stay, with `customer`, the customer's code, added. Every page also has `total`, the number
of stays on all the pages, and `on_hand`, which is true if one of them hasn't been released. A number
with no stay gets 404, and one that couldn't be a car's gets 400.

Staff find the stays with every customer. A customer's user is answered as if the car had never been
with anyone else, in `total`, `on_hand` and the 404 too.

## Corrections and adjustments

A correction changes up to 50 stays at once, and is recorded with who made it and why:

```sh
api /customers/acme/corrections --json '{"reason":"Released by fax on the 7th","cars":[{"id":"'$id'",
  "was":{"shipped":"2026-11-27","arrived":"2026-12-01","orders":[{"date":"2026-12-03","siding":"dock"}],
    "delivered":"2026-12-05","released":"2026-12-08"},
  "shipped":"2026-11-27","arrived":"2026-12-01","orders":[{"date":"2026-12-03","siding":"dock"}],
  "delivered":"2026-12-05","released":"2026-12-07"}]}'
```

Each of `cars` is an `id` and a log, which replaces that stay's, a `car` and a log, for a stay that
was forgotten, or an `id` and `"remove":true`. A log is `shipped`, `arrived`, `orders?`,
`delivered?`, `released?` and `missed_pickups?`. A `?` marks an optional field. The reply has `id`,
`date`, `by`, `reason` and `cars`, each with its `before` and `after` as a car's reply shows them, or
null.

A change that has an `id`, even a removal, may give `was`: the log as it was read. If the stay's log
now differs, the whole correction gets 409 `changed`, naming the car's number, before any new log is
judged. Without `was`, nothing is compared, and whatever was logged meanwhile is overwritten.

A clerk may correct unbilled days. A billed day takes a manager, and gets 409 `too_old` if it's
before the last three issued months. An issued statement stays as it was, and the first unissued one
has an entry in `adjustments` for each billed month that now differs, oldest first:

| Field | What it is |
|-|-|
| `month` | The month that's adjusted |
| `charges_cents` and the five `credit_…_cents` | The change in each |
| `cents` | The change in its charges less credit used |
| `cars` | Each stay that changed: `id`, `car`, the change in `credit_cents`, and `days` |
| `cars[].days` | The days whose status changed, as they now stand or as `removed`, with the change in `cents` |

A statement's `adjustments_cents` is the sum of those `cents`. What's due is its charges, less credit
used, plus that. If it comes to less than zero, nothing is due, and the rest is `refund_cents`.

## Limits

- A late redirect counts for its whole day. A car that's sent from a full siding to one with room
  just before midnight has that day excused, though there was no time to deliver it.
- A car whose siding closes waits free until it's redirected, even if another siding stands empty.
- For bunching, a redirect by staff counts like the customer's, so it can cost them a credit.
- Taking back a missed pickup leaves the earlier days that it filled in. To clear them all, take back
  the one on the day of the release.
- Mending a car's number gives the stay today's terms, because the stay has to be removed and added
  again.
- A customer's name, time zone and opening date can't be changed.
- A withdrawn month can be changed with no record, since its days are no longer billed.
- A correction's body may take 2 MiB, including any `was`, but a car's orders have no total limit.
  A correction lists all of a car's orders, and has room for about 28,000, or half as many with `was`.
- A customer may have 200 sidings of up to 1,000 spots, 365 free days and a rate of 1,000,000 cents.
- An arrival is refused if the customer already has 10,000 cars in its month or later. A correction
  is refused if it brings a stay into a month whose statement would then have over 10,000 cars,
  whatever later months have.

## Routes

Bodies are JSON, and a `?` marks an optional field. A `date` is today if it's left out. A manager may
do all that a clerk may, and a clerk all that a customer's user may, for every customer. `C` stands
for `/customers/:code`, and `CAR` for `C/cars/:id`.

| Route | Who | Body, or what it does |
|-|-|-|
| `POST /login` | anyone | `name`, `password`. Returns a bearer `token` |
| `POST /logout`, `PUT /password` | any user | The second takes `old_password`, `new_password` |
| `POST /users` | manager | `name`, `password`, `role` (`customer`, `clerk` or `manager`), `customer?` |
| `GET /users`, `DELETE /users/:id` | manager | |
| `POST /customers` | manager | `code`, `name`, `time_zone`, `opened?`, `free_days`, `daily_rate_cents` |
| `GET /customers` | clerk | |
| `GET C` | customer | Its terms and sidings |
| `PUT C/terms` | manager | `free_days`, `daily_rate_cents` |
| `PUT C/sidings/:name` | manager | `capacity`, `date?`. A capacity of 0 closes it |
| `POST C/cars` | clerk | An arrival: `car`, `shipped`, `date?` |
| `POST CAR/orders` | customer | `siding`, `date?`. Only staff may give an earlier date |
| `POST CAR/delivery` | clerk | `date?`, and `released?` to log the release with it |
| `POST CAR/release`, `POST CAR/missed-pickups` | clerk | `date?` |
| `DELETE CAR/delivery`, `CAR/release`, `CAR/orders/:date`, `CAR/missed-pickups/:date` | clerk | Takes back a mistake, latest first |
| `DELETE CAR` | clerk | Removes the whole stay |
| `GET CAR` | customer | Its log, its `days`, `free_days_left` after today, and `release_by` to avoid any further charge |
| `GET C/cars` | customer | The same for each unreleased car (or `?all=true`), with only today in `days` |
| `GET /cars/:number` | any user | The same for each of one car's stays that they may see, with `customer` |
| `POST C/corrections` | clerk | `reason`, `cars`. Only a manager may change a billed day |
| `GET C/corrections` | customer | Those that were made, newest first |
| `GET C/statements/:month` | customer | As in `2026-12`. It's a draft, through today, until it's `issued` |
| `POST C/statements/:month` | manager | Issues it and its adjustments, which closes the month to all but a manager's corrections |
| `DELETE C/statements/:month` | manager | Withdraws the last one issued, which reopens its month and unsettles its adjustments |
| `GET C/statements` | customer | The totals of those issued |

A list returns `items` and `next`, and takes `?limit=` (up to 200) and `?from=` with the last `next`.
An error is `{"error": code, "message": text}`. A write that repeats an `Idempotency-Key` header gets
the first reply, and isn't done again. Requests with a password are the exception: adding a user again
gets 409 `already_done`, and logging in or changing a password ignores the key. Any write whose
reply was too large to keep gets `already_done` too.

## What's proved, and what isn't

[NOTES.md](NOTES.md) lists the rules that must always hold, and the finer ones that this page leaves
out. `stet prove` checks the proofs, and `stet test --scripts` runs the tests.

Each proof is about the calls that return. None of them rules out a panic, which fails one request.

**Proved of the calculations,** for any cars and sidings that they're given:

- Each day gets the reason in the table above.
- A day that an ordered car waits is the customer's exactly when their cars used every spot on its
  siding, and no released car was left there. A day that it waits without an order is theirs, unless
  a missed pickup or the lack of an open siding excuses it.
- A day is excused exactly when it isn't the customer's, and charged exactly when it's theirs and
  their earlier days have used up the free time. The free days left are those that haven't been used.
- Each day from a car's arrival through its release is on its own month's statement exactly once,
  under that car and at its rate, and on no other month's. A draft stops at the day it's made for.
  A day that's corrected after billing goes in an adjustment, and listing it there is only tested.
- Other cars affect a day's reason only between the car's arrival and its delivery.
- A car earns the days of bunching credit described above and in NOTES.md, each on one statement
  only.
- An order is added after the car's others, which stay as they were. Taking it back leaves the car's
  log just as it was before, and charges depend only on the logs and the sidings.
- A missed pickup fills in just the days from the car's release through its latest one. So does a
  correction, unless it leaves the release and missed pickups as they were.
- A statement's charges and the credit that it earns are the totals of its cars'. It brings forward
  what the unissued months before it left, and uses all the credit that it can, oldest first. The
  rest of what it brought forward expires, and the rest of what it earned is carried.
- A statement comes to its charges, less credit used, plus its adjustments. That amount is due if
  it's above zero, and refunded if it's below.
- When billed months are worked out again, what was billed for them plus the new adjustments is just
  what the corrected log says that they cost. The new adjustments are all on the first unissued
  statement, which brings forward the credit that those months now leave. This takes it as given that
  the first of those months was billed as starting with the right credit.

These proofs start from what was read from the store: the cars and sidings, the first unbilled day,
the last issued statement's credit and the months to work out again. Finding those is only tested.
So is turning the answer into a reply, including the cents shown beside each day and credit.

**Checked on every write,** by `State.rules`, which refuses a change that breaks a rule. It's proved
that no change which passes those checks does any of the following, whichever route makes it:

- Alters a siding's size on a day that has been billed.
- Alters a car's events on such a day, unless a manager does it, the day is in the last three issued
  months, and the same change records a correction for that customer, with the stay before and
  after.
- Edits or removes a correction, or lets anyone but staff add one.
- Edits an issued statement's days or amounts. The sentences that explain them aren't stored, so a
  new release can reword those.
- Lets anyone but a manager issue or withdraw a statement, or withdraws any but the last.
- Issues a statement that doesn't start the day after the last one ended, or doesn't bring forward
  the credit that it carried, as adjusted.
- Lets anyone but staff change a car's log, apart from adding orders, dated today, for their own
  customer's car.
- Opens a gap between a car's release and its missed pickups. One that was already saved may stay.
- Leaves a siding with more cars than it has room for at the end of a day. This takes it as given
  that the store's index finds all of the siding's cars, which is only tested.

A day counts as billed only while its statement stands. Once that's withdrawn, a clerk can change the
day with no record, and the last three issued months reach one month further back. These proofs trust
the store, and its list of the rows that a change touched is checked on each write.

These rules are checked on every write too, but the checks are only tested:

- A car is in one place at a time.
- A car arrives less than 365 days after it's shipped, unless it was already saved with both dates.
- Only a manager changes a customer or its users.
- A statement ends with a month that's over, and counts every correction so far as settled.
- An arrival or a correction is refused at its limit of 10,000 cars.
- A customer's user never takes a car past 100 orders in a day.
- A customer's user never sends a car from an empty spot to a siding that has none to spare. It's
  proved that the empty spots are counted right from the cars that were found.

**Proved of access:** a route can open a customer's stored terms, stays, statements and corrections
only for staff and that customer's users. This trusts sign-in. It doesn't cover the store's indexes,
which say which car was with which customer and when, and which finding a car uses. That nothing
leaks from those, or by a count or a refusal, is only tested, by running the server with and without
one customer's data and comparing what another is sent. That comparison leaves out the writes that
only staff may make, and how long a reply takes.

**Also only tested:**

- Dues less refunds come out right over an account's whole history.
- How a difference is shared among an adjustment's months, totals, cars and days.
- A valid request is accepted, and saves what it says. That includes issuing the statement that was
  worked out, and recording who made a correction, when and why.
- A correction's `was` is compared with the stay's log, and a missed pickup that would add a billed
  day is answered with `billed`.
- No order by a customer's user leaves the railroad with fewer cars that it could deliver just then.
- Finding a car: that each stay is shown once and as its customer's list has it, `total` and
  `on_hand`.
- Redirecting a car between sidings with room earns no credit, and refilling a spot the next morning
  costs the same as that evening.
- `release_by`, the date and cause shown for a credit, and time zones.

A plain model predicts seven weeks of random requests, including every kind of taking back, and
withdrawing and reissuing statements. It's compared on each refusal, the log, the clocks, the
statements and the stays found by number. For six months of random corrections, it's compared on
each refusal and record, the log, the statements, the total that's paid and the stays found by
number. Other tests simulate crashes and races, and run the largest month, and corrections to three
of them, through the built server.
