// Has a customer's user send a waiting car from siding to siding, while others wait too. What could
// be delivered is found out by delivering it, and not from the rule about redirects.
import server/scenarios { wait }
import ../helpers/readings { refusal }
import ../helpers/steps { Cast, order, set_up }
import ../main { with_server }

with scenarios

type Name = dock | shed | pier

// What has been logged for one spot, as of March 1.
type Spot = unused | held | released_yesterday | released_today | left_today | left_since_yesterday

type Spots = List<Spot> where 1 <= it.size <= 2
type Move = by_customer(Name) | by_clerk(Name) | next_day
type Moves = List<Move> where it.size <= 10
type Queue = List<Name> where it.size <= 4

data Plan { sidings: [Spots; 3], others: Queue, first: Name, moves: Moves }

fn build_siding(acme: Cast, name: Name, spots: [Spot]) {
  acme.resize(name.name, spots.size, "01-01")
  for at, spot in spots {
    events: List<(Str, Str)> = match spot {
      :unused => continue
      :held => []
      :released_yesterday => [("release", "02-28")]
      :released_today => [("release", "03-01")]
      :left_today => [("release", "03-01"), ("missed-pickups", "03-01")]
      :left_since_yesterday => [("release", "02-28"), ("missed-pickups", "03-01")]
    }

    acme.log(acme.place("{name.name} {at + 1}", name.name), events)
  }
}

// Delivers as many of the cars as fit, in turn, and takes that back. Returns those that did.
fn deliverable(acme: Cast, cars: [Text]) -> List<Text> {
  delivered = cars.filter(car => {
    reply = acme.clerk.post("{car}/delivery", "\{}")
    expect reply.status() == 200 or (reply.status() == 409 and reply.contains("has room for"))
    reply.status() == 200
  })

  for car in delivered { expect acme.clerk.delete("{car}/delivery").status() == 200 }
  delivered
}

// No order leaves the railroad with fewer cars to deliver. One is refused, and changes nothing,
// just when it would take a car that could be delivered to where the others could keep it out. To
// see whether a refused one would have, the clerk then logs it.
fn redirect(acme: Cast, others: [Text], car: Text, to: Name) {
  (log, queue) = (acme.read(car), others + [car])
  (could_deliver, count) = (deliverable(acme, [car]).has(car), deliverable(acme, queue).size)
  gives_up_spot = could_deliver and log.orders.last()?.siding != to.name
  reply = order(acme.buyer, car, to.name)
  if reply.status() == 200 {
    delivered = deliverable(acme, queue)
    expect delivered.size >= count
    expect delivered.has(car) or not gives_up_spot
    expect deliverable(acme, [car]).has(car) or not could_deliver
    return
  }

  expect refusal(reply) == "409 no_room" and acme.read(car) == log
  expect order(acme.clerk, car, to.name).status() == 200
  expect gives_up_spot and not deliverable(acme, queue).has(car)
}

fn run(acme: Cast, plan: Plan) {
  for at, name in Name.all { build_siding(acme, name, plan.sidings[at]) }
  others = List.filled_by(plan.others.size, at => acme.arrive("BN {at + 1}", "02-01", "02-27"))
  for at, name in plan.others {
    expect order(acme.buyer, others[at], name.name).status() == 200
  }

  car = acme.arrive("UP 1", "02-01", "02-27")
  expect order(acme.buyer, car, plan.first.name).status() == 200
  for move in plan.moves {
    match move {
      :by_customer(name) => redirect(acme, others, car, name)
      :by_clerk(name) => expect order(acme.clerk, car, name.name).status() == 200
      :next_day => wait(24h)
    }
  }

  // However few moves were drawn, the customer tries to go from each siding to each.
  for from in Name.all {
    for to in Name.all {
      expect order(acme.clerk, car, from.name).status() == 200
      redirect(acme, others, car, to)
    }
  }
}

test "a customer's order is refused just when it would stop a delivery" (plan: Plan) {
  set_time_limit(5m)
  with_server(() => {
    acme = set_up("acme", opened: "2027-01-01", rate: 10_000)
    run(acme, plan)
  })
}
