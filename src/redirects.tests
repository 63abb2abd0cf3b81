// Has a customer's user send a waiting car from siding to siding. Whether it could be delivered is
// found out by delivering it, and not from the rule about redirects.
import json
import server/scenarios { wait }
import ./scenes { Cast, order, refusal }

type Name = dock | shed | pier

// What has been logged for one spot, as of March 1.
type Spot = unused | held | released_yesterday | released_today | left_today | left_since_yesterday

type Spots = List<Spot> where 1 <= it.size <= 2
type Move = by_customer(Name) | by_clerk(Name) | next_day
type Moves = List<Move> where it.size <= 10

pub data Plan { sidings: [Spots; 3], first: Name, moves: Moves }

fn build_siding(acme: Cast, name: Name, spots: [Spot]) {
  size = json.object().put("capacity", spots.size).put("date", "2027-01-01")
  expect acme.boss.put("{acme.path}/sidings/{name.name}", size.finish()).status() == 200
  for at, spot in spots {
    events: List<(Str, Str)> = match spot {
      :unused => continue
      :held => []
      :released_yesterday => [("release", "02-28")]
      :released_today => [("release", "03-01")]
      :left_today => [("release", "03-01"), ("missed-pickups", "03-01")]
      :left_since_yesterday => [("release", "02-28"), ("missed-pickups", "03-01")]
    }

    acme.log(acme.place("{name.name} {at + 1}", name.name), events)
  }
}

fn can_deliver(acme: Cast, car: Str) -> Bool {
  reply = acme.clerk.post("{car}/delivery", "\{}")
  if reply.status() == 200 {
    expect acme.clerk.delete("{car}/delivery").status() == 200
    return true
  }

  expect reply.status() == 409 and reply.contains("has room for")
  false
}

// The order is refused, and changes nothing, just when it would stop a delivery. To see whether a
// refused one would have, the clerk then logs it.
fn redirect(acme: Cast, car: Str, to: Name) {
  (could_deliver, orders) = (can_deliver(acme, car), acme.buyer.get(car).json_at("orders"))
  reply = order(acme.buyer, car, to.name)
  if reply.status() == 200 {
    expect can_deliver(acme, car) or not could_deliver
    return
  }

  expect refusal(reply) == "409 no_room" and acme.buyer.get(car).json_at("orders") == orders
  expect order(acme.clerk, car, to.name).status() == 200
  expect could_deliver and not can_deliver(acme, car)
}

pub fn run(acme: Cast, plan: Plan) {
  for at, name in Name.all { build_siding(acme, name, plan.sidings[at]) }
  car = acme.arrive("UP 1", "02-01", "02-27")
  expect order(acme.buyer, car, plan.first.name).status() == 200
  for move in plan.moves {
    match move {
      :by_customer(name) => redirect(acme, car, name)
      :by_clerk(name) => expect order(acme.clerk, car, name.name).status() == 200
      :next_day => wait(24h)
    }
  }

  // However few moves were drawn, the customer tries to go from each siding to each.
  for from in Name.all {
    for to in Name.all {
      expect order(acme.clerk, car, from.name).status() == 200
      redirect(acme, car, to)
    }
  }
}
