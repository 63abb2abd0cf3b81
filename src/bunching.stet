// Credits for bunching, which is when the railroad brings several days' shipments at once. A car
// earns a day for each earlier day's shipments that came with it, since those are unloaded first.
import ./calendar { Day }
import ./timesheet
import ./visit { Visit }
import ./yard { Yard }

pub table Cause    | explanation: Str {
  bunched_arrival  | "The car arrived together with earlier days' shipments."
  bunched_delivery | "The car was delivered together with earlier days' shipments that the railroad had held up."
}

pub type CreditDays = Int where it > 0

pub data Credit { day: Day, cause: Cause, days: CreditDays }

pub type Bunches {
  first: Day,
  last: Day,
  // By day of arrival: the days on which those cars were shipped, sorted and without repeats.
  arrivals: Map<Day, List<Day>>,
  // By day of delivery, for the cars that the railroad had held up: each day on which some were
  // shipped, with the first day that one of those was ordered.
  late_deliveries: Map<Day, Map<Day, Day>>,
}

// Finds the bunches from `first` through `last`. `visits` has to have the cars that were there on
// those days, and any that arrived with them.
pub fn Bunches.new(visits: [Visit], yard: Yard, first: Day, last: Day) -> Bunches {
  var arrivals = Map<Day, List<Day>>(), late_deliveries = Map<Day, Map<Day, Day>>()
  for stay in visits {
    arrivals.get_or_insert(stay.arrived, []).push(stay.shipped)

    (ordered, delivered) = stay.order_and_delivery() else continue
    if first <= delivered <= last and was_held_up(stay, yard, delivered) {
      edit earliest =
        late_deliveries.get_or_insert(delivered, Map()).get_or_insert(stay.shipped, ordered)
      earliest = min(earliest, ordered)
    }
  }

  for _, edit shipping_days in arrivals {
    shipping_days.sort()
    shipping_days.dedup()
  }

  Bunches { first, last, arrivals, late_deliveries }
}

// Whether the car could have come the day before, but for the railroad.
fn was_held_up(stay: Visit, yard: Yard, delivered: Day) -> Bool {
  delivered > stay.arrived
    and timesheet.reason_on(stay, yard, delivered - 1) is :railroad_delay | :missed_pickup
}

// The credits that one of the cars earned on these days. One that was bunched both as it arrived
// and as it was delivered gets the larger credit in all, and not the sum.
pub fn Bunches.credits_for(self, stay: Visit) -> List<Credit> {
  var credits = List<Credit>()
  shipping_days = @arrivals.get(stay.arrived) else panic("the car is one of those that were given")
  on_arrival = shipping_days.partition_point(shipped => shipped < stay.shipped)
  if @first <= stay.arrived <= @last and on_arrival > 0 {
    credits.push(Credit { day: stay.arrived, cause: :bunched_arrival, days: on_arrival })
  }

  if stay.order_and_delivery() is some((ordered, delivered))
      and @late_deliveries.get(delivered) is some(late) {
    // Cars that the customer ordered together were bunched by the customer.
    on_delivery = late.count((shipped, earliest) => shipped < stay.shipped and earliest < ordered)
    if on_delivery > on_arrival {
      credits.push(Credit {
        day: delivered,
        cause: :bunched_delivery,
        days: on_delivery - on_arrival,
      })
    }
  }

  credits
}
