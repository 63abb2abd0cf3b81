# Notes

## Rules that must always hold

1. A waiting car is charged only on a day when my own cars used every spot on its siding, or I
   hadn't ordered it.
2. Each day of a car's stay is free, excused or charged, exactly once.
3. I get all of my free days before I'm charged, and the railroad's delays use none of them.
4. Every cent of credit is used, carried forward or shown as expired, exactly once, and no statement
   goes below zero.
5. A siding never holds more cars than it has room for.
6. A statement that has been issued doesn't change, unless a manager withdraws it. No correction
   alters one, and no difference is billed or refunded twice.
7. No other customer can see or order my cars, and no customer can rewrite the yard's log.
8. While my ordered car's siding has an empty spot, no order of mine can make it undeliverable.
9. Once every correction is settled, my dues less my refunds equal what the corrected log would have
   cost me from the start, under the same rules.
10. A billed day's events change only by a manager's correction, which I can see and no other
    customer can.
11. A stay that I find by number has the same log, free time and day as it has in its customer's
    list of cars.
12. Paging to the end of a car's stays shows me each one once, and `total` is how many I was shown.
13. A customer's user learns nothing of a car's stays with others, even from `total`, `on_hand` or a
    404.
14. Logging an order and taking it back leaves my car's log and charges exactly as they were.
15. Nothing that's logged or corrected opens a gap between a car's release and its missed pickups.
16. A correction with `was` never overwrites a different log.

## Other rules

- One server is one railroad. All amounts are whole cents of one currency.
- A car keeps the free days and the rate that its customer had when its arrival was logged.
- Weekends and holidays count like any other day.
- The days of arrival and delivery are both excused. The day of release is the customer's, unless
  it's also the day of delivery.
- Nothing can be logged for a future day, or for one before the customer's account opened.
- A car is delivered only to the siding of its latest order. For an order by phone, a clerk logs one.
- A car can't be ordered onto a closed siding, or redirected once it's delivered. Those refusals
  come before `no_room`.
- Every accepted order is an event, even a repeat. So a delivery can't be dated before it, and adding,
  dropping or rearranging a billed day's orders changes that day.
- For bunching, an order's date counts only if it's the car's first, or ends with a different siding
  than the day before.
- A released car is taken to be gone by the end of that day. A missed pickup says that it was still
  there at the end of each day from its release through that date.
- A gap that an earlier release saved stays through any correction that keeps the car's release and
  missed pickups, and taking one back fills nothing in. Logging one does, even if it's a repeat.
- A missed pickup excuses the cars that were ordered onto that siding, if it had no room. It excuses
  those that weren't ordered too, if none of the customer's sidings had room.
- A car that's delivered and gone on the same day fits even on a full siding, but it counts as using
  a spot that day. A released car and the one that takes its spot that day count as two.
- A siding that had room excuses all of the cars that were ordered onto it, however many.
- A car in a bunch earns a day at its own rate for each earlier shipping day in it. Where the cars
  came from isn't asked.
- The railroad "sat on" an order if the day before the car's delivery was a `railroad_delay` or a
  `missed_pickup`. The day of arrival is neither, so a car that arrives and is ordered on the 4th
  and comes on the 5th starts no bunch.
- A car can't arrive again, for any customer, until the day after it left.
- A car's number is 2 to 4 letters and up to 6 digits. Case, the space and leading zeros are ignored.
- Finding a car takes its whole number, and doesn't mean reading through all the other cars' stays.
- A car is `on_hand` until it's released, even if its pickup is then missed.
- Each page of a car's stays follows the log as it stands, and goes on from the arrival date at which
  the last page ended. So rule 12 is about a log that's left alone meanwhile: `total` follows each
  change, and a stay whose arrival is corrected across that date is shown twice or not at all.
- A car that's bunched both on arrival and on delivery gets the larger credit, and not the sum. Cars
  that the customer ordered on the same day earn nothing for being delivered together. Redirecting
  doesn't change that: one car's last order has to come before the other's first.
- Credit can be used on the statement of the month that earned it and on the next, and is never paid
  out. What's brought forward is used first, and the rest of it expires.
- A statement that was issued before credit could expire shows 0 expired, and all that it carried
  can be used on the next.
- A car's clock and free time are worked out afresh from the log, billed days included. So they can
  differ from a statement that was issued under earlier rules, which keeps its days and amounts.
- Without a correction, a wrong date is mended by taking back the later events first. A release
  can't be taken back once its spot is refilled or the car has come again, and a forgotten stay
  can't be logged before the same car's later one. Removing a stay and logging it again gives it
  today's terms.
- A correction's changes happen together or not at all, and room and being in one place are judged
  on the result. A replaced stay keeps its terms, and a forgotten one gets today's.
- A clerk may correct unbilled days, even of a stay that began on billed ones. A manager may also
  correct the last three issued months. A car's shipping date is an event of the day it arrived.
- A correction's orders are taken in turn, as if logged one by one. One with the same date and
  siding as before is accepted even if that siding has since been closed for that day. Its missed
  pickups may come in any order, and a repeated one counts once.
- `was` is only compared, so its dates aren't judged and no day of it is filled in. A malformed
  correction gets 400 before anything is compared, and a stay that has been removed gets 404.
- A correction that changes nothing is still recorded. A record never changes, and keeps its user's
  name after that user is removed.
- The first unissued statement settles the corrections made since the last one was issued. It has an
  adjustment for each billed month that now differs, from the earliest whose events they changed,
  and brings forward what the last billed month now carries.
- A month that was issued under earlier rules is worked out again under today's. So correcting one
  car can change what other cars cost in that month and later ones, up or down.
- A month differs if one of its totals, a car's credit or a day's status does. A day that keeps its
  status for another reason makes no adjustment.
- What's due is charges, less credit used, plus adjustments. If that's negative, it's refunded and 0
  is due. Credit is never set against an adjustment.
- Issuing a statement fixes its adjustments. Withdrawing it unsettles them, and drops any that were
  waiting for its own month.
- A statement can be withdrawn even if its refund was paid. The reissued one takes its place, and
  the railroad squares payments in its own books.
- Setting a siding's capacity from some date replaces any that was set for a later date.
- Today's line, and so the free time left, can change until midnight.
- Statements are issued in order, and only once their month is over.
- A manager chooses a new user's first password, and can't remove their own account.
- A customer may have 200 sidings of up to 1,000 cars, 365 free days and a rate of 1,000,000 cents.
  An arrival is refused if the customer already has 10,000 cars in its month or later. A
  correction is refused if it brings a stay into a month whose statement would then have over 10,000
  cars, whatever later months have.
