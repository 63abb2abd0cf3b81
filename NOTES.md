# Notes

## Rules that must always hold

1. A waiting car is charged only on a day when my own cars used every spot on its siding, or I
   hadn't ordered it.
2. Each day of a car's stay is free, excused or charged, exactly once.
3. I get all of my free days before I'm charged, and the railroad's delays use none of them.
4. Every cent of credit is used, carried forward or shown as expired, exactly once, and no statement
   goes below zero.
5. A siding never holds more cars than it has room for.
6. A statement that has been issued doesn't change, even by a correction, unless a manager withdraws
   it.
7. No other customer can see or order my cars, or see my corrections. They learn nothing of a car's
   stays with me, even from `total`, `on_hand` or a 404.
8. While my ordered car's siding has an empty spot, no order of mine can make it undeliverable.
9. No difference is billed or refunded twice. Once every correction is settled, my dues less my
   refunds equal what the corrected log would have cost me from the start, under the same rules.
10. No customer can rewrite the yard's log. A billed day's events change only by a manager's
    correction, which I can see.
11. Paging to the end of a car's stays shows me each one once, with the same log, free time and day
    as it has in its customer's list of cars, and `total` is how many I was shown.
12. Logging an order and taking it back leaves my car's log and charges exactly as they were.
13. Nothing that's logged or corrected opens a gap between a car's release and its missed pickups.
14. A correction with `was` never overwrites a different log.

## Other rules

These are the ones that neither SPEC.md nor README.md gives.

### Customers and users

- One server is one railroad. All amounts are whole cents of one currency.
- A manager chooses a new user's first password, and can't remove their own account.
- Setting a siding's capacity from some date replaces any that was set for a later date.

### The log

- A car's number is 2 to 4 letters and up to 6 digits. Case, the space and leading zeros are ignored
  wherever it's given.
- A stay keeps the terms that its customer had when it was first logged, whether by an arrival or a
  correction. Replacing its log doesn't change them.
- Nothing can be logged for a future day, or for one before the customer's account opened.
- A car can't arrive again, for any customer, until the day after it left.
- A car is delivered only to the siding of its latest order. For an order by phone, a clerk logs one.
- A car can't be ordered onto a closed siding, or redirected once it's delivered. Those refusals
  come before `no_room`.
- Every accepted order is an event, even a repeat. So a delivery can't be dated before it, and adding,
  dropping or rearranging a billed day's orders changes that day.
- Without a correction, a release can't be taken back once its spot is refilled or the car has come
  again, and a forgotten stay can't be logged before the same car's later one.

### Days

- Weekends and holidays count like any other day.
- A car that's delivered and gone on the same day has that day excused. It fits even on a full
  siding, but it counts as using a spot that day. A released car and the one that takes its spot that
  day count as two.
- A siding that had room excuses all of the cars that were ordered onto it, however many.
- A missed pickup excuses the cars that were ordered onto that siding, if it had no room. It excuses
  those that weren't ordered too, if none of the customer's sidings had room.
- Today's line, and so the free time left, can change until midnight.

### Credit

- Credit is never paid out, or set against an adjustment.
- A car that's bunched both on arrival and on delivery gets the larger credit, and not the sum. Where
  the cars came from isn't asked.
- Two cars are bunched on delivery only if the railroad sat on one's last order, and that came on an
  earlier day than the other's first. An order counts for this only if it's the car's first, or its
  day ends with a different siding than the day before.
- The railroad "sat on" an order if the day before the car's delivery was a `railroad_delay` or a
  `missed_pickup`. The day of arrival is neither, so a car that arrives and is ordered on the 4th
  and comes on the 5th starts no bunch.

### Finding a car

- Finding a car doesn't mean reading through all the other cars' stays. The only ones that are read
  were on the customer's sidings while this one waited outside, or shortly before.
- Each page of a car's stays follows the log as it stands, and goes on from the arrival date at which
  the last page ended. So rule 11 is about a log that's left alone meanwhile: `total` follows each
  change, and a stay whose arrival is corrected across that date is shown twice or not at all.

### Corrections

- A correction's changes happen together or not at all, and room and being in one place are judged
  on the result.
- A clerk may correct the unbilled days of a stay that began on billed ones. A car's shipping date is
  an event of the day it arrived.
- A correction's orders are taken in turn, as if logged one by one. One with the same date and
  siding as before is accepted even if that siding has since been closed for that day.
- Missed pickups, in a new log or in `was`, may come in any order, and a repeated one counts once.
- `was` is only compared, so its dates aren't judged and no day of it is filled in. A malformed
  correction gets 400 before anything is compared, and a stay that has been removed gets 404.
- A correction that changes nothing is still recorded. A record never changes, and keeps its user's
  name after that user is removed.

### Statements

- Statements are issued in order, and only once their month is over.
- The first unissued statement settles the corrections made since the last one was issued. Its
  adjustments start from the earliest month whose events they changed, and it brings forward what the
  last billed month now carries.
- A month differs if one of its totals, a car's credit or a day's status does. A day that keeps its
  status for another reason makes no adjustment.
- Withdrawing a statement drops any adjustments that were waiting for its own month. It can be
  withdrawn even if its refund was paid. The reissued one takes its place, and the railroad squares
  payments in its own books.

### Data from earlier releases

- A saved gap in a car's missed pickups stays through any correction that keeps its release and
  missed pickups, and taking one back fills nothing in. Logging one does, even if it's a repeat.
- A statement that was issued before credit could expire shows 0 expired, and all that it carried
  can be used on the next.
- A statement that was issued under earlier rules keeps its days and amounts, but clocks and
  adjustments are worked out afresh from the log, under today's. So a car's clock can differ from
  its statement, and correcting one car can change what others cost in that month and later ones, up
  or down.
