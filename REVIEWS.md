# Reviews

## 2027-01-07, at 9b348bb, after "Find a car by its number"

One small bug, which needs data saved by the first release. I found none in finding a car, in the
money or in who can see what.

### The bug

**A clerk can't correct an unbilled day of a stay that has two orders in a row onto one siding.**

- Input: run the first release (ba5befd). A car arrives and is ordered onto `dock` on 2026-11-28. On
  the 29th it's ordered onto `b`, and back onto `dock`. It's delivered on December 1, and released on
  the 8th. Open that data with today's build, and issue November. The stay shows orders onto `dock` on
  both the 28th and the 29th. A clerk sends a correction with the log just as it's shown, but
  released on December 7.
- Right answer: 201. Only December changes, and NOTES.md says "A clerk may correct unbilled days,
  even of a stay that began on billed ones."
- What it did: 403, "only a manager can correct a day that has been billed". From a manager, the same
  request gets 201, and also drops the order of November 29 from the log.

### For the owner to decide

Each of these is as README.md or NOTES.md has it, and I saw each happen. The worst is first.

1. **Mending a mistyped car number reprices the stay.** A correction can't change the number, so the
   stay is removed and added again, on today's terms. A stay from November 2 to 6 was billed 15,000.
   The terms then went from 2 free days at 7,500 to 1 at 10,000, and changing TT 24 to TT 42 billed
   15,000 more. Until it's mended, the stay can't be found by its real number.
2. **A correction can leave a gap in a car's missed pickups.** On a dock with 1 spot, a car released
   on November 5 was given a missed pickup on the 10th alone. So it's taken to be gone from the 5th
   through the 9th. Another car was charged `siding_full` for the 5th, and was accepted on that spot
   from the 7th to the 9th.
3. **A missed pickup that's logged after billing leaves the billed days charged, with no warning.**
   A car was released on November 27, November was issued, and a missed pickup was logged for
   December 2. A waiting car was excused December 1 and 2, but still paid 30,000 for November 27 to
   30. A manager has to know to correct it.
4. **A withdrawn month can be changed with no record.** Once November was withdrawn, a clerk took back
   a release and logged a later one. It was reissued at 45,000 in place of 15,000, and the customer's
   list of corrections stayed empty. Withdrawing also let a correction reach August, which had been
   `too_old`.
5. **A car whose siding closes waits free for as long as the customer likes.** One was excused from
   November 3 through today as `siding_closed`, while the customer's other siding stood empty.
6. **A backdated capacity erases the later ones.** After 5 from December 20, setting 2 from December 5
   left it at 2 from then on. And no correction can mend a wrong capacity on a billed day.
7. **Paging can miss a stay that's corrected meanwhile.** After the first page of three stays, the
   oldest was corrected to be the latest. I was shown two, with a `total` of 3. The ticket's "each
   stay once" makes no such exception, though NOTES.md does.
8. **The limit of 10,000 cars is uneven.** With 10,000 in December, an arrival for November 30 is
   refused, but taking back a November release is accepted, and puts 10,001 on December's statement.

### What I tried, all on the built server

- A model of my own, on 1,813 random accounts of 120 steps each: corrections by clerks and managers,
  events and taking them back, resizing and closing sidings, new terms, issuing and withdrawing. They
  were in three time zones and crowded around month ends, with kills and restarts. It agreed on each
  correction's acceptance, the clocks, statements, adjustments and total paid, and 290,000 paged
  searches.
- Odd numbers, limits and cursors. A car with 9,869 stays at two customers, paged by staff and by each
  customer, and with a cursor that staff were given. Strangers, and a removed user.
- Eight callers at once on one idempotency key, one car, one spot and one statement. A repeat after a
  kill, and two managers removing each other.
- Data saved by the first release, and by the one before this ticket.
- Replacing all 10,000 cars in three billed months. The next statement is 236 MB, and took 1 s. It was
  issued, read after a kill, and withdrawn.
- 658,000 stays over six years. Finding a car that never waited took under 0.01 s. One that had waited
  all six years took up to 0.5 s, as did the customer's list, and a draft took 2 s.

## 2027-01-07, at 1aef462, a second look at the same code

Two bugs, both about orders. Below, a customer has 2 free days, a rate of 7,500, and `dock` and `shed`
with 1 empty spot each, unless it says otherwise. Today is January 7.

### The bugs

**1. A customer can still stall cars for nothing, by way of a siding that's about to be filled.**

- Input: ten cars arrive on January 3. On the 6th, five are ordered onto dock and five onto shed.
  Today the customer's user redirects dock's five to shed. A clerk delivers one of shed's own cars,
  and tries the other nine. The user then orders all nine onto dock.
- Right answer: a car can be delivered to dock, or else the wait isn't blamed on the railroad. Rule 8
  says "While my ordered car's siding has an empty spot, no order of mine can make it undeliverable."
  Without the redirects, two cars are delivered, and the other eight are charged 60,000.
- What it did: every order got 200, and all nine deliveries got 409 while dock stood empty. The nine
  were excused as `railroad_delay`, 0 was due, and dock's five showed no sign of a redirect. It worked
  again the next day, once shed's car was released.
- Each order passes the `no_room` check as the owner worded it, in the ticket at 5fc98e7, which also
  says that other redirects stay as they are. But the result is the fault that ticket was to mend, so
  the owner may have to choose between the two.

**2. Taking back a clerk's mistaken order erases the customer's own, and they're charged for not
ordering.**

- Input: a car arrives on January 4. Today the customer's user orders it onto dock. A clerk orders it
  onto shed by mistake, and takes that back with `DELETE CAR/orders/2027-01-07`.
- Right answer: the car is ordered onto dock again, as it is when the customer's order was yesterday's,
  and today is excused. README.md says that the route "takes back a mistake", and rule 1 allows no
  charge for an ordered car whose siding is empty.
- What it did: 200, with no orders left. Today and the next day were each charged 7,500, "because the
  customer hadn't ordered it", and a delivery got 409 `not_ordered`. Neither the car's log nor the list
  of corrections shows that they did order it.
- It also happens the other way round. A clerk logs an order onto dock for January 5 on the wrong car,
  and the customer orders that car onto dock today, with 200. Taking back the 5th's leaves no order.

### For the owner to decide

I saw each of these happen. The worst is first, and none is in the list above.

1. **A correction drops what was logged since the clerk read the stay.** A clerk read a car's log, the
   customer ordered the car, and the clerk sent the log back with a new shipping date. It got 201, the
   order was gone, and today was charged as `not_ordered`.
2. **A correction in the customer's favor can take away credit from before it could expire.** November
   was issued by a33a03b, carrying 30,000, and December's draft had 30,000 due. Moving a November
   release a day earlier made it 60,000, since under today's rules that credit expires in November.
3. **Taking back a missed pickup leaves the days that it filled in.** One for November 10 was logged on
   a car released on the 4th, and taken back by the same date. The 4th to the 9th stayed, so a waiting
   car's 52,500 became 7,500. Taking back the 4th clears them all, which README.md doesn't say.
4. **A redirect by staff counts as the customer's.** On sidings of 2 spots, two cars ordered on
   November 2 and 4 were held up until the 8th, and earned 7,500. When a clerk sent them to the other
   siding that day, they earned nothing. A car that a clerk sent from an empty dock to a full shed was
   charged `siding_full`. A car's log doesn't say who gave an order.
5. **A customer can shelter cars behind a missed pickup.** A car was charged outside a full dock. The
   user redirected it to shed, where a pickup had been missed, and the day was excused.
6. **A customer's time zone, opening date and name can never be mended,** nor the customer removed. If
   `opened` is left out, yesterday's cars can't be logged. A rate mistyped as 75,000 stays on the cars
   that were logged before it was mended.
7. **A car can't go from one customer to another on one day,** so the second arrival needs a false date.
8. **A date in the query is ignored.** `POST CAR/release?date=2026-11-05` with `{}` released the car
   today. A misnamed field in the body is refused.

### What I tried, all on the built server

These turned up nothing more:

- A real midnight, with four callers redirecting cars and five reading clocks, lists and a draft.
- Odd names, passwords, time zones, amounts, dates, months and JSON. Old tokens after a new password,
  and one idempotency key with another body, customer or user.
- The store's files cut short, altered, removed, replaced while in use and reached through a link. A
  second server on them, and a limit on file size. Writes were lost only when I deleted the folder, or
  cut the journal after a kill. It then started with what was left. After the cut, it logged just a torn
  last line, though half the cars and an issued statement were gone.
- Data from two releases that the last review didn't try (a33a03b and 950135c), and going back to them,
  which is refused.
- What a customer's cursors contain, when nearly all of a car's 9,861 stays are another customer's.
- 204 corrections of 50 cars with a year of redirects each, 200 sidings resized weekly for two years,
  and 10,000 shipping days in one delivery, with 24 callers reading that statement at once.
- 27 years with 295,000 stays and a car that was never released. With nothing issued, a draft took
  2.4 s. Each of the 324 months was then issued in under 0.2 s.
