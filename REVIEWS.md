# Reviews

## 2027-01-07, at 9b348bb, after "Find a car by its number"

One small bug, which needs data saved by the first release. I found none in finding a car, in the
money or in who can see what.

### The bug

**A clerk can't correct an unbilled day of a stay that has two orders in a row onto one siding.**

- Input: run the first release (ba5befd). A car arrives and is ordered onto `dock` on 2026-11-28. On
  the 29th it's ordered onto `b`, and back onto `dock`. It's delivered on December 1, and released on
  the 8th. Open that data with today's build, and issue November. The stay shows orders onto `dock` on
  both the 28th and the 29th. A clerk sends a correction with the log just as it's shown, but
  released on December 7.
- Right answer: 201. Only December changes, and NOTES.md says "A clerk may correct unbilled days,
  even of a stay that began on billed ones."
- What it did: 403, "only a manager can correct a day that has been billed". From a manager, the same
  request gets 201, and also drops the order of November 29 from the log.

### For the owner to decide

Each of these is as README.md or NOTES.md has it, and I saw each happen. The worst is first.

1. **Mending a mistyped car number reprices the stay.** A correction can't change the number, so the
   stay is removed and added again, on today's terms. A stay from November 2 to 6 was billed 15,000.
   The terms then went from 2 free days at 7,500 to 1 at 10,000, and changing TT 24 to TT 42 billed
   15,000 more. Until it's mended, the stay can't be found by its real number.
2. **A correction can leave a gap in a car's missed pickups.** On a dock with 1 spot, a car released
   on November 5 was given a missed pickup on the 10th alone. So it's taken to be gone from the 5th
   through the 9th. Another car was charged `siding_full` for the 5th, and was accepted on that spot
   from the 7th to the 9th.
3. **A missed pickup that's logged after billing leaves the billed days charged, with no warning.**
   A car was released on November 27, November was issued, and a missed pickup was logged for
   December 2. A waiting car was excused December 1 and 2, but still paid 30,000 for November 27 to
   30. A manager has to know to correct it.
4. **A withdrawn month can be changed with no record.** Once November was withdrawn, a clerk took back
   a release and logged a later one. It was reissued at 45,000 in place of 15,000, and the customer's
   list of corrections stayed empty. Withdrawing also let a correction reach August, which had been
   `too_old`.
5. **A car whose siding closes waits free for as long as the customer likes.** One was excused from
   November 3 through today as `siding_closed`, while the customer's other siding stood empty.
6. **A backdated capacity erases the later ones.** After 5 from December 20, setting 2 from December 5
   left it at 2 from then on. And no correction can mend a wrong capacity on a billed day.
7. **Paging can miss a stay that's corrected meanwhile.** After the first page of three stays, the
   oldest was corrected to be the latest. I was shown two, with a `total` of 3. The ticket's "each
   stay once" makes no such exception, though NOTES.md does.
8. **The limit of 10,000 cars is uneven.** With 10,000 in December, an arrival for November 30 is
   refused, but taking back a November release is accepted, and puts 10,001 on December's statement.

### What I tried, all on the built server

- A model of my own, on 1,813 random accounts of 120 steps each: corrections by clerks and managers,
  events and taking them back, resizing and closing sidings, new terms, issuing and withdrawing. They
  were in three time zones and crowded around month ends, with kills and restarts. It agreed on each
  correction's acceptance, the clocks, statements, adjustments and total paid, and 290,000 paged
  searches.
- Odd numbers, limits and cursors. A car with 9,869 stays at two customers, paged by staff and by each
  customer, and with a cursor that staff were given. Strangers, and a removed user.
- Eight callers at once on one idempotency key, one car, one spot and one statement. A repeat after a
  kill, and two managers removing each other.
- Data saved by the first release, and by the one before this ticket.
- Replacing all 10,000 cars in three billed months. The next statement is 236 MB, and took 1 s. It was
  issued, read after a kill, and withdrawn.
- 658,000 stays over six years. Finding a car that never waited took under 0.01 s. One that had waited
  all six years took up to 0.5 s, as did the customer's list, and a draft took 2 s.
