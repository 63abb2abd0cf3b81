# Notes

## Open questions about the spec

SPEC.md is a brief, so these were decided here. Each of them moves money.

1. **When is a siding "the customer's full siding"?** Only when cars that the customer hasn't
   released take every spot at the end of the day. If one spot is empty and five ordered cars wait,
   all five are excused, though only one would have fitted.
2. **Who pays for the days of arrival and delivery?** Nobody. Both are excused, since the customer
   had only part of them. The day of release is the customer's, unless it's also the day of delivery.
3. **What does a missed pickup excuse?** The released car keeps its spot, and the railroad is to
   blame for that. So cars ordered onto that siding are excused. Cars that weren't ordered are too,
   if none of the customer's sidings had room, because an order wouldn't have got them in.
4. **What is "several days' shipments at once", and what is it worth?** Cars shipped on different
   days that arrive on one day, or that are delivered on one day because the railroad sat on the
   earlier orders. A car earns one day at its own rate for each earlier shipping day in its bunch.
   Where the cars came from isn't asked.
5. **What happens to credit that a statement can't use?** It's carried to the next month, and never
   expires or is paid out. Otherwise a bunch on the 31st would earn nothing.

## Rules that must always hold

1. I'm charged for a waiting car only when my own full siding, or my not ordering it, kept it out.
2. Each day of a car's stay is free, excused or charged, exactly once.
3. I get all of my free days before I'm charged, and the railroad's delays use none of them.
4. Credits never take my statement below zero, and none is lost or used twice.
5. A siding never holds more cars than it has room for.
6. A statement that has been issued doesn't change, unless a manager withdraws it.
7. No other customer can see or order my cars, and no customer can rewrite the yard's log.
