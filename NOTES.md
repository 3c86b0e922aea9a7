# Notes

## Open questions
SPEC.md is a brief, so these were decided here. The owner may want them otherwise.

- **When is a visit "gained only because another shop drew the trip"?** Not every side stop is. One
  counts if the household wouldn't have picked that shop for that errand alone, or wouldn't have
  taken the errand there had the trip's main shop been closed that week. Other side stops are counted
  apart. This takes the household's habits as they are, though the neighbor may have built those
  too. To see that longer effect, fork the simulation and close the neighbor.
- **Do errands pile up without end?** No errand is ever dropped, but a household stops raising new
  ones of a type once it's more than a week behind with them. Otherwise a year without a barber
  would give a new one a year's haircuts in its first week.
- **Does anyone drive to a shop and find it closed?** No, since a household visits only open shops.
  A wasted visit is one to an open shop that didn't have what was wanted.
- **What does the time allowance cover?** A week's driving, parking and shopping. On the way home
  from work, only the time beyond the usual commute counts. Unused time isn't carried over.

## Rules that must always hold
1. A household visits only shops that are open, and that it knows about.
2. A household's trips never take longer than its time allowance.
3. No errand is satisfied twice.
4. Every trip has exactly one main purpose.
5. An errand waits until a good visit satisfies it, even if its shop closes.
6. Every visit is counted once, at the shop where it was made, and a drawn one is credited to the
   shop that drew its trip.
7. The same town, seed and calls always give the same results, so proposals can be compared.
