# Notes

## Open questions
SPEC.md is a brief, so these were decided here. The owner may want them otherwise.

- **When is a visit "gained only because another shop drew the trip"?** Not every side stop is. One
  counts only if the household, setting out for that errand alone, would have gone to another shop
  or made no trip. A side stop at the shop that it would have picked anyway is counted apart.
- **Do errands pile up without end?** No errand is ever dropped, but a household stops raising new
  ones of a type once it's more than a week behind with them. Otherwise a year without a barber
  would give a new one a year's haircuts in its first week.
- **Does anyone drive to a shop and find it closed?** No, since a household visits only open shops.
  A wasted visit is one to an open shop that didn't have what was wanted.
- **What does the time allowance cover?** A week's driving, parking and shopping. On the way home
  from work, only the time beyond the usual commute counts. Unused time isn't carried over.

## Rules that must always hold
1. A household visits only shops that are open, and that it knows about.
2. A household's trips never take longer than its time allowance.
3. No errand is satisfied twice.
4. Every trip has exactly one main purpose.
5. An errand waits until a good visit satisfies it, even if its shop closes.
6. Every visit is counted once, at the shop where it was made, and is credited to another shop only
   if it wouldn't have happened without that shop's trip.
7. The same town, seed and calls always give the same results, so proposals can be compared.
