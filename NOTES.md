# Notes

## Rules that must always hold
1. A household visits only shops that are open, and that it knows about. It knows only those that it
   started with, and those that it learned of by travel, a neighbor's good visit or a mailing that it
   read. Travel shows only the shops that were open when it passed their center or stopped there.
2. A household's trips never take longer than its time allowance.
3. No errand is satisfied twice.
4. Every trip has exactly one main purpose.
5. Errands come up whichever shops are open, and each waits until a good visit satisfies it, even if its
   shop closes. One is held back only if the household already has as many of its type waiting as its
   patience and two more weeks bring, before any of that week's visits. So for each shop type and week,
   the errands that fell equal the good visits, plus those held back, plus the change in those waiting.
6. Every visit is counted once, at the shop where it was made. A drawn one is credited to its trip's
   main shop, even if the visit to either was wasted.
7. The same town, seed and calls always give the same results, so proposals can be compared.
8. Opening or closing a shop changes nothing else.
9. Every id in an accepted town refers to something, even in a shop that starts closed.
10. A due errand isn't left untried while there's time for it, by its own trip or as a side stop.
11. In any week, no due errand goes untried that would have been tried with the shops of less pull
    closed.
12. No errand leads a trip when a side stop on a trip already planned would suit it as well.
13. Each voucher is used once at most. For each shop and week, those received equal those used, plus
    those lapsed, plus the change in those held.
14. For each shop and week, the households that learned of it by travel, from neighbors and by mail add
    up to the rise in those that know it.
15. An errand gets a second visit in a week only with `tries_next_door`, and never a third. Then each
    wasted first visit with an open, known rival in the very same center gets exactly one, which is made
    straight after it or counted as missed. That goes for main visits and side stops, due or not.
    Neither kind changes the week's other visits, or how they're marked. One that's made adds no chance
    to notice shops and counts as drawn, and is otherwise a visit like any other. One that's missed
    changes nothing but its count, and leaves the time to the next that fits.

## Other rules
### Towns and travel
- A town is refused if a center can't be reached from, or can't reach, some home, workplace or other
  center within a week's drive. So is one with an impossible commute. Other roads may be cut off.
- Where several routes are equally quick, a drive passes the centers on all of them.
- A commute to the household's own junction still passes the centers in sight of it, twice a day.
  Give no commute to a household that works at home.
- Two centers at one junction are still different centers, so their shops aren't next door.
- Habits and awareness change at the end of a week, so a new shop has no visits in its first, except
  from households whose starting `habits` list it, or that read a mailing before it opened.

### Planning a week
- Unused time isn't carried over to the next week.
- The main shop is chosen for its own errand, without regard to what else its center offers.
- A trip has at most one errand of a type, and takes the oldest that no other trip has taken.
- An errand that joins an earlier trip in place of its own joins the first whose best side stop is at
  least as good. Once the trips are planned, the due errands that had no time for one get what's left,
  those with most pull first, and each joins the first trip that can take it.
- A week is first planned a trip at a time, each with its side stops. That plan stands if it tries
  every due errand for which the household knows an open shop, or at least each one that the week
  would try without its errands of least pull. Otherwise the week is planned without those, by these
  same rules. They're then offered each of its trips in turn as side stops, and those that are due lead
  trips of their own. No stop of the plan that they join is moved to another shop or dropped.
- Between equally good shops, the one known longest wins, and shops that are learned in one week count
  in the town's order. Between errands of equal pull, the earlier shop type goes first. Between equally
  quick orders of stops, the newer stop comes first.
- A side stop is drawn if the household wouldn't have picked that shop for that errand alone, or
  wouldn't have taken the errand there had the trip's main shop been closed that week. An errand that
  would then only be put off until it's due doesn't count as taken elsewhere. That other week is planned
  by the same rules, even where the real one has time for everything, and has no second visits.

### Mailings, vouchers and talk
- The mailings of one week arrive in the order sent. A reader gets no habit that it didn't have.
- A household that's listed twice gets one copy. A mailing with an unknown shop or household is refused
  whole. One with no households is accepted, and does nothing.
- A voucher is valid from the week after it arrives, for at least one week. It gives no extra time, and
  makes no errand due.
- The errand that a voucher counts for is the oldest of its type once the week's errands have come up.
  If that one goes elsewhere, the next doesn't get the extra appeal. The appeal always counts toward
  side stops and second visits, even if the voucher lapses before the errand is due.
- A good visit to its shop uses a voucher up, whichever errand it was for. Unused, it lapses even if the
  shop was closed.
- A newer voucher replaces the older even if it's worth less or ends sooner, and the older counts as
  lapsed. A mailing with no voucher replaces none.
- In the share of its neighbors who made a good visit to a shop, each counts once however often it went,
  and the share isn't rounded.
