# Notes

## Rules that must always hold
1. A household visits only shops that are open, and that it knows about. It knows only those that it
   started with, and those that it learned of by travel, a neighbor's good visit or a mailing that it
   read. Travel shows only the shops that were open when it passed their center or stopped there.
2. A household's trips never take longer than its time allowance.
3. No errand is satisfied twice.
4. Every trip has exactly one main purpose.
5. Errands come up whichever shops are open, until they've piled up to the limit below. Each waits
   until a good visit satisfies it, even if its shop closes.
6. Every visit is counted once, at the shop where it was made, and a drawn one is credited to the
   shop that drew its trip.
7. The same town, seed and calls always give the same results, so proposals can be compared.
8. Opening or closing a shop changes nothing else.
9. Every id in an accepted town refers to something, even in a shop that starts closed.
10. A due errand isn't left untried while there's time for it, by its own trip or as a side stop.
11. In any week, no due errand goes untried that would have been tried with the shops of less pull
    closed.
12. For each shop type and week, the errands that fell equal the good visits, plus those held back,
    plus the change in those waiting.
13. With no mailing and no talk, households learn only by travel, and no voucher sways a choice.
14. Each voucher is used once at most. For each shop and week, those received equal those used, plus
    those lapsed, plus the change in those held.
15. For each shop and week, the households that learned of it by travel, from neighbors and by mail add
    up to the rise in those that know it.
16. An errand gets a second visit in a week only straight after a wasted one, at another shop of its
    type in the same center. It gets none unless the behavior has `tries_next_door`, and never a third.
17. A second visit changes none of that week's other visits, or how they're marked.
18. No errand leads a trip when a side stop on a trip already planned would suit it as well.
19. With `tries_next_door`, each wasted first visit with an open, known rival next door gets exactly one
    second visit, made or counted as missed.

## Other rules
- Not every side stop is drawn. One is if the household wouldn't have picked that shop for that errand
  alone, or wouldn't have taken the errand there had the trip's main shop been closed that week. This
  takes the household's habits as they are, though the neighbor may have built those too.
- "Drawn" doesn't say what a shop would lose without a neighbor, and can be far from that either way.
  A fork with the neighbor closed measures it.
- A household gives up on a shop only for another of its type. If it knows no other, it goes back
  however often its visits are wasted.
- No waiting errand is ever dropped, but a household has at most as many of a type waiting as its
  patience and two more weeks bring. One that falls beyond that limit is held back: it's counted in
  that week, and never comes up. The limit applies as the week begins, before any of its visits.
- Nobody drives to a closed shop. A wasted visit is one to an open shop that didn't have what was
  wanted.
- The allowance covers a week's driving, parking and shopping. On the way home from work, only the
  time beyond the usual commute counts. Unused time isn't carried over.
- A town is refused if a center can't be reached from, or can't reach, some home, workplace or other
  center within a week's drive. So is one with an impossible commute. Other roads may be cut off.
- A commuter's first trips of the week start from work, up to its `errand_days`. All trips end at
  home.
- The main shop is chosen for its own errand, without regard to what else its center offers.
- A trip has at most one errand of a type, and takes the oldest that no other trip has taken. An
  errand is taken on at most one trip in a week.
- A due errand that has time for a trip of its own sets that against the trips already planned, as they
  stand at its turn. It joins the first whose best side stop is at least as good, by the usual rules for
  side stops.
- A week is first planned a trip at a time, each with its side stops. That plan stands if it tries
  every due errand for which the household knows an open shop, or at least each one that the week
  would try without its errands of least pull.
- Otherwise the week is planned without those errands, by these same rules, and they get the time
  that's left. They're offered each of its trips in turn as side stops, and then those that are due
  lead trips of their own. No stop of the plan that they join is moved to another shop or dropped.
- Between errands of equal pull, a side stop may take the time that a trip needed.
- The week without a trip's main shop is planned by the same rules, even where the real week has time
  for everything. A stop's mark as drawn follows that plan.
- Time that's left once the trips are planned goes to the due errands that had no time for one, those
  with most pull first. Each joins the first trip that can take it.
- Between equally good shops, the one known longest wins. Between errands of equal pull, the earlier
  shop type goes first. Between equally quick orders of stops, the newer stop comes first.
- A side stop whose errand would only be put off until it's due, were the main shop closed, isn't
  counted as drawn for that reason.
- A drawn visit is credited to its trip's main shop, even if the visit to either was wasted.
- Habits and awareness change at the end of a week, so a new shop has no visits in its first, except
  from households whose starting `habits` list it, or that read a mailing before it opened.
- Shops that are learned in the same week are known in the town's order, however each was learned.
- Nobody forgets a shop. A habit fades only by wasted visits, or by good ones to a rival.
- A closed shop isn't noticed or talked about. Only a mailing can make it known.
- Where several routes are equally quick, a drive passes the centers on all of them.
- A commute to the household's own junction still passes the centers in sight of it, twice a day.
  Give no commute to a household that works at home.

### Mailings, vouchers and talk
- A mailing arrives at the end of the next week that's run, after that week's visits. Those of one
  week arrive in the order sent. A reader then knows the shop, with no habit unless it had one.
- Whether a household reads a mailing depends only on the seed, the household, the week and the chance.
  A higher chance never loses a reader. So sending one twice in a week finds no new readers.
- A household that's listed twice gets one copy. A mailing with an unknown shop or household is refused
  whole. One with no households is accepted, and does nothing.
- Every reader receives the voucher, even one that knew the shop. It's valid from the week after it
  arrives, for at least one week.
- Each week, a voucher adds to its shop's appeal for one errand, the oldest of that type once the week's
  errands have come up. If that errand goes elsewhere, the next doesn't get the extra appeal. It gives
  no extra time, and makes no errand due.
- That appeal always counts toward side stops and second visits. It counts toward a trip of the errand's
  own only if the errand is due by the voucher's last week. That goes for passing up a side stop, for
  marking one as drawn, and in the week without a trip's main shop.
- Any good visit to its shop uses a valid voucher up, whichever errand it was for. A wasted one doesn't.
  Unused, it lapses at the end of its last week, even if the shop was closed.
- A household holds at most one voucher for each shop. A newer one replaces the older, even if it's
  worth less or ends sooner, and the older counts as lapsed. A mailing with no voucher replaces none.
- A household's neighbors are the others with the same home junction. At a week's end, its chance of
  learning of a shop from them is the chance of talk, times the share of them who made a good visit there
  that week. A neighbor counts once however often it went, and the share isn't rounded.
- A household that learns of a shop in several ways in one week counts under the first of travel,
  neighbors and mail.

### Trying next door
- With `tries_next_door`, which is off by default, a wasted visit leads to a second one for the same
  errand, whether it was the main purpose or a side stop, and whether or not the errand is due.
- It's to the best other open, known shop of that type in the same center, by appeal, voucher, habit and
  whim. Another center at the same junction doesn't count. If there's no such shop, the errand waits.
- It takes the type's usual time in the shop, with no more driving or parking, and so gives no more
  chances to notice shops.
- The allowance wins. The week is planned and marked first, with no time set aside, and no planned stop
  gives up its time to a second visit, whatever its pull. The week without a trip's main shop has none.
- Second visits get the time that's left in order of their errands' pull, most first, across the whole
  week. Between equal pulls, the earlier visit comes first. One that doesn't fit is skipped, and the next
  is considered. Each is still made straight after its wasted visit.
- It always counts as drawn, and is credited to the trip's main shop, even if that's the rival that just
  failed. In all else it's a visit like any other.
- One that there's no time for is counted as missed, at just the shop that the household would have
  picked. It isn't a visit, and changes nothing else. With the switch off, none is counted.
