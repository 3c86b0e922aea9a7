# Reviews

## 2027-01-09, at 9a1ce50
**No bug found.** Some rules can mislead a study, and are listed below for the owner.

### What was tried
All of it went through the released Rust crate, from a caller that isn't committed.
- 90,000 random towns for 12 weeks each, with many ties, one-way and zero-second roads, tight
  allowances, closures, mailings, talk and second visits. A separate checker worked out trip times,
  second visits, habits, vouchers and who may learn of a shop. It also compared the switch on and off,
  and forks with the main shop or the shops of less pull closed.
- The same towns with junctions renumbered, roads reordered and repeated, and a closed shop and a
  stranger added. No household's trips or habits changed.
- Numbers just out of range, huge ids, empty lists, a route of over 2^32 seconds, 500,000 roads, 160,000
  one-household mailings, a run of 200 years, eight years of weekly forks, and small thread stacks.
- 100,000 households with the switch on and off, and how often second visits go to each rival and are
  wasted. README.md's example runs, and its tables and its hardware shop's figures match.

### For the owner to decide
Each follows the rules as they're written. Unless it says otherwise, a case has one household with no
whim or commute, and shops that it knows, with no habit or appeal. They're always good, in a center 5
minutes away with 2 of parking. Groceries take 30 minutes, with pull 9 and no patience.

1. **With `tries_next_door`, a cafe can cost a household its groceries again.** Take the ticket's case
   8, with 72 minutes each and 52 coffee errands a year (10 minutes, pull 0). With the cafe closed, B
   has 2,001 visits in week 0, and 395 households get no groceries. With it open, B has none, and 2,001
   get none. Over a year, 1,000 such households buy groceries 49,945 times without the cafe, and 41,699
   with it. Coffee's second visit also beats a later one for groceries, if there's time for only one.
   Should a second visit take the time of errands with less pull? This bears on the open question in
   NOTES.md.
2. **The report doesn't count the second visits that there was no time for.** In the caller's town, give
   every open shop a twin that everyone knows. In a year, 23% of wasted supermarket visits then get no
   second one at 95% reliability, and 34% at 80%. So much of a rival's gain depends on the allowances,
   and the week's report doesn't show it.
3. **Opening a shop can halve a household's groceries.** It has 104 grocery errands a year and 84
   minutes, and buys them 104 times. Open a grocer 6 minutes away with 3 minutes of appeal, and it buys
   them 52 times, though both trips would still fit at the old one. It's also 52 if a 10-minute shop
   with pull 9 and 52 errands a year opens beside the grocer. Only errands of less pull give way.
4. **A shop can show no drawn visits, and lose them all without its neighbor.** The household has 60
   minutes, and weekly errands for groceries and a pharmacy (10 minutes, pull 5, 2 weeks of patience).
   There's a second grocer 10 minutes away, by another road. The pharmacy has 52 visits, none drawn.
   With the grocer beside it closed, it has none. README.md warns of this, and the owner has kept it.
5. **A voucher can take a rival's visits and win none.** There are weekly errands for groceries and a
   pharmacy (10 minutes, pull 5, 8 weeks of patience), and 10 hours. Mail a voucher, worth 30 minutes
   for 4 weeks, for a second pharmacy that's 5 minutes away by another road. The one beside the grocer
   has no visits in weeks 1 to 4, and ends the year at 48 in place of 52. The voucher lapses unused.
6. **Starting takes minutes if there are many different workplaces,** as README.md says. With about
   16,000 on 40,000 junctions, it took 157 seconds on a busy machine. Another seed or behavior needs a
   new start, since a fork keeps both.
