# Reviews

## 2027-01-09, again, at 8900c8d
**One bug found.** The cases have one household with no whim, and otherwise the default behavior. It
knows every shop, with no habit, and has 52 errands a year of each type, with no patience. Shops are
always good, and have no appeal unless it's given. Parking takes 2 minutes. Groceries take 30 minutes
with pull 9, and a pharmacy 10 with pull 5. Visits are for 52 weeks.

### Bug: a household skips the shop beside its grocer, then makes a separate trip to that very shop
README.md says that other errands join a trip "unless a separate trip would suit the household better".
A longer trip to the same shop suits it worse. The visits then count as trips that the shop drew itself,
though it loses them all without its neighbor, and the wasted time can cost another shop its visits.

**Input A, with time to spare.** The household has 10 hours, and commutes on 5 days with 2 errand days.
Three separate 25-minute roads join home and work, with a center on each. The first is 5 minutes from
home, and has a grocer and pharmacy P. The second is 20 minutes from home, and has pharmacy Q, with 15
minutes of appeal. The third is 5 minutes from home, and has a barber (30 minutes, pull 6).
- **Right:** groceries and the barber take both errand days, and Q isn't worth a trip from home. So P
  joins the grocery trip, and the week takes 74 minutes. P has 52 visits, drawn by the grocer, since it
  has none with the grocer closed. With 1 errand day, the library does report 52 drawn.
- **Seen:** every week has three trips, of 86 minutes in all: the grocer, the barber, and P from home.
  P has 52 main visits, and none drawn. Q has none.

**Input B, which loses errands.** The household has 82 minutes and no commute. Three centers are on
separate roads. The first is 5 minutes away, and has a grocer, pharmacy P and a cafe (10 minutes, pull
0). The second is 10 minutes away, and has pharmacy Q, with 40 minutes of appeal. The third is 5 minutes
away, and has a bakery (8 minutes, pull 2).
- **Right:** if the household uses P, it does so on the grocery trip. That takes 62 minutes with coffee,
  and leaves 20 for bread. With Q closed, the library does just that, and the bakery has 52 visits.
- **Seen:** every week has 52 minutes for the grocer and the cafe, and then 22 for a trip back to P. The
  bakery has no visits, and 50 bread errands are held back. So opening Q, which gets no visits, costs
  the bakery all of its own. With no bread errands, P has 52 drawn visits at 73 minutes, and 52 main
  ones at 74 or 83.

Both also happen with the default whim, in 47 and 52 of the weeks. It's rare across a whole town. In a
year of the caller's, 3 of 436,214 trips go back for one shop to a center where an earlier trip stopped
with no errand of that type. With 40 centers and 400 shops, it's about 1 in 600.

### What else was tried
All of it went through the released Rust crate, from callers that aren't committed, and found no bug.
- The ticket's eight cases, and the promises that results stay as they were. 20,000 random towns each
  matched the releases from before second visits, before mailings, and (with ample time) before
  "Groceries before coffee". With the switch off, the speed is the same within this machine's noise.
- Known answers for 200,000 households: shares among six shops, noticing over 60 weeks, repeated
  mailings, talk, and whether seeds, shops and ways of learning are independent.
- Up to 64 threads forking one simulation, a new thread for each week, forks handed between threads or
  outliving their original, and memory limits. Results matched, memory stayed level, and four forks on
  four cores took as long as one.
- Times with packed and shifted junction ids, 2,000 centers, 120 shop types and 255 weeks of patience.
  The caller with 0, 1, 2 and 7 households, and a bad argument.

### For the owner to decide
1. **A household with no trips never finds a new shop, even at its own junction.** It has no commute
   and only grocery errands, and knows only a grocer 5 minutes away. Close that one, and open another at
   its home junction, with `notice_passing` at 1000. In three years the new one has no visits, and 154
   errands are held back. If both are open for one week first, it has 156. So a study of a move can
   turn on one week's overlap, unless it has other errands, commutes, talk or a mailing.
2. **Weeks get slower than README.md's figure.** As households learn of shops, a town like its first
   took 2.3 times as long in week 155 as in week 0. Shops that nobody knows cost time too: 20,000
   closed ones took a week of 10,000 households from 0.2 seconds to 2.
3. **Very small settings are skewed by rounding.** With `whim_seconds` at 1, the first of two equal shops
   gets 62% of the visits, and at 10 it gets 51%. With `good_visit_gain` at 1, a rival's habit of 300
   falls to 196 in 104 visits, where that share would give 270. Both matter little at the defaults.

## 2027-01-09, at 9a1ce50
**No bug found.** Some rules can mislead a study, and are listed below for the owner.

### What was tried
All of it went through the released Rust crate, from a caller that isn't committed.
- 90,000 random towns for 12 weeks each, with many ties, one-way and zero-second roads, tight
  allowances, closures, mailings, talk and second visits. A separate checker worked out trip times,
  second visits, habits, vouchers and who may learn of a shop. It also compared the switch on and off,
  and forks with the main shop or the shops of less pull closed.
- The same towns with junctions renumbered, roads reordered and repeated, and a closed shop and a
  stranger added. No household's trips or habits changed.
- Numbers just out of range, huge ids, empty lists, a route of over 2^32 seconds, 500,000 roads, 160,000
  one-household mailings, a run of 200 years, eight years of weekly forks, and small thread stacks.
- 100,000 households with the switch on and off, and how often second visits go to each rival and are
  wasted. README.md's example runs, and its tables and its hardware shop's figures match.

### For the owner to decide
Each follows the rules as they're written. Unless it says otherwise, a case has one household with no
whim or commute, and shops that it knows, with no habit or appeal. They're always good, in a center 5
minutes away with 2 of parking. Groceries take 30 minutes, with pull 9 and no patience.

1. **With `tries_next_door`, a cafe can cost a household its groceries again.** Take the ticket's case
   8, with 72 minutes each and 52 coffee errands a year (10 minutes, pull 0). With the cafe closed, B
   has 2,001 visits in week 0, and 395 households get no groceries. With it open, B has none, and 2,001
   get none. Over a year, 1,000 such households buy groceries 49,945 times without the cafe, and 41,699
   with it. Coffee's second visit also beats a later one for groceries, if there's time for only one.
   Should a second visit take the time of errands with less pull? This bears on the open question in
   NOTES.md.
2. **The report doesn't count the second visits that there was no time for.** In the caller's town, give
   every open shop a twin that everyone knows. In a year, 23% of wasted supermarket visits then get no
   second one at 95% reliability, and 34% at 80%. So much of a rival's gain depends on the allowances,
   and the week's report doesn't show it.
3. **Opening a shop can halve a household's groceries.** It has 104 grocery errands a year and 84
   minutes, and buys them 104 times. Open a grocer 6 minutes away with 3 minutes of appeal, and it buys
   them 52 times, though both trips would still fit at the old one. It's also 52 if a 10-minute shop
   with pull 9 and 52 errands a year opens beside the grocer. Only errands of less pull give way.
4. **A shop can show no drawn visits, and lose them all without its neighbor.** The household has 60
   minutes, and weekly errands for groceries and a pharmacy (10 minutes, pull 5, 2 weeks of patience).
   There's a second grocer 10 minutes away, by another road. The pharmacy has 52 visits, none drawn.
   With the grocer beside it closed, it has none. README.md warns of this, and the owner has kept it.
5. **A voucher can take a rival's visits and win none.** There are weekly errands for groceries and a
   pharmacy (10 minutes, pull 5, 8 weeks of patience), and 10 hours. Mail a voucher, worth 30 minutes
   for 4 weeks, for a second pharmacy that's 5 minutes away by another road. The one beside the grocer
   has no visits in weeks 1 to 4, and ends the year at 48 in place of 52. The voucher lapses unused.
6. **Starting takes minutes if there are many different workplaces,** as README.md says. With about
   16,000 on 40,000 junctions, it took 157 seconds on a busy machine. Another seed or behavior needs a
   new start, since a fork keeps both.
