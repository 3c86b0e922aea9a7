# errands
This library helps a developer's site team to judge a proposed shopping center. Your Rust program
describes a town, with its roads, centers, shops and invented households. The library then runs the
town a week at a time, as the households combine errands into trips, form habits and learn of new
shops. Its reports show how slowly a new site wins visits, which shops depend on their neighbors, and
what a launch would win. The default behavior is plausible, but isn't fitted to any survey.

## The words that it uses
- An **errand** is one need for a type of shop, such as groceries. A household has so many of each type
  in a year, and a weekly **allowance** of time for them.
- **Pull** is how strongly a type of errand draws a household out, from 0 to 255. Errands with more pull
  are planned first, and come first when time is short. One with no pull, such as coffee, is never
  worth a trip, and can only join another's.
- **Patience** is how many weeks an errand waits for a trip to join. After that it's **due**, and worth
  a trip of its own, if it has any pull.
- A trip is made for one errand, at its **main** shop, and ends at home. Its other visits are **side
  stops**. A side stop is **drawn** if the shop gained it only because the main shop drew the trip.
  Otherwise it's the household's **own choice**.
- A visit is **good** if it satisfies its errand. It's **wasted** if the shop was open but didn't have
  what was wanted. A shop's `reliability` is the chance of a good visit.
- A household scores a shop by its **appeal**, by the **habit** that it has for it, and by a random
  **whim**, less the travel. Each of those is put as the extra travel time that it's worth.

## Run the sample study
You need Stet and Cargo. From this folder, build the library as a crate, and run the small caller that's
in hosts/rust.
```sh
stet release --lib rust errands.stet -o dist/rust
cargo run --release --manifest-path hosts/rust/Cargo.toml
```
The caller gives a town of 5,000 households a year to form its habits. It then opens a fourth center,
Millbrook, and prints three tables.

The first shows how slowly the center wins its visits. For some of the weeks after it opens, it has the
share of households that know of its supermarket, and that week's visits to all six of its shops.
```text
week  know of it  visits
   1          3%       0
   2          6%     102
   4         12%     265  ##
   8         20%     770  #######
  13         26%    1357  ############
  26         34%    2530  #######################
  39         37%    3128  #############################
  52         37%    3594  #################################
  78         38%    3943  #####################################
 104         39%    4232  ########################################
```
The second shows which shops depend on their neighbors. `drawn` is the share of a shop's visits that it
gained only because another shop drew the trip. `if no anchor` is the change in its visits if the
supermarket never opens. The hardware shop draws trips of its own, and hardly needs the supermarket.
```text
second year            visits  drawn  if no anchor  mostly drawn by
Millbrook supermarket   81665     0%         -100%  -
Millbrook hardware      13865     4%           -5%  Millbrook supermarket
Millbrook barber         9150    42%          -90%  Millbrook supermarket
Millbrook pharmacy      18642    23%          -98%  Millbrook supermarket
Millbrook bakery        42377    13%          -89%  Millbrook supermarket
Millbrook cafe          37309   100%          -97%  Millbrook supermarket
```
The third shows what a launch would win for all six shops. The leaflet names them all, goes to every
household in time for opening day, and is read by 30%. It may have a voucher for each shop, worth 10
minutes for 4 weeks. In the last row there's no leaflet, but neighbors talk, with a chance of 20%. Those
numbers are invented, and are at the top of hosts/rust/src/launch.rs.
```text
visits to the center   first 13 weeks  second year
no launch                        8414       203008
leaflet                         16479       225524
leaflet with vouchers           22613       229219
talk alone                       9733       258840
```

## Write a study of your own
A study describes a town with its proposed shops closed, opens them, and reads each week's report. To
compare proposals, fork the simulation and change the copy. Both then meet the same luck.

Build the crate as above, and add `stet_errands = { path = "dist/rust" }` to your dependencies, with the
path from your Cargo.toml to that folder. This program opens a cafe beside a grocer, and announces it by
mail.
```rust
use stet_errands::*;

fn main() -> Result<(), Box<dyn std::error::Error>> {
    let shop = |shop_type, is_open| Shop {
        center: 0, shop_type, appeal_seconds: 0, reliability: 950, is_open,
    };
    let household = Household {
        home: 1,
        commute: None,
        allowance_seconds: 2 * 3600,
        errands_per_year: vec![52, 26], // One number for each shop type.
        habits: vec![Habit { shop: 0, strength: 800 }], // The shops that it knows.
    };
    let town = Town {
        roads: vec![Road { from: 1, to: 2, seconds: 300, is_one_way: false }],
        centers: vec![Center { junction: 2, parking_seconds: 120, sight_seconds: 0, notice_passing: 10 }],
        shop_types: vec![
            ShopType { visit_seconds: 1800, pull: 9, patience_weeks: 0 }, // Groceries.
            ShopType { visit_seconds: 600, pull: 0, patience_weeks: 0 },  // Coffee, never worth a trip.
        ],
        shops: vec![shop(0, true), shop(1, false)], // A grocer, and a proposed cafe.
        households: vec![household; 100],
    };

    let mut simulation = Simulation::new(&town, &Behavior::with_defaults(), 1)?;
    simulation.send_mailing(&Mailing {
        shop: 1,
        households: (0..100).collect(),
        read_chance: 300,
        voucher: Some(Offer { worth_seconds: 300, weeks: 4 }), // Or None.
    })?;
    simulation.open_shop(1)?;
    for week in 0..6 {
        let cafe = &simulation.run_week()?.shops[1];
        let (known_by, visits, drawn) = (cafe.known_by, cafe.visits, cafe.drawn_visits);
        println!("week {week}: {known_by} know of the cafe, {visits} visits, {drawn} drawn");
    }
    Ok(())
}
```
It prints these lines. Coffee has no pull, so the grocer draws every visit to the cafe.
```text
week 0: 51 know of the cafe, 0 visits, 0 drawn
week 1: 64 know of the cafe, 51 visits, 51 drawn
week 2: 74 know of the cafe, 39 visits, 39 drawn
week 3: 80 know of the cafe, 49 visits, 49 drawn
week 4: 90 know of the cafe, 38 visits, 38 drawn
week 5: 92 know of the cafe, 56 visits, 56 drawn
```
Times are in seconds, and chances in thousandths. Junctions are any numbers that you like, and other
ids are positions in the town's lists. src/town.stet, src/mail.stet and src/report.stet explain each
field, as does `cargo doc`.

| Call | What it does |
|-|-|
| `Simulation::new(town, behavior, seed)` | It starts a simulation, or says what's wrong with the town. |
| `run_week()` | It runs a week, and returns the report. |
| `open_shop(id)`, `close_shop(id)` | They take effect from the next week. |
| `send_mailing(mailing)` | The mailing arrives at the end of the next week that's run. To announce an opening, send it a week ahead. |
| `fork()` | It makes a copy that meets the same luck, and takes along vouchers and undelivered mail. |
| `trips(id)`, `waiting_errands(id)`, `habits(id)`, `vouchers(id)` | They show one household. |

For each shop, the report counts its main, own-choice and drawn visits, and says which shops drew them.
It also counts the shop's wasted visits and missed second visits, the households that learned of it by
travel, from neighbors and by mail, and its vouchers that were received, used, lapsed and held. For each
shop type, it counts the errands that are waiting, and those that were held back.

## A household's week
1. **Errands build up** at their yearly rates. Once a household has as many of a type waiting as its
   patience and two more weeks bring, any more are **held back**, and never come up.
2. **Each due errand leads a trip,** those with most pull first. It goes to the best open, known shop
   that there's time for, going by appeal, habit, travel and a random whim. A voucher adds to its
   shop's appeal, for just the oldest errand of that type. It counts toward a trip of that errand's own
   only if the errand is due by the voucher's last week.
3. **Other errands join it,** at that center or within a short detour, unless a separate trip would
   suit the household better. When such an errand's own turn comes, it joins an earlier trip after all
   if that now suits it as well. So does a due errand that gets no trip, if it fits.
4. **More pull comes first.** If the errands of least pull cost a due errand with more its try, the
   week is planned without them, and they get the time that's left, as side stops or as trips.
5. **A wasted visit may lead next door.** If the behavior has `tries_next_door`, the household goes
   straight on to the best other open, known shop of that type in the same center. That counts as
   drawn, and there's no third try. Second visits get only the time that the week's other visits leave,
   those with most pull first, and then the earliest.
6. **Habits change.** A good visit satisfies its errand and builds a habit. A wasted one wears the
   habit down. An errand with no good visit goes on waiting.
7. **Awareness spreads.** Each time that a commute or a trip passes a center or stops there, the
   household may notice its open shops. If the behavior has a `talk_chance`, it may also hear of those
   where its neighbors, who have the same home junction, made a good visit.
8. **Vouchers go, and mail arrives.** A good visit uses up the voucher for its shop, and one that's
   unused in its last week lapses. Then the readers of each mailing know its shop, and hold its voucher
   in place of any older one for that shop.

## Reading the results
### A drawn visit isn't a visit that would be lost
`drawn` takes households' habits as they are, so it doesn't say what a shop would lose without its
neighbor. The loss can be far larger, as `if no anchor` shows, since the supermarket's trips also made
its neighbors known, and built their habits. It can be smaller too, since other trips may then bring
the same customers. To measure it, fork the simulation and close the neighbor.

### Compare shops by their good visits
Take `wasted_visits` away from `visits` before you compare two shops. A household doesn't give up on
the only shop of a type that it knows, and a wasted visit leaves its errand to be tried again. So a
worse shop can get more visits. In the caller's town with 1,690 households, the new hardware shop's
second year has 4,676 at 95% reliability, and 6,251 at 70%. Less the wasted ones, that's 4,464 and
4,336.

### Lost demand is in the errands that are held back
An errand that's held back never comes up, and is counted only in its own week. Add up each week's
`held_back_errands` to see the demand that was lost.

### What a shop gains by opening beside a rival
To see this, set the behavior's `tries_next_door`, which the caller leaves off. Take 10,000 households
with a habit for one of two grocers in a center, each 80% reliable. In a week, about 2,000 of them then
go on to the other, and about 400 of those still go home with nothing. The other grocer has those 2,000
visits in its `drawn_by`, under each trip's main shop. A household whose allowance has no room for a
second visit makes none, and the shop that it would have picked counts one in its
`missed_second_visits`. That tells a weak rival from busy customers.

## Known limits
These follow from the rules, and the owner has decided to keep them.
- **A week can go to one center twice.** An errand goes by the trips as they stand at its turn. Its
  trip isn't given up when an earlier one later comes to stop at its center. In half a year, that's
  none of the caller's trips. With 40 centers, it's about 1 in 14,000 if households have 10 hours, and
  1 in 1,800 if they have 3.
- **A planned stop of less pull can take the time of a second visit.** No time is set aside for second
  visits, so a stop for coffee can leave a household without its groceries. The report counts that in
  `missed_second_visits`.
- **A more appealing shop, or an errand of equal pull, can take the time of a second grocery trip.**
  Only errands of less pull give way. A household with 84 minutes makes two trips a week to a grocer 5
  minutes away. If a grocer that it prefers opens a minute farther off, it makes just one.
- **A household with no trips and no commute notices no shop,** even one at its own junction. If its
  only shop closes as the new one opens, it may never find the new one. So a study of a move needs an
  overlap, talk or a mailing.
- **Weeks get slower as households learn of shops, and closed or unknown shops cost time too.** One
  large town's week took 2.3 times as long after three years. Listing 20,000 closed shops took a week
  of 10,000 households from 0.2 seconds to 2.
- **Rounding skews very small whims and habit gains.** With `whim_seconds` at 1, the first of two equal
  shops gets 62% of the visits, and at 10 it gets 51%. With `good_visit_gain` at 1, a year of weekly
  visits takes a rival's habit from 300 to 248, where that share would give 285. Both matter little at
  the defaults.

## Speed and memory
### A large town
On one core, a week of 100,000 households takes about 3 seconds and 1 GB, with 400 shops of 12 types in
40 centers on 10,000 junctions, if each household starts out knowing 40 of the shops. If each knows all
400, it takes 18 seconds and 4 GB. Forks can run on separate threads.

### Talk and vouchers
In that town with 40 known shops, talk at 20% makes a week about a fifth slower. With a voucher for
each of 10 shops in every household too, it takes about 1.4 times as long, and 1.4 GB. With one for
each of all 400, it takes about 5 times as long, and 8.5 GB.

### Busy households
A household's week takes longer to work out if it has no time for a due errand, as it is or without a
trip's main shop. It's then planned again, up to twice for each different pull among its errands. With
12 different pulls, that town's week takes about 1.5 times as long if households have 3 hours each, and
5 times as long if they have only one. With all 256 pulls, a busy household can take 300 times as long,
and needs up to 256 KB of its thread's stack.

Each errand that could lead a trip is first set against the week's earlier trips. That only shows in a
household with very many. With 27 trips a week that can't be combined, it takes about 1.5 times as long
as it otherwise would, and with 9,000 that one household's week takes over 2 seconds.

### Starting a simulation
Starting searches the whole map for each center and each different workplace. On that map it takes a
second with 50 workplaces, and 20 seconds with one at every junction. With 16,000 workplaces on 40,000
junctions it takes 100 seconds, so start once and fork.

## What's proved
These hold for every town, and every call that runs to its end, in any week however late. The two
sections after them say what they leave out.

**Towns and shops**
- A town is accepted only if every id in it refers to something, even in a closed shop, and each
  household has one rate for each shop type and at most one habit for each shop. Such a town is
  refused for nothing but `no_route`.
- A simulation starts in week 0, with the given town, behavior and habits, and with no errands,
  vouchers or mail.
- Opening or closing a shop changes only whether that shop is open. Running a week moves the week on
  by one, and changes nothing about the town, the behavior or the drive times. A fork is an exact copy.

**Trips**
- A household visits only shops that are open, that it knew about when the week began, and that are
  of the errand's type.
- Its trips add up to no more than its allowance, and each trip's time is all of its driving, parking
  and shopping, less any commute that it replaces. Its first `errand_days` trips start from work, and
  the rest from home.
- Every trip has exactly one main purpose, and that errand is due.

**The week's plan,** which is a household's trips before any second visits are added
- Each trip's main shop is the best open, known one that fits in the time that the earlier trips leave,
  by appeal, habit, travel and that week's whim. A voucher adds its worth for the oldest waiting errand
  of its type, and for no other.
- An errand leads a trip only if that scores more than every side stop for it on the trips already
  planned, as they stand at its turn. That covers the trips with no errand of its type, and the stops
  within the detour limit and the time left. This is proved of the one step that starts a trip.
- A due errand goes without a visit only if the plan has no room for it. At some point, the time left
  was too short for a trip to any open, known shop. And at the end, no trip without an errand of its
  type could take it as a side stop, within the detour limit and the time left.
- Errands with less pull never cost a due errand its first visit, though they can cost it a second one.
  This is proved of the planning step alone. That it holds in a whole simulation, against the same week
  with their shops closed, is only tested.

**Trying next door**
- With the switch off, an errand gets at most one visit in a week. With it on, it gets at most two. The
  second is straight after a wasted one, on the same trip, at another shop of its type in the same
  center, and counts as drawn.
- With the switch on, a wasted first visit gets a second one exactly when the household knows such a
  shop that's open, and the visit fits in the time that's left at its turn. The turns come after the
  plan has had its time, and go by pull, most first, and then by the order of the week's visits.
- One that doesn't fit is counted as missed, once, and no other visit is. With the switch off, none is.
- Whether it's made or missed, no other such shop scores better for the errand, by appeal, voucher,
  habit and whim.
- A second visit adds only its time in the shop. The plan's visits are all made, in the same order, and
  each still counts as main, own choice or drawn as it did. That the plan is the same with the switch
  on and off is only tested.

**Errands**
- Any 52 weeks in a row bring exactly a household's yearly number of each type. Each of them comes up
  in its week, whichever shops are open, unless the household is already waiting with as many of that
  type as its patience and two more weeks bring. Then it's counted as held back.
- For each household and type, the errands that a week brings equal its good visits, plus those held
  back, plus the change in those waiting.
- An errand that has come up waits until a good visit satisfies it, whether or not it's ever tried.
- No errand is satisfied twice, in one week or in different ones.

**Awareness and habits**
- A household learns of a shop exactly when travel, its neighbors or a mailing that it read tell it.
  The first of those gets the credit. Learning changes no habit, and it never forgets a shop.
- Travel tells it only in a week when the shop is open, and a commute or a trip passes its center or
  stops there. Each pass and each stop is one chance to notice it.
- Its neighbors tell it when two chances both come up: the chance of talk, and the share of the others
  at its junction who made a good visit there that week. So it hears nothing unless there's talk, and
  one of them made such a visit.
- A habit only grows by a good visit to a shop of its type. It only fades by a wasted visit to its own
  shop, or by a good one to a rival.

**Mailings and vouchers**
- A mailing gives one copy to each listed household that reads it, and changes nothing else. Each copy
  arrives once, at the end of the next week.
- Who reads it depends only on the seed, the household, the week and the chance. A higher chance never
  loses a reader.
- Every reader receives the mailing's voucher, and holds it until the first of these: a good visit to
  the shop in a later week, the end of the voucher's last week, or a newer voucher for that shop.
- A voucher counts as used exactly when it was held as the week began, and the household made a good
  visit to its shop. It's then gone, so none is used twice.

**The report**
- Each shop's main, own-choice, drawn and wasted counts are exactly the visits of those kinds in the
  households' trips, and the first three add up to its total.
- `drawn_by` credits each drawn visit to the main shop of its trip, and to no other.
- `known_by`, `trips` and `waiting_errands` are exact counts over the households. So are each shop's
  missed second visits, its learners of each kind, and its vouchers.
- For each shop and week, the vouchers received equal those used, plus those lapsed, plus the change in
  those held. Its three counts of learners add up to the rise in the households that know it.
- Every shop type is listed, in the town's order, with exact counts of its errands that are waiting
  and that were held back.

## Where the proofs stop
The claims take two things from the code, so a bug in these could leave them true:
- **Drive times** (src/roads.stet). Trips and passes are proved against the table of drive times. That
  it holds the quickest drives, that a household is given its own, and that `no_route` is reported
  exactly when it should be, are only tested.
- **Luck** (src/luck.stet). Whims, noticing, reading, talk and the spacing of errands are proved to use
  the random number for the right household, week, errand and shop. Changing any one of those, or the
  seed, is proved to change that number, so the numbers never fall into a cycle. That they're unrelated,
  that chances come up as often as they should, and that whims are as large as `whim_seconds` says, are
  only tested.

The proofs rely on the claims of Stet's own libraries. They don't say that a call runs to its end:
ranges and ids are checked as they come in, and indexes and sums inside are checked at run time where
they aren't proved. A bug there would fail the call, and might close the simulation.

## What's only tested
- Which side stops count as drawn, and which visits are wasted. The report is proved to add up the
  visits as they're marked, whether or not those marks are right.
- Which side stops join a trip, at which shops and in what order, and that they keep to the detour
  limit. That includes which earlier trip an errand joins in place of its own.
- Which errand goes first, and how ties are broken.
- That a week keeps its first plan unless that costs a due errand its try, and that errands which
  aren't due get a share of the time that's left.
- That a voucher counts for side stops, and in the week without a trip's main shop. Also that one which
  lapses before its errand is due plays no part in passing up a stop, or in marking one as drawn.
- That a week's new shops, and a household's vouchers, are listed in the town's order.
- That a good visit builds its shop's habit and fades its rivals', that a wasted one wears it down, and
  by how much.
- That a seed repeats, though the compiler checks that starting and running use no clock, file or
  other outside source.
- Which id a refusal names, that a refused mailing sends nothing, and the Rust caller.

These are the tests that cover them.
- **Worked examples** are towns that are small enough to work out by hand. Those in tests/ share
  tests/kit.tests, and tests/surprises.tests shows several of the known limits.
- **tests/against_model.tests** compares random towns week by week with a plain model. Some run for five
  years, and some have mailings, vouchers, talk and second visits. The model shares only the library's
  types and random draws.
- **tests/random_maps.tests** compares the model's drive times with the library's, on random maps that
  may be cut off or too slow.
- **tests/random_rules.tests** does without the model. It compares random towns each week with forks
  whose shops of less pull are closed, and their first weeks with and without `tries_next_door`. It
  searches others for a drive back to a shop that was passed up, a voucher that moves a stop and wins
  none, and a second visit that loses its time to less pull or goes uncounted.
- **tests/long_runs.tests** checks whims, awareness and a long closure over three to ten years.
- **test/hosts.sh** runs the Rust caller and its tests, and the program on this page.

## Changing the library
The calls are in errands.stet. One household's week is in src/resident.stet, and its trips are planned
by src/planner.stet and the parts in src/planner/. A file whose name ends in `_terms` defines the words
that claims use, and never runs. NOTES.md has the rules that must always hold, and the finer rules that
this page leaves out. A change has to pass both of these commands.
```sh
stet prove --thorough
stet test --thorough --scripts
```
