// The launch of a new grocer, in a town that's small enough to work out by hand.

import /errands { Simulation }
import /src/mail { Mailing, Offer }
import /src/report { ShopWeek, Week }
import /src/samples { groceries, home, minute, shop_in }
import /src/town { Behavior, Habit, Road, ShopType, Town }
import /src/vouchers { Voucher }
import ./kit {
  add_shops, bakeries, first_year, grocers, knows, no_whims, run, start, strengths,
  town_with_centers, visits, with_households,
}

const old_grocer = 0
const new_grocer = 1

// Home is 6 minutes from the old grocer and 5 from the new one, by separate roads. Each household
// needs groceries once a week, and knows only the old grocer, where it has a settled habit.
fn two_grocers(household_count: Size = 1) -> Town {
  var town = town_with_centers([6, 5])
  add_shops(edit town, grocers, [0, 1])
  town.households[0].habits = [Habit { shop: old_grocer, strength: 1000 }]
  with_households(town, household_count)
}

fn leaflet() -> Mailing {
  Mailing { shop: new_grocer, households: [0], read_chance: 1000 }
}

fn mailed(town: Town, mailing: Mailing) -> Simulation {
  var simulation = start(town)
  simulation.send_mailing(mailing)
  simulation
}

// The households that learned of a shop by travel, from neighbors, and by mail.
fn learners(shop: ShopWeek) -> List<Int> {
  [shop.learned_by_travel, shop.learned_from_neighbors, shop.learned_by_mail]
}

test "a mailing makes a shop known, but doesn't break a habit" {
  weeks = first_year(mailed(two_grocers(), leaflet()))
  expect learners(weeks[0].shops[new_grocer]) == [0, 0, 1]
    and weeks[0].shops[new_grocer].known_by == 1
  expect visits(weeks) == [52, 0]

  var town = two_grocers()
  town.households[0].habits[0].strength = 200
  expect visits(first_year(mailed(town, leaflet()))) == [52, 0]
}

test "a mailing teaches nobody who knows the shop, and leaves their habit alone" {
  var simulation = mailed(two_grocers(), leaflet())
  _ = simulation.run_week()
  simulation.send_mailing(leaflet())
  simulation.send_mailing(Mailing { ..leaflet(), shop: old_grocer })
  expect simulation.run_week().shops.map(learners) == [[0, 0, 0], [0, 0, 0]]
  expect strengths(simulation) == [1000, 0]
}

test "a mailing arrives after the week's visits, and may announce a shop that's closed" {
  var town = two_grocers()
  town.households[0].habits = []
  town.shops[new_grocer].is_open = each(true, false)
  var simulation = mailed(town, leaflet())
  expect not knows(simulation, 0, new_grocer)
  expect visits(run(edit simulation, 1)) == [0, 0] and knows(simulation, 0, new_grocer)
  simulation.open_shop(new_grocer)
  expect visits(run(edit simulation, 1)) == [0, 2]
}

test "shops that are learned in one week are known in the town's order, and travel counts first" {
  var town = two_grocers()
  town.shops += [shop_in(0, groceries), shop_in(0, groceries), shop_in(1, groceries)]
  var simulation = start(town, Behavior { notice_on_foot: 1000 })
  for shop in [4, 3, 1] { simulation.send_mailing(Mailing { ..leaflet(), shop }) }
  expect simulation.run_week().shops.map(learners)
    == [[0, 0, 0], [0, 0, 1], [1, 0, 0], [1, 0, 0], [0, 0, 1]]
  expect simulation.habits(0).map(habit => habit.shop) == [0, 1, 2, 3, 4]
}

test "a fork takes along the mail that hasn't arrived, and gets none that's sent later" {
  var original = start(two_grocers())
  var before = original.fork()
  original.send_mailing(leaflet())
  var after = original.fork()
  expect before.run_week().shops[new_grocer].known_by == 0
  expect after.run_week().shops[new_grocer].known_by == 1
  expect original.run_week().shops[new_grocer].known_by == 1
}

fn everyone(count: Size) -> List<Size> { List.filled_by(count, id => id) }

// Those who know the mailing's shop once it has arrived, in a fork.
fn readers(simulation: Simulation, mailing: Mailing) -> List<Size> {
  var fork = simulation.fork()
  fork.send_mailing(mailing)
  _ = fork.run_week()
  mailing.households.filter(id => knows(fork, id, mailing.shop))
}

test "a mailing is read as often as it says, and a higher chance never loses a reader" {
  simulation = start(two_grocers(10_000))
  all = everyone(10_000)
  first = readers(simulation, Mailing { shop: new_grocer, households: all, read_chance: 300 })
  expect 2800 <= first.size <= 3200

  evens = all.filter(id => id % 2 == 0)
  second = readers(simulation, Mailing { shop: new_grocer, households: evens, read_chance: 600 })
  expect Set.of(second).has_all(Set.of(first.filter(id => id % 2 == 0)))
  expect 2800 <= second.size <= 3200
}

test "one week's mailings act as one leaflet, and the next week's find other readers" {
  var town = two_grocers(1000)
  town.shops.push(shop_in(1, groceries))
  var simulation = start(town)
  mailing = Mailing { shop: new_grocer, households: everyone(1000), read_chance: 500 }
  first = readers(simulation, mailing)
  expect readers(simulation, Mailing { ..mailing, shop: 2 }) == first
  expect readers(simulation, Mailing { ..mailing, read_chance: 0 }).is_empty()

  _ = simulation.run_week()
  expect 200 < readers(simulation, mailing).count(id => first.has(id)) < 300
}

fn with_voucher(worth_seconds: Int, weeks: Size) -> Mailing {
  Mailing { ..leaflet(), voucher: Offer { worth_seconds, weeks } }
}

// Each week's vouchers for the new grocer: those received, used, lapsed and held.
fn vouchers(weeks: [Week]) -> List<(Int, Int, Int, Int)> {
  weeks
    .map(week => week.shops[new_grocer])
    .map(
      shop => (shop.vouchers_received, shop.vouchers_used, shop.vouchers_lapsed, shop.vouchers_held)
    )
}

const received = (1, 0, 0, 1)
const held = (0, 0, 0, 1)
const used = (0, 1, 0, 0)
const lapsed = (0, 0, 1, 0)

// A year of vouchers that begins like this, and has none after.
fn year_of(first_weeks: [(Int, Int, Int, Int)]) -> List<(Int, Int, Int, Int)> {
  first_weeks + List.filled(52 - first_weeks.size, (0, 0, 0, 0))
}

test "a voucher that only ties with a habit lapses at the end of its last week" {
  weeks = first_year(mailed(two_grocers(), with_voucher(8 * minute, 4)))
  expect visits(weeks) == [52, 0]
  expect vouchers(weeks) == year_of([received, held, held, held, lapsed])
}

// The new grocer is closed until week 3. The mailings are sent before weeks 0, 1 and so on.
fn opening_in_week_3(mailings: [Mailing]) -> List<Week> {
  var simulation = start(two_grocers())
  simulation.close_shop(new_grocer)
  List.filled_by(52, week => {
    if mailings.get(week) is some(mailing) { simulation.send_mailing(mailing) }
    if week == 3 { simulation.open_shop(new_grocer) }
    simulation.run_week()
  })
}

test "a voucher lapses even though its shop was closed" {
  weeks = opening_in_week_3([with_voucher(20 * minute, 2)])
  expect visits(weeks) == [52, 0] and vouchers(weeks) == year_of([received, held, lapsed])
}

test "a newer voucher replaces the older, even if it's worth less" {
  weeks = opening_in_week_3([with_voucher(20 * minute, 4), with_voucher(minute, 4)])
  expect visits(weeks) == [52, 0]
  expect vouchers(weeks) == year_of([received, (1, 0, 1, 1), held, held, held, lapsed])
}

test "a household holds the last voucher sent for each shop, and one copy of each mailing" {
  var simulation = start(two_grocers())
  simulation.send_mailing(with_voucher(5 * minute, 9))
  simulation.send_mailing(Mailing { ..with_voucher(minute, 2), households: [0, 0] })
  simulation.send_mailing(leaflet())
  simulation.send_mailing(Mailing { ..with_voucher(0, 1), shop: old_grocer })
  expect simulation.vouchers(0).is_empty()
  expect vouchers(run(edit simulation, 1)) == [(2, 0, 1, 1)]
  expect simulation.vouchers(0) == [
    Voucher { shop: old_grocer, worth_seconds: 0, last_week: 1 },
    Voucher { shop: new_grocer, worth_seconds: minute, last_week: 2 },
  ]

  expect simulation.fork().vouchers(0) == simulation.vouchers(0)
}

test "a regular uses one voucher up before the next arrives, even in its last week" {
  var town = two_grocers()
  town.households[0].habits[0].shop = new_grocer
  town.households[0].errands_per_year = [104]
  var simulation = mailed(town, with_voucher(0, 1))
  expect vouchers(run(edit simulation, 1)) == [received]
  simulation.send_mailing(with_voucher(0, 1))
  expect vouchers(run(edit simulation, 2)) == [(1, 1, 0, 1), used]
}

test "a voucher that outweighs a settled habit wins one visit" {
  weeks = first_year(mailed(two_grocers(), with_voucher(8 * minute + 1, 4)))
  expect visits(weeks) == [51, 1] and vouchers(weeks) == year_of([received, used])
}

test "a small voucher wins a household with a weak habit for good" {
  var town = two_grocers()
  town.households[0].habits[0].strength = 200
  weeks = first_year(mailed(town, with_voucher(minute, 4)))
  expect visits(weeks) == [1, 51] and vouchers(weeks) == year_of([received, used])
}

test "a voucher counts for just the oldest errand" {
  var town = two_grocers()
  town.households[0].errands_per_year = [104]
  weeks = first_year(mailed(town, with_voucher(20 * minute, 3)))
  expect visits(weeks[1..2]) == [1, 1] and visits(weeks) == [103, 1]
}

test "a wasted visit doesn't use a voucher up" {
  var town = two_grocers()
  town.shops[new_grocer].reliability = 0
  weeks = first_year(mailed(town, with_voucher(20 * minute, 3)))
  expect weeks.map(week => week.shops[new_grocer].visits) == [0, 1, 1, 1] + List.filled(48, 0)
  expect vouchers(weeks) == year_of([received, held, held, lapsed])
}

test "a voucher that lasts until opening week is used then" {
  weeks = opening_in_week_3([with_voucher(20 * minute, 3)])
  expect vouchers(weeks) == year_of([received, held, held, used])
}

test "a voucher gives no extra time" {
  var town = two_grocers()
  town.roads[1].seconds = 8 * minute
  town.households[0].allowance_seconds = 48 * minute - 1
  short = first_year(mailed(town, with_voucher(20 * minute, 4)))
  expect visits(short) == [52, 0]
  expect vouchers(short) == year_of([received, held, held, held, lapsed])

  town.households[0].allowance_seconds += 1
  expect vouchers(first_year(mailed(town, with_voucher(20 * minute, 4))))
    == year_of([received, used])
}

test "a voucher makes no errand due" {
  var town = two_grocers()
  town.shop_types[0].patience_weeks = 3
  weeks = first_year(mailed(town, with_voucher(20 * minute, 4)))
  expect visits(weeks[..3]) == [0, 0] and vouchers(weeks) == year_of([received, held, held, used])
}

test "a good visit for a later errand uses a voucher up, though it didn't count for that one" {
  // The oldest errand follows the old grocer's voucher. That leaves time only for the new grocer.
  var town = two_grocers()
  town.households[0].errands_per_year = [104]
  town.households[0].allowance_seconds = (44 + 42) * minute
  var simulation = mailed(town, with_voucher(20 * minute, 4))
  simulation.send_mailing(Mailing { ..with_voucher(30 * minute, 4), shop: old_grocer })
  expect vouchers(run(edit simulation, 2)) == [received, used]
  expect simulation.trips(0).map(trip => trip.main_visit().shop) == [old_grocer, new_grocer]
}

test "a voucher counts for a side stop, and in the week without the main shop" {
  // There's a bakery beside each grocer, and the household knows all four shops.
  var town = two_grocers()
  (old_bakery, new_bakery) = (2, 3)
  town.households[0].habits.push(Habit { shop: new_grocer, strength: 0 })
  add_shops(edit town, ShopType { ..bakeries, visit_seconds: 5 * minute }, [0, 1])
  town.shops[old_bakery].appeal_seconds = 3 * minute
  expect first_year(mailed(town, leaflet()))[1].shops[old_bakery].drawn_visits == 1

  // With the old grocer closed, it would now make a trip for its bread.
  loyal = first_year(mailed(town, Mailing { ..with_voucher(20 * minute, 1), shop: old_bakery }))
  expect loyal[1].shops[old_bakery].own_choice_visits == 1

  lured = first_year(mailed(town, Mailing { ..with_voucher(20 * minute, 1), shop: new_bakery }))
  expect lured[1].shops.map(shop => shop.main_visits) == [1, 0, 0, 1]
}

fn with_talk(town: Town, talk_chance: Int) -> Simulation {
  start(town, Behavior { ..no_whims, talk_chance })
}

// The first households know only the new grocer, with no habit.
fn with_customers(take town: Town, count: Size) -> Town {
  for edit household in town.households[..count] {
    household.habits = [Habit { shop: new_grocer, strength: 0 }]
  }

  town
}

// Households 0 and 1 are neighbors, and household 2 lives a minute from them.
fn two_neighbors() -> Town {
  var town = with_customers(two_grocers(3), 1)
  town.roads.push(Road { from: home, to: 3, seconds: minute })
  town.households[2].home = 3
  town
}

test "neighbors tell each other of their shops, and nobody at another junction" {
  var simulation = with_talk(two_neighbors(), 1000)
  expect simulation.run_week().shops.map(learners) == [[0, 1, 0], [0, 1, 0]]
  expect knows(simulation, 1, new_grocer) and knows(simulation, 0, old_grocer)
  _ = run(edit simulation, 51)
  expect not knows(simulation, 2, new_grocer)
}

test "nobody talks of a wasted visit" {
  var town = two_neighbors()
  town.shops[new_grocer].reliability = 0
  var simulation = with_talk(town, 1000)
  expect run(edit simulation, 52).all(week => week.shops[new_grocer].known_by == 1)
}

test "nobody talks by default" {
  var simulation = start(two_neighbors())
  expect run(edit simulation, 52).all(week => week.shops.map(shop => shop.known_by) == [2, 1])
}

test "neighbors count before mail" {
  var simulation = with_talk(two_neighbors(), 1000)
  simulation.send_mailing(Mailing { ..leaflet(), households: [1, 2] })
  expect learners(simulation.run_week().shops[new_grocer]) == [0, 1, 1]
}

test "travel counts before neighbors" {
  var town = two_neighbors()
  town.centers[1].notice_passing = 1000
  town.centers[1].sight_seconds = 60 * minute
  var simulation = with_talk(town, 1000)
  expect learners(simulation.run_week().shops[new_grocer]) == [2, 0, 0]
}

test "the chance of hearing is the chance of talk, times the share who made a good visit" {
  // A neighbor counts once, however often it went.
  var town = with_customers(two_grocers(10_000), 5000)
  errands_per_year: u16 = each(52, 104)
  for edit household in town.households { household.errands_per_year = [errands_per_year] }
  var simulation = with_talk(town, 200)
  expect 420 <= simulation.run_week().shops[new_grocer].learned_from_neighbors <= 580
}

test "a share of less than a thousandth still spreads the word" {
  // Only one household has errands, so each week about one of the 1,999 others should hear.
  var town = with_customers(two_grocers(2000), 1)
  for edit household in town.households[1..] { household.errands_per_year = [0] }
  var simulation = with_talk(town, 1000)
  expect 70
    < run(edit simulation, 100).sum(week => week.shops[new_grocer].learned_from_neighbors)
    < 130
}

test "a household isn't its own neighbor" {
  // In each of these pairs, the one neighbor is the whole share.
  var town = with_customers(two_grocers(200), 100)
  for id, edit household in town.households { household.home = 100 + id % 100 }
  town.roads += List.filled_by(100, pair => Road { from: home, to: 100 + pair, seconds: minute })
  var simulation = with_talk(town, 1000)
  expect simulation.run_week().shops.map(learners) == [[0, 100, 0], [0, 100, 0]]
}
