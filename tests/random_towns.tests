// Runs random towns through the library and the model, with shops opening and closing as they go.

import random { Rng }
import /errands { Simulation }
import /src/backlog { Errand }
import /src/luck { Luck }
import /src/mail { Mailing, Offer }
import /src/report { ShopTypeWeek, ShopWeek, Week }
import /src/town { Behavior, Center, Commute, Habit, Household, Road, Shop, ShopType, Town }
import /src/trips { Trip, Visit }
import ./model { Model, all_drives, junction_count }

// Times are a few whole minutes, including none, so that ties and exact fits are common.
fn minutes(edit rng: Rng, most: Int) -> Int { 60 * rng.between(0, most) }

fn chance(edit rng: Rng) -> Int { [0, 50, 300, 800, 1000, 1000][rng.below(6)] }

fn random_town(edit rng: Rng) -> Town {
  // The first roads make a ring, so every junction can be reached.
  roads = List.filled_by(junction_count + rng.below(5), at => Road {
    from: at % junction_count,
    to: if at < junction_count { (at + 1) % junction_count } else { rng.below(junction_count) },
    seconds: minutes(edit rng, 5),
    is_one_way: rng.chance(0.3),
  })

  centers = List.filled_by(rng.between(1, 4), _ => Center {
    junction: rng.below(junction_count),
    parking_seconds: minutes(edit rng, 3),
    sight_seconds: minutes(edit rng, 2),
    notice_passing: chance(edit rng),
  })

  shop_types = List.filled_by(rng.between(1, 5), _ => ShopType {
    visit_seconds: minutes(edit rng, 10),
    pull: u8(rng.below(4)),
    patience_weeks: u8(rng.below(3)),
  })

  shops = List.filled_by(rng.between(1, 14), _ => Shop {
    center: rng.below(centers.size),
    shop_type: rng.below(shop_types.size),
    appeal_seconds: minutes(edit rng, 4),
    reliability: chance(edit rng),
    is_open: rng.chance(0.8),
  })

  households = List.filled_by(3, _ => random_household(edit rng, shop_types.size, shops.size))
  Town { roads, centers, shop_types, shops, households }
}

fn random_household(edit rng: Rng, type_count: Size, shop_count: Size) -> Household {
  days = rng.between(0, 7)
  commute = Commute {
    workplace: rng.below(junction_count),
    days,
    errand_days: rng.between(0, days),
  }

  known = rng.sample(List.filled_by(shop_count, id => id), rng.between(0, shop_count))
  Household {
    home: rng.below(junction_count),
    commute: if rng.chance(0.6) { commute } else { none },
    allowance_seconds: minutes(edit rng, 120),
    errands_per_year: List.filled_by(type_count, _ => u16(rng.below(160))),
    habits: known.map(shop => Habit { shop, strength: 500 * rng.between(-2, 2) }),
  }
}

fn random_behavior(edit rng: Rng) -> Behavior {
  Behavior {
    habit_seconds: minutes(edit rng, 10),
    whim_seconds: minutes(edit rng, 2),
    detour_seconds: minutes(edit rng, 12),
    good_visit_gain: chance(edit rng),
    wasted_visit_loss: chance(edit rng),
    notice_on_foot: chance(edit rng),
  }
}

// It may list a household twice, or none at all.
fn random_mailing(edit rng: Rng, town: Town) -> Mailing {
  offer = Offer { worth_seconds: minutes(edit rng, 15), weeks: rng.between(1, 4) }
  Mailing {
    shop: rng.below(town.shops.size),
    households: List.filled_by(rng.below(6), _ => rng.below(town.households.size)),
    read_chance: chance(edit rng),
    voucher: if rng.chance(0.7) { offer } else { none },
  }
}

fn expected_week(shop: Size, models: [Model]) -> ShopWeek {
  trips = models.flat_map(model => model.trips)
  visits = trips.flat_map(trip => trip.visits).filter(visit => visit.shop == shop)
  var drawn_by = Map<Size, Int>()
  for trip in trips.filter(
    each => each.visits.any(visit => visit.shop == shop and visit.reason is :drawn)
  ) {
    for main in trip.visits.filter(visit => visit.reason is :main_purpose) {
      drawn_by.increment(main.shop)
    }
  }

  ShopWeek {
    visits: visits.size,
    main_visits: visits.count(visit => visit.reason is :main_purpose),
    own_choice_visits: visits.count(visit => visit.reason is :own_choice),
    drawn_visits: visits.count(visit => visit.reason is :drawn),
    drawn_by,
    wasted_visits: visits.count(visit => visit.outcome is :wasted),
    missed_second_visits: models.sum(model => model.missed.count(id => id == shop)),
    known_by: models.count(model => model.habits.any(habit => habit.shop == shop)),
    learned_by_travel: models.count(model => model.learned.has((shop, :travel))),
    learned_from_neighbors: models.count(model => model.learned.has((shop, :neighbors))),
    learned_by_mail: models.count(model => model.learned.has((shop, :mail))),
    vouchers_received: models.sum(model => model.received.count(voucher => voucher.shop == shop)),
    vouchers_used: models.sum(model => model.used.count(voucher => voucher.shop == shop)),
    vouchers_lapsed: models.sum(model => model.lapsed.count(voucher => voucher.shop == shop)),
    vouchers_held: models.sum(model => model.vouchers.count(voucher => voucher.shop == shop)),
  }
}

fn models_of(town: Town, behavior: Behavior, seed: u64) -> List<Model> {
  List.filled_by(town.households.size, id => Model {
    town,
    behavior,
    drives: all_drives(town),
    household: town.households[id],
    luck: Luck.new(seed, id),
    habits: town.households[id].habits,
  })
}

fn open_or_close_a_shop(edit rng: Rng, edit simulation: Simulation, edit models: [Model]) {
  shop = rng.below(models[0].town.shops.size)
  is_open = rng.chance(0.5)
  if is_open { simulation.open_shop(shop) } else { simulation.close_shop(shop) }
  for edit model in models { model.town.shops[shop].is_open = is_open }
}

// Runs a week in both, and returns the report that they agree on.
fn compare_week(edit simulation: Simulation, edit models: [Model]) -> Week {
  week = simulation.run_week()
  expect week.number == models[0].week
  for edit model in models { model.live_week() }
  for id in 0..models.size {
    others = models[..id] + models[id + 1..]
    edit model = models[id]
    model.end_week(others.filter(other => other.household.home == model.household.home))
    expect simulation.trips(id) == model.trips
    expect simulation.waiting_errands(id) == model.waiting
    expect simulation.habits(id) == model.habits
    expect simulation.vouchers(id) == model.vouchers.sorted_by(voucher => voucher.shop)
  }

  town = models[0].town
  expect week.shops == List.filled_by(town.shops.size, id => expected_week(id, models))
  expect week.shop_types == List.filled_by(town.shop_types.size, id => ShopTypeWeek {
    waiting_errands: models.sum(model => model.waiting.count(errand => errand.shop_type == id)),
    held_back_errands: models.sum(model => model.held_back.count(each => each == id)),
  })

  expect week.trips == models.sum(model => model.trips.size)
  expect week.waiting_errands == models.sum(model => model.waiting.size)
  week
}

// Compares this many weeks, and returns all their trips. One shop is opened or closed at the start,
// and again each time that `weeks_between_changes` have passed.
fn compare_with_model(seed: u64, weeks: Size = 10, weeks_between_changes: Size = 1) -> List<Trip> {
  var rng = random.new(seed), trips = List<Trip>()
  town = random_town(edit rng)
  behavior = random_behavior(edit rng)
  var simulation = Simulation.new(town, behavior, seed), models = models_of(town, behavior, seed)
  for number in 0..weeks {
    if number % weeks_between_changes == 0 {
      open_or_close_a_shop(edit rng, edit simulation, edit models)
    }

    _ = compare_week(edit simulation, edit models)
    trips += models.flat_map(model => model.trips)
  }

  trips
}

test "the library agrees with the model" (seed: u64) { _ = compare_with_model(seed) }

test "the towns that are compared have every kind of trip" {
  var trips = List<Trip>()
  for seed in 0..200 { trips += compare_with_model(u64(seed)) }
  visits = trips.flat_map(trip => trip.visits)
  expect trips.count(trip => trip.start is :work) > 500
  expect trips.count(trip => trip.visits.size >= 3) > 500
  expect visits.count(visit => visit.reason is :own_choice) > 500
  expect visits.count(visit => visit.reason is :drawn) > 500
  expect visits.count(visit => visit.outcome is :wasted) > 500
}

// A study runs for three years. These go on past week 256, and leave shops alone for long spells.
test "the library still agrees with the model after five years" {
  set_time_limit(120s)
  var late_trips = 0
  for seed in 0..12 {
    trips = compare_with_model(u64(seed), weeks: 5 * 52, weeks_between_changes: 1 + seed * seed)
    late_trips += trips.count(trip => trip.main_visit().errand.raised_week >= 3 * 52)
  }

  expect late_trips > 1000
}

// Its six households live at three junctions, so most have neighbors.
fn crowded_town(edit rng: Rng) -> Town {
  var town = random_town(edit rng)
  town.households += List.filled_by(
    3,
    _ => random_household(edit rng, town.shop_types.size, town.shops.size),
  )
  for edit household in town.households { household.home = rng.below(3) }
  town
}

fn compare_launch_with_model(seed: u64) -> List<Week> {
  var rng = random.new(seed)
  town = crowded_town(edit rng)
  behavior = Behavior { ..random_behavior(edit rng), talk_chance: chance(edit rng) }
  compare_with_mailings(edit rng, town, behavior, seed)
}

// Compares ten weeks with a few mailings before each, and returns their reports.
fn compare_with_mailings(edit rng: Rng, town: Town, behavior: Behavior, seed: u64) -> List<Week> {
  var simulation = Simulation.new(town, behavior, seed), models = models_of(town, behavior, seed)
  List.filled_by(10, _ => {
    open_or_close_a_shop(edit rng, edit simulation, edit models)
    for _ in 0..rng.below(5) {
      mailing = random_mailing(edit rng, town)
      simulation.send_mailing(mailing)
      for id, edit model in models {
        if mailing.households.has(id) { model.mail.push(mailing) }
      }
    }

    compare_week(edit simulation, edit models)
  })
}

test "the library agrees with the model during a launch" (seed: u64) {
  _ = compare_launch_with_model(seed)
}

test "a launch's vouchers and learners add up, by the reports alone" (seed: u64) {
  weeks = compare_launch_with_model(seed)
  for number in 1..weeks.size {
    for id, shop in weeks[number].shops {
      was = weeks[number - 1].shops[id]
      expect shop.vouchers_received
        == shop.vouchers_used + shop.vouchers_lapsed + shop.vouchers_held - was.vouchers_held
      expect shop.vouchers_used <= min(was.vouchers_held, shop.visits - shop.wasted_visits)
      expect shop.learned_by_travel + shop.learned_from_neighbors + shop.learned_by_mail
        == shop.known_by - was.known_by
    }
  }
}

test "the launches that are compared have some of everything that's counted" {
  set_time_limit(120s)
  var shops = List<ShopWeek>()
  for seed in 0..200 {
    shops += compare_launch_with_model(u64(seed)).flat_map(week => week.shops)
  }

  expect shops.sum(shop => shop.learned_by_travel) > 500
  expect shops.sum(shop => shop.learned_from_neighbors) > 100
  expect shops.sum(shop => shop.learned_by_mail) > 500
  expect shops.sum(shop => shop.vouchers_used) > 100
  expect shops.sum(shop => shop.vouchers_lapsed) > 500
}

// The errands that a household tried in this week, and that were due.
fn due_errands_tried(trips: [Trip], town: Town, week: Size) -> List<Errand> {
  errands = trips.flat_map(trip => trip.visits).map(visit => visit.errand)
  errands.filter(errand => errand.is_due(town.shop_types[errand.shop_type], week))
}

// A fork in which the shops whose types have less than this pull are closed.
fn without_lesser_shops(simulation: Simulation, town: Town, pull: u8) -> Simulation {
  var fork = simulation.fork()
  for id, shop in town.shops {
    if town.shop_types[shop.shop_type].pull < pull { fork.close_shop(id) }
  }

  fork
}

test "no due errand goes untried that would have been tried with the shops of less pull closed" {
  set_time_limit(120s)
  mailings_per_week = each(0, 3)
  tries_next_door = each(false, true)
  var compared = 0
  for seed in 0..500 {
    var rng = random.new(u64(seed))
    town = random_town(edit rng)
    behavior = Behavior { ..random_behavior(edit rng), tries_next_door }
    var simulation = Simulation.new(town, behavior, u64(seed))
    for week in 0..10 {
      for _ in 0..mailings_per_week { simulation.send_mailing(random_mailing(edit rng, town)) }
      var forks = town.shop_types.map(each => without_lesser_shops(simulation, town, each.pull))
      _ = simulation.run_week()
      for shop_type, edit fork in forks {
        _ = fork.run_week()
        for id in 0..town.households.size {
          tried = due_errands_tried(simulation.trips(id), town, week)
          for errand in due_errands_tried(fork.trips(id), town, week) {
            if errand.shop_type != shop_type { continue }
            expect tried.has(errand)
            compared += 1
          }
        }
      }
    }
  }

  expect compared > 10_000
}

// A later errand may add another center to the earlier trip, but its main shop was always on it.
test "no trip goes back to an earlier one's main center, for an errand that it could have taken" {
  set_time_limit(120s)
  var returns = 0
  for seed in 0..2000 {
    var rng = random.new(u64(seed))
    var town = random_town(edit rng)
    for edit shop in town.shops { shop.appeal_seconds = minutes(edit rng, 30) }
    var simulation = Simulation.new(town, random_behavior(edit rng), u64(seed))
    for _ in 0..10 {
      _ = simulation.run_week()
      for id in 0..town.households.size {
        trips = simulation.trips(id)
        for at, trip in trips {
          main = trip.main_visit()
          for earlier in trips[..at] {
            if town.shops[earlier.main_visit().shop].center != town.shops[main.shop].center {
              continue
            }

            expect earlier.visits.any(visit => visit.errand.shop_type == main.errand.shop_type)
            returns += 1
          }
        }
      }
    }
  }

  expect returns > 10_000
}

// A fork that has run the first week in which this mailing's voucher is valid.
fn with_voucher(simulation: Simulation, mailing: Mailing, voucher: Offer) -> Simulation {
  var fork = simulation.fork()
  fork.send_mailing(Mailing { ..mailing, voucher })
  for _ in 0..2 { _ = fork.run_week() }
  fork
}

fn routes(trips: [Trip]) -> List<List<Size>> {
  trips.map(trip => trip.visits.map(visit => visit.shop))
}

// The households have ample time. A busy one may plan a stop for the voucher and then drop it.
test "a voucher that lapses before any errand for it is due either wins a stop or moves none" {
  set_time_limit(120s)
  var won = 0, unused = 0
  for seed in 0..2000 {
    var rng = random.new(u64(seed))
    var town = random_town(edit rng)
    shop = rng.below(town.shops.size)
    weeks = rng.between(1, 4)
    town.shop_types[town.shops[shop].shop_type].patience_weeks = u8(weeks + rng.between(1, 4))
    for edit household in town.households { household.allowance_seconds = 24 * 3600 }
    simulation = Simulation.new(town, random_behavior(edit rng), u64(seed))
    mailing = Mailing { shop, households: [0, 1, 2], read_chance: 1000 }
    worthless = with_voucher(simulation, mailing, Offer { worth_seconds: 0, weeks })
    valuable = with_voucher(simulation, mailing, Offer { worth_seconds: 30 * 60, weeks })
    for id in mailing.households {
      if routes(valuable.trips(id)).any(route => route.has(shop)) {
        won += 1
      } else {
        expect routes(valuable.trips(id)) == routes(worthless.trips(id))
        unused += 1
      }
    }
  }

  expect won > 500 and unused > 500
}

test "a year's errands are all met, held back or waiting, by the reports alone" (seed: u64) {
  var rng = random.new(seed)
  town = random_town(edit rng)
  behavior = Behavior { ..random_behavior(edit rng), tries_next_door: each(false, true) }
  var simulation = Simulation.new(town, behavior, seed)
  weeks = List.filled_by(52, _ => simulation.run_week())
  for id, last in weeks[51].shop_types {
    var met = 0
    for at, shop in town.shops {
      if shop.shop_type != id { continue }
      met += weeks.sum(week => week.shops[at].visits - week.shops[at].wasted_visits)
    }

    expect met + weeks.sum(week => week.shop_types[id].held_back_errands) + last.waiting_errands
      == town.households.sum(household => Int(household.errands_per_year[id]))
  }
}

// Half of its shops are given a rival next door, which most households know.
fn town_of_rivals(edit rng: Rng) -> Town {
  var town = crowded_town(edit rng)
  for shop in copy town.shops {
    if rng.chance(0.5) { continue }
    for edit household in town.households {
      if rng.chance(0.7) {
        household.habits.push(Habit { shop: town.shops.size, strength: 0 })
      }
    }

    town.shops.push(Shop { ..shop, reliability: chance(edit rng) })
  }

  town
}

test "the library agrees with the model when households try next door" (seed: u64) {
  var rng = random.new(seed)
  town = town_of_rivals(edit rng)
  behavior = Behavior {
    ..random_behavior(edit rng),
    talk_chance: chance(edit rng),
    tries_next_door: true,
  }

  _ = compare_with_mailings(edit rng, town, behavior, seed)
}

// The visits that a trip has beyond those that were planned. Each has to follow a wasted one.
fn second_visits(town: Town, planned: Trip, made: Trip) -> List<Visit> {
  var added = List<Visit>()
  for at, visit in made.visits {
    if planned.visits.has(visit) { continue }
    first = made.visits[at - 1]
    expect planned.visits.has(first) and first.outcome is :wasted
    expect visit.errand == first.errand and visit.shop != first.shop and visit.reason is :drawn
    expect town.shops[visit.shop].center == town.shops[first.shop].center
    expect town.shops[visit.shop].shop_type == town.shops[first.shop].shop_type
    added.push(visit)
  }

  expect planned == Trip {
    start: made.start,
    visits: made.visits.filter(visit => not added.has(visit)),
    seconds: made.seconds
      - added.sum(visit => Int(town.shop_types[visit.errand.shop_type].visit_seconds)),
  }

  added
}

// Only the first weeks can be compared, since second visits go on to change habits and errands.
test "the switch adds second visits to a week, within the allowance, and changes no others" {
  var added = List<Visit>()
  for seed in 0..1000 {
    var rng = random.new(u64(seed))
    town = town_of_rivals(edit rng)
    behavior = random_behavior(edit rng)
    var off = Simulation.new(town, behavior, u64(seed))
    var on = Simulation.new(town, Behavior { ..behavior, tries_next_door: true }, u64(seed))
    expect on.run_week().trips == off.run_week().trips
    for id, household in town.households {
      trips = on.trips(id)
      expect trips.sum(trip => trip.seconds) <= household.allowance_seconds
      for at, planned in off.trips(id) { added += second_visits(town, planned, trips[at]) }
    }
  }

  expect added.count(visit => visit.outcome is :good) > 500
  expect added.count(visit => visit.outcome is :wasted) > 500
}

// The wasted visits of a first week that led to no second one, despite an open, known rival next
// door.
fn given_up(town: Town, household: Household, visits: [Visit]) -> List<Visit> {
  visits.filter(visit => {
    shop = town.shops[visit.shop]
    visit.outcome is :wasted
      and visits.count(other => other.errand == visit.errand) == 1
      and household.habits.any(habit => {
        rival = town.shops[habit.shop]
        habit.shop != visit.shop
          and rival.is_open
          and (rival.center, rival.shop_type) == (shop.center, shop.shop_type)
      })
  })
}

test "no errand goes without a second visit because second visits of less pull took the time" {
  set_time_limit(120s)
  var contested = 0
  for seed in 0..3000 {
    var rng = random.new(u64(seed))
    town = town_of_rivals(edit rng)
    behavior = Behavior { ..random_behavior(edit rng), tries_next_door: true }
    var simulation = Simulation.new(town, behavior, u64(seed))
    _ = simulation.run_week()
    for id, household in town.households {
      trips = simulation.trips(id)
      visits = trips.flat_map(trip => trip.visits)
      seconds_left = household.allowance_seconds - trips.sum(trip => trip.seconds)
      retried = visits
        .filter(visit => visits.first_where(first => first.errand == visit.errand) != visit)
        .map(visit => town.shop_types[visit.errand.shop_type])
      for visit in given_up(town, household, visits) {
        wanted = town.shop_types[visit.errand.shop_type]
        lesser = retried.filter(other => other.pull < wanted.pull)
        expect wanted.visit_seconds > seconds_left + lesser.sum(other => Int(other.visit_seconds))
        contested += lesser.size
      }
    }
  }

  expect contested > 50
}

test "each wasted visit with a rival next door gets one second visit, made or counted as missed" {
  set_time_limit(120s)
  var missed = 0
  for seed in 0..3000 {
    var rng = random.new(u64(seed))
    town = town_of_rivals(edit rng)
    behavior = Behavior { ..random_behavior(edit rng), tries_next_door: true }
    var simulation = Simulation.new(town, behavior, u64(seed))
    var reported = List<Size>(), unmade = List<Size>()
    for id, shop in simulation.run_week().shops { reported.grow_by(shop.missed_second_visits, id) }
    for id, household in town.households {
      visits = simulation.trips(id).flat_map(trip => trip.visits)
      unmade += given_up(town, household, visits).map(visit => visit.shop)
    }

    expect centers_and_types(town, reported) == centers_and_types(town, unmade)
    missed += reported.size
  }

  expect missed > 500
}

fn centers_and_types(town: Town, shops: [Size]) -> List<(Size, Size)> {
  shops.map(id => (town.shops[id].center, town.shops[id].shop_type)).sorted()
}
