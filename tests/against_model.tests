// Runs random towns through the library and the model, with shops opening and closing as they go.

import random { Rng }
import /errands { Simulation }
import /src/luck { Luck }
import /src/report { ShopTypeWeek, ShopWeek, Week }
import /src/trips { Trip }
import ./model { Model, all_drives }
import ./random_towns {
  Trial, crowded_town, draw, random_mailing, random_town, simulation_of, town_of_rivals,
  trying_next_door, with_talk,
}

// The reports of the weeks that were compared, and all their trips.
data Compared { weeks: List<Week> = [], trips: List<Trip> = [] }

// One shop is opened or closed at the start, and again each time that `weeks_between_changes` have
// passed.
fn compare_with_model(
  take trial: Trial,
  weeks: Size = 10,
  weeks_between_changes: Size = 1,
  has_mailings: Bool = false,
) -> Compared {
  var simulation = simulation_of(trial), models = models_of(trial), compared = Compared {}
  for number in 0..weeks {
    if number % weeks_between_changes == 0 {
      open_or_close_a_shop(edit trial.rng, edit simulation, edit models)
    }

    if has_mailings {
      send_a_few_mailings(edit trial.rng, edit simulation, edit models)
    }

    compared.weeks.push(compare_week(edit simulation, edit models))
    compared.trips += models.flat_map(model => model.trips)
  }

  compared
}

fn models_of(trial: Trial) -> List<Model> {
  town = trial.town
  List.filled_by(town.households.size, id => Model {
    town,
    behavior: trial.behavior,
    drives: all_drives(town),
    household: town.households[id],
    luck: Luck.new(trial.seed, id),
    habits: town.households[id].habits,
  })
}

fn open_or_close_a_shop(edit rng: Rng, edit simulation: Simulation, edit models: [Model]) {
  shop = rng.below(models[0].town.shops.size)
  is_open = rng.chance(0.5)
  if is_open { simulation.open_shop(shop) } else { simulation.close_shop(shop) }
  for edit model in models { model.town.shops[shop].is_open = is_open }
}

fn send_a_few_mailings(edit rng: Rng, edit simulation: Simulation, edit models: [Model]) {
  for _ in 0..rng.below(5) {
    mailing = random_mailing(edit rng, models[0].town)
    simulation.send_mailing(mailing)
    for id, edit model in models {
      if mailing.households.has(id) { model.mail.push(mailing) }
    }
  }
}

// Runs a week in both, and returns the report that they agree on.
fn compare_week(edit simulation: Simulation, edit models: [Model]) -> Week {
  week = simulation.run_week()
  expect week.number == models[0].week
  for edit model in models { model.live_week() }
  for id in 0..models.size {
    others = models[..id] + models[id + 1..]
    edit model = models[id]
    model.end_week(others.filter(other => other.household.home == model.household.home))
    expect simulation.trips(id) == model.trips
    expect simulation.waiting_errands(id) == model.waiting
    expect simulation.habits(id) == model.habits
    expect simulation.vouchers(id) == model.vouchers.sorted_by(voucher => voucher.shop)
  }

  town = models[0].town
  expect week.shops == List.filled_by(town.shops.size, id => expected_week(id, models))
  expect week.shop_types == List.filled_by(town.shop_types.size, id => ShopTypeWeek {
    waiting_errands: models.sum(model => model.waiting.count(errand => errand.shop_type == id)),
    held_back_errands: models.sum(model => model.held_back.count(each => each == id)),
  })

  expect week.trips == models.sum(model => model.trips.size)
  expect week.waiting_errands == models.sum(model => model.waiting.size)
  week
}

fn expected_week(shop: Size, models: [Model]) -> ShopWeek {
  trips = models.flat_map(model => model.trips)
  visits = trips.flat_map(trip => trip.visits).filter(visit => visit.shop == shop)
  var drawn_by = Map<Size, Int>()
  for trip in trips.filter(
    each => each.visits.any(visit => visit.shop == shop and visit.reason is :drawn)
  ) {
    for main in trip.visits.filter(visit => visit.reason is :main_purpose) {
      drawn_by.increment(main.shop)
    }
  }

  ShopWeek {
    visits: visits.size,
    main_visits: visits.count(visit => visit.reason is :main_purpose),
    own_choice_visits: visits.count(visit => visit.reason is :own_choice),
    drawn_visits: visits.count(visit => visit.reason is :drawn),
    drawn_by,
    wasted_visits: visits.count(visit => visit.outcome is :wasted),
    missed_second_visits: models.sum(model => model.missed.count(id => id == shop)),
    known_by: models.count(model => model.habits.any(habit => habit.shop == shop)),
    learned_by_travel: models.count(model => model.learned.has((shop, :travel))),
    learned_from_neighbors: models.count(model => model.learned.has((shop, :neighbors))),
    learned_by_mail: models.count(model => model.learned.has((shop, :mail))),
    vouchers_received: models.sum(model => model.received.count(voucher => voucher.shop == shop)),
    vouchers_used: models.sum(model => model.used.count(voucher => voucher.shop == shop)),
    vouchers_lapsed: models.sum(model => model.lapsed.count(voucher => voucher.shop == shop)),
    vouchers_held: models.sum(model => model.vouchers.count(voucher => voucher.shop == shop)),
  }
}

test "the library agrees with the model" (seed: u64) {
  _ = compare_with_model(draw(seed, random_town))
}

test "the towns that are compared have every kind of trip" {
  var trips = List<Trip>()
  for seed in 0..200 {
    trips += compare_with_model(draw(u64(seed), random_town)).trips
  }

  visits = trips.flat_map(trip => trip.visits)
  expect trips.count(trip => trip.start is :work) > 500
  expect trips.count(trip => trip.visits.size >= 3) > 500
  expect visits.count(visit => visit.reason is :own_choice) > 500
  expect visits.count(visit => visit.reason is :drawn) > 500
  expect visits.count(visit => visit.outcome is :wasted) > 500
}

// A study runs for three years. These go on past week 256, and leave shops alone for long spells.
test "the library still agrees with the model after five years" {
  set_time_limit(120s)
  var late_trips = 0
  for seed in 0..12 {
    trial = draw(u64(seed), random_town)
    trips = compare_with_model(trial, weeks: 5 * 52, weeks_between_changes: 1 + seed * seed).trips
    late_trips += trips.count(trip => trip.main_visit().errand.raised_week >= 3 * 52)
  }

  expect late_trips > 1000
}

fn compare_launch_with_model(seed: u64) -> List<Week> {
  compare_with_model(with_talk(draw(seed, crowded_town)), has_mailings: true).weeks
}

test "the library agrees with the model during a launch" (seed: u64) {
  _ = compare_launch_with_model(seed)
}

test "a launch's vouchers and learners add up, by the reports alone" (seed: u64) {
  weeks = compare_launch_with_model(seed)
  for number in 1..weeks.size {
    for id, shop in weeks[number].shops {
      was = weeks[number - 1].shops[id]
      expect shop.vouchers_received
        == shop.vouchers_used + shop.vouchers_lapsed + shop.vouchers_held - was.vouchers_held
      expect shop.vouchers_used <= min(was.vouchers_held, shop.visits - shop.wasted_visits)
      expect shop.learned_by_travel + shop.learned_from_neighbors + shop.learned_by_mail
        == shop.known_by - was.known_by
    }
  }
}

test "the launches that are compared have some of everything that's counted" {
  set_time_limit(120s)
  var shops = List<ShopWeek>()
  for seed in 0..200 {
    shops += compare_launch_with_model(u64(seed)).flat_map(week => week.shops)
  }

  expect shops.sum(shop => shop.learned_by_travel) > 500
  expect shops.sum(shop => shop.learned_from_neighbors) > 100
  expect shops.sum(shop => shop.learned_by_mail) > 500
  expect shops.sum(shop => shop.vouchers_used) > 100
  expect shops.sum(shop => shop.vouchers_lapsed) > 500
}

test "the library agrees with the model when households try next door" (seed: u64) {
  trial = trying_next_door(with_talk(draw(seed, town_of_rivals)))
  _ = compare_with_model(trial, has_mailings: true)
}
