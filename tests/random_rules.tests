// Checks rules on random towns without the model, which could share a mistake with the library.

import /errands { Simulation }
import /src/backlog { Errand }
import /src/mail { Mailing, Offer }
import /src/town { Household, Town }
import /src/trips { Trip, Visit }
import ./kit { first_year }
import ./random_towns {
  draw, random_mailing, random_town, simulation_of, town_of_rivals, town_of_uneven_appeal,
  trying_next_door,
}

// The errands that a household tried in this week, and that were due.
fn due_errands_tried(trips: [Trip], town: Town, week: Size) -> List<Errand> {
  errands = trips.flat_map(trip => trip.visits).map(visit => visit.errand)
  errands.filter(errand => errand.is_due(town.shop_types[errand.shop_type], week))
}

// A fork in which the shops whose types have less than this pull are closed.
fn without_lesser_shops(simulation: Simulation, town: Town, pull: u8) -> Simulation {
  var fork = simulation.fork()
  for id, shop in town.shops {
    if town.shop_types[shop.shop_type].pull < pull { fork.close_shop(id) }
  }

  fork
}

test "no due errand goes untried that would have been tried with the shops of less pull closed" {
  set_time_limit(120s)
  mailings_per_week = each(0, 3)
  tries_next_door = each(false, true)
  var compared = 0
  for seed in 0..500 {
    var trial = trying_next_door(draw(u64(seed), random_town), tries_next_door)
    var simulation = simulation_of(trial)
    town = trial.town
    for week in 0..10 {
      for _ in 0..mailings_per_week {
        simulation.send_mailing(random_mailing(edit trial.rng, town))
      }

      var forks = town.shop_types.map(each => without_lesser_shops(simulation, town, each.pull))
      _ = simulation.run_week()
      for shop_type, edit fork in forks {
        _ = fork.run_week()
        for id in 0..town.households.size {
          tried = due_errands_tried(simulation.trips(id), town, week)
          for errand in due_errands_tried(fork.trips(id), town, week) {
            if errand.shop_type != shop_type { continue }
            expect tried.has(errand)
            compared += 1
          }
        }
      }
    }
  }

  expect compared > 10_000
}

// A later errand may add another center to the earlier trip, but its main shop was always on it.
test "no trip goes back to an earlier one's main center, for an errand that it could have taken" {
  set_time_limit(120s)
  var returns = 0
  for seed in 0..2000 {
    trial = draw(u64(seed), town_of_uneven_appeal)
    var simulation = simulation_of(trial)
    town = trial.town
    for _ in 0..10 {
      _ = simulation.run_week()
      for id in 0..town.households.size {
        trips = simulation.trips(id)
        for at, trip in trips {
          main = trip.main_visit()
          for earlier in trips[..at] {
            if town.shops[earlier.main_visit().shop].center != town.shops[main.shop].center {
              continue
            }

            expect earlier.visits.any(visit => visit.errand.shop_type == main.errand.shop_type)
            returns += 1
          }
        }
      }
    }
  }

  expect returns > 10_000
}

// A fork that has run the first week in which this mailing's voucher is valid.
fn with_voucher(simulation: Simulation, mailing: Mailing, voucher: Offer) -> Simulation {
  var fork = simulation.fork()
  fork.send_mailing(Mailing { ..mailing, voucher })
  for _ in 0..2 { _ = fork.run_week() }
  fork
}

fn shops_by_trip(trips: [Trip]) -> List<List<Size>> {
  trips.map(trip => trip.visits.map(visit => visit.shop))
}

// The households have ample time. A busy one may plan a stop for the voucher and then drop it.
test "a voucher that lapses before any errand for it is due either wins a stop or moves none" {
  set_time_limit(120s)
  var won = 0, unused = 0
  for seed in 0..2000 {
    var trial = draw(u64(seed), random_town)
    shop = trial.rng.below(trial.town.shops.size)
    weeks = trial.rng.between(1, 4)
    patience_weeks = u8(weeks + trial.rng.between(1, 4))
    trial.town.shop_types[trial.town.shops[shop].shop_type].patience_weeks = patience_weeks
    for edit household in trial.town.households { household.allowance_seconds = 24 * 3600 }
    simulation = simulation_of(trial)
    mailing = Mailing { shop, households: [0, 1, 2], read_chance: 1000 }
    worthless = with_voucher(simulation, mailing, Offer { worth_seconds: 0, weeks })
    valuable = with_voucher(simulation, mailing, Offer { worth_seconds: 30 * 60, weeks })
    for id in mailing.households {
      if shops_by_trip(valuable.trips(id)).any(shops => shops.has(shop)) {
        won += 1
      } else {
        expect shops_by_trip(valuable.trips(id)) == shops_by_trip(worthless.trips(id))
        unused += 1
      }
    }
  }

  expect won > 500 and unused > 500
}

test "a year's errands are all met, held back or waiting, by the reports alone" (seed: u64) {
  trial = trying_next_door(draw(seed, random_town), each(false, true))
  town = trial.town
  weeks = first_year(simulation_of(trial))
  for id, last in weeks[51].shop_types {
    var met = 0
    for at, shop in town.shops {
      if shop.shop_type != id { continue }
      met += weeks.sum(week => week.shops[at].visits - week.shops[at].wasted_visits)
    }

    expect met + weeks.sum(week => week.shop_types[id].held_back_errands) + last.waiting_errands
      == town.households.sum(household => Int(household.errands_per_year[id]))
  }
}

// The visits that a trip has beyond those that were planned. Each has to follow a wasted one.
fn second_visits(town: Town, planned: Trip, made: Trip) -> List<Visit> {
  var added = List<Visit>()
  for at, visit in made.visits {
    if planned.visits.has(visit) { continue }
    first = made.visits[at - 1]
    expect planned.visits.has(first) and first.outcome is :wasted
    expect visit.errand == first.errand and visit.shop != first.shop and visit.reason is :drawn
    expect town.shops[visit.shop].center == town.shops[first.shop].center
    expect town.shops[visit.shop].shop_type == town.shops[first.shop].shop_type
    added.push(visit)
  }

  expect planned == Trip {
    start: made.start,
    visits: made.visits.filter(visit => not added.has(visit)),
    seconds: made.seconds
      - added.sum(visit => Int(town.shop_types[visit.errand.shop_type].visit_seconds)),
  }

  added
}

// Only the first weeks can be compared, since second visits go on to change habits and errands.
test "the switch adds second visits to a week, within the allowance, and changes no others" {
  var added = List<Visit>()
  for seed in 0..1000 {
    trial = draw(u64(seed), town_of_rivals)
    var off = simulation_of(trial), on = simulation_of(trying_next_door(trial))
    town = trial.town
    expect on.run_week().trips == off.run_week().trips
    for id, household in town.households {
      trips = on.trips(id)
      expect trips.sum(trip => trip.seconds) <= household.allowance_seconds
      for at, planned in off.trips(id) { added += second_visits(town, planned, trips[at]) }
    }
  }

  expect added.count(visit => visit.outcome is :good) > 500
  expect added.count(visit => visit.outcome is :wasted) > 500
}

// The wasted visits of a first week that led to no second one, despite an open, known rival next
// door.
fn given_up(town: Town, household: Household, visits: [Visit]) -> List<Visit> {
  visits.filter(visit => {
    shop = town.shops[visit.shop]
    visit.outcome is :wasted
      and visits.count(other => other.errand == visit.errand) == 1
      and household.habits.any(habit => {
        rival = town.shops[habit.shop]
        habit.shop != visit.shop
          and rival.is_open
          and (rival.center, rival.shop_type) == (shop.center, shop.shop_type)
      })
  })
}

test "no errand goes without a second visit because second visits of less pull took the time" {
  set_time_limit(120s)
  var contested = 0
  for seed in 0..3000 {
    trial = trying_next_door(draw(u64(seed), town_of_rivals))
    var simulation = simulation_of(trial)
    town = trial.town
    _ = simulation.run_week()
    for id, household in town.households {
      trips = simulation.trips(id)
      visits = trips.flat_map(trip => trip.visits)
      seconds_left = household.allowance_seconds - trips.sum(trip => trip.seconds)
      retried = visits
        .filter(visit => visits.first_where(first => first.errand == visit.errand) != visit)
        .map(visit => town.shop_types[visit.errand.shop_type])
      for visit in given_up(town, household, visits) {
        wanted = town.shop_types[visit.errand.shop_type]
        lesser = retried.filter(other => other.pull < wanted.pull)
        expect wanted.visit_seconds > seconds_left + lesser.sum(other => Int(other.visit_seconds))
        contested += lesser.size
      }
    }
  }

  expect contested > 50
}

test "each wasted visit with a rival next door gets one second visit, made or counted as missed" {
  set_time_limit(120s)
  var missed = 0
  for seed in 0..3000 {
    trial = trying_next_door(draw(u64(seed), town_of_rivals))
    var simulation = simulation_of(trial)
    town = trial.town
    var reported = List<Size>(), unmade = List<Size>()
    for id, shop in simulation.run_week().shops { reported.grow_by(shop.missed_second_visits, id) }
    for id, household in town.households {
      visits = simulation.trips(id).flat_map(trip => trip.visits)
      unmade += given_up(town, household, visits).map(visit => visit.shop)
    }

    expect centers_and_types(town, reported) == centers_and_types(town, unmade)
    missed += reported.size
  }

  expect missed > 500
}

fn centers_and_types(town: Town, shops: [Size]) -> List<(Size, Size)> {
  shops.map(id => (town.shops[id].center, town.shops[id].shop_type)).sorted()
}
