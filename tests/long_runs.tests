// What has to stay true over years. The model draws the same luck as the library, so these tests
// look at how that luck turns out, and don't use it.

import /src/samples { east, east_cafe, east_grocer, minute, office, street, west_grocer }
import /src/town { Behavior, Commute }
import ./kit { run, start, with_households }

const year = 52

test "whims don't repeat, even for an errand that's tried every week for ten years" {
  // The two grocers are equally good, and neither ever satisfies the errand.
  var town = street([1, 0, 0], [west_grocer, east_grocer])
  town.shops[east_grocer].appeal_seconds = 10 * minute
  for edit shop in town.shops { shop.reliability = 0 }
  var simulation = start(town, Behavior { habit_seconds: 0 })
  choices = List.filled_by(10 * year, _ => {
    _ = simulation.run_week()
    visit = simulation.trips(0)[0].visits[0]
    expect visit.errand.id == 0
    visit.shop
  })

  // Two weeks should agree half the time, however far apart they are. That's 130, give or take 8.
  for gap in 1..=5 * year {
    expect 95
      < List
        .filled_by(5 * year, week => choices[week] == choices[week + gap])
        .count(is_same => is_same)
      < 165
  }
}

test "a household that never comes by a center never hears of its shops" {
  var town = street([1, 1, 1], [west_grocer])
  town.centers[east].notice_passing = 1000
  var simulation = start(town, Behavior { notice_on_foot: 1000 })
  for _ in 0..10 * year {
    expect simulation.run_week().shops.map(shop => shop.known_by) == [1, 1, 0, 0, 0]
  }
}

test "awareness spreads at the same rate in the third year as in the first" {
  var town = street([0, 0, 0], [])
  town.households[0].commute = Commute { workplace: office, days: 5, errand_days: 0 }
  town.centers[east].notice_passing = 1
  var simulation = start(with_households(town, 1000), Behavior {})
  known_by = run(edit simulation, 3 * year).map(week => week.shops[east_cafe].known_by)

  // A year has 520 passes, after which 0.999^520, or 59%, still don't know.
  expect 360 < known_by[year - 1] < 450
  expect 600 < known_by[2 * year - 1] < 690
  expect 750 < known_by[3 * year - 1] < 830
}

test "errands that came up as a shop closed are still waiting when it opens three years later" {
  var simulation = start(street([2, 0, 0], [west_grocer]), Behavior {})
  simulation.close_shop(west_grocer)
  for _ in 0..3 * year { expect simulation.run_week().trips == 0 }
  waiting = simulation.waiting_errands(0)
  expect waiting.map(errand => errand.raised_week) == [0, 0, 1, 1]

  simulation.open_shop(west_grocer)
  expect simulation.run_week().waiting_errands == 0
  expect simulation.trips(0).map(trip => trip.main_visit().errand) == waiting
  expect simulation.run_week().shops[west_grocer].visits == 2
}
