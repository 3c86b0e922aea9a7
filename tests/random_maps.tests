// Checks the drive times of random maps against the model's. Unlike the random towns, these may be
// cut off or too slow, and their junctions have any numbers.

import random { Rng }
import /src/roads { DriveTimes, Place }
import /src/samples { street }
import /src/town { Center, Commute, Household, Road, Town }
import ./model { all_drives, junction_count }

const week = 7 * 24 * 3600

// What the library is told each of the model's junctions is called.
const numbers: List<Int> = [0, 1, -1, 1 << 32, (1 << 32) + 1, Int.min_value(), Int.max_value()]

fn random_map(edit rng: Rng) -> Town {
  var town = street([], [])
  town.roads = List.filled_by(rng.below(25), _ => Road {
    from: rng.below(junction_count),
    to: rng.below(junction_count),
    seconds: [0, 1, rng.below(600), rng.below(week), week / 2, week][rng.below(6)],
    is_one_way: rng.chance(0.5),
  })

  town.centers = List.filled_by(rng.below(4), _ => Center {
    ..town.centers[0],
    junction: rng.below(junction_count),
  })

  town.households = List.filled_by(rng.below(4), _ => {
    commute = Commute { workplace: rng.below(junction_count), days: 5, errand_days: 1 }
    Household {
      ..town.households[0],
      home: rng.below(junction_count),
      commute: if rng.chance(0.7) { commute } else { none },
    }
  })

  town
}

fn renumbered(take town: Town) -> Town {
  for edit road in town.roads {
    road = Road { ..road, from: numbers[road.from], to: numbers[road.to] }
  }

  for edit center in town.centers { center.junction = numbers[center.junction] }
  for edit household in town.households {
    household.home = numbers[household.home]
    if edit household.commute is some(commute) { commute.workplace = numbers[commute.workplace] }
  }

  town
}

// The places that a household may drive between, and their junctions.
fn places(town: Town, household: Household) -> List<(Place, Int)> {
  var found: List<(Place, Int)> = [(:home, household.home)]
  if household.commute is some(commute) { found.push((:work, commute.workplace)) }
  for id, center in town.centers { found.push((:center(id), center.junction)) }
  found
}

// The pairs of junctions that need a drive of a week or less between them, and have none.
fn missing_routes(town: Town, drives: [List<Int>]) -> List<(Int, Int)> {
  var groups = town.households.map(household => places(town, household).map(place => place.1))
  groups.push(town.centers.map(center => center.junction))
  groups
    .flat_map(group => group.flat_map(from => group.map(to => (from, to))))
    .filter(((from, to)) => drives[from][to] > week)
    .map(((from, to)) => (numbers[from], numbers[to]))
}

// Returns whether the map was accepted.
fn compare_with_model(seed: u64) -> Bool {
  var rng = random.new(seed)
  plain = random_map(edit rng)
  town = renumbered(plain)
  drives = all_drives(plain)
  missing = missing_routes(plain, drives)
  times = DriveTimes.new(town) catch e {
    expect e is :no_route(from, to) and missing.has((from, to))
    return false
  }

  expect missing.is_empty()
  for id, household in plain.households {
    around = times.around(town.households[id])
    for (from, start) in places(plain, household) {
      for (to, end) in places(plain, household) {
        expect around.drive(from, to) == drives[start][end]
      }
    }
  }

  true
}

test "every drive is the quickest, and a map is refused just for a route that it lacks" (
  seed: u64,
) {
  _ = compare_with_model(seed)
}

test "the maps that are compared are often accepted, and often refused" {
  expect 500
    < List.filled_by(2000, seed => compare_with_model(u64(seed))).count(is_accepted => is_accepted)
    < 1500
}
