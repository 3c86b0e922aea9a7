fn times_in_100_000(chance: PerMille) -> Int {
  var times = 0
  for household in 0..1000 {
    for week in 0..100 {
      times += Int(Luck.new(7, household).of(week).happens(chance))
    }
  }

  times
}

test "a chance comes up about as often as it says" {
  expect times_in_100_000(0) == 0 and times_in_100_000(1000) == 100_000
  expect 24_500 < times_in_100_000(250) < 25_500
}

test "nearby seeds, households and weeks don't share their luck" {
  var keys = Set<u64>()
  for seed in 0..20 {
    for household in 0..20 {
      for week in 0..20 { keys.add(Luck.new(u64(seed), household).of(week).key) }
    }
  }

  expect keys.size == 20 * 20 * 20
}

test "the most extreme whims are finite" {
  expect Luck { key: 0 }.whim(1000) == -3604
  expect Luck { key: u64.max_value() }.whim(1000) == 36_737
  expect Luck { key: u64.max_value() }.whim(0) == 0
}

test "no week or errand of a century has the luck of another" (seed: u64) {
  luck = Luck.new(seed, 0).about(:whim)
  expect Set.of(List.filled_by(5200, number => luck.of(number).key)).size == 5200
}

test "each topic has luck of its own" (seed: u64) {
  expect Set.of(Topic.all.map(topic => Luck.new(seed, 0).about(topic).key)).size == Topic.all.size
}
