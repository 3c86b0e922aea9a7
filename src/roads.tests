import ./samples { east, east_end, home, minute, office, street, west, west_end }
import ./town { Commute }

fn commuter_street() -> Town {
  var town = street([1, 1, 1], [])
  town.households[0].commute = Commute { workplace: office, days: 5, errand_days: 2 }
  town
}

fn minutes(town: Town, from: Place, to: Place) -> Int {
  times = DriveTimes.new(town)
  times.around(town.households[0]).drive(from, to) / minute
}

test "drives follow the street" {
  town = commuter_street()
  expect minutes(town, :home, :center(west)) == 5
  expect minutes(town, :center(west), :center(east)) == 15
  expect minutes(town, :work, :center(west)) == 25
  expect minutes(town, :work, :home) == 20
}

test "a one-way shortcut only helps in its own direction" {
  var town = commuter_street()
  town.roads.push(Road { from: office, to: west_end, seconds: minute, is_one_way: true })
  expect minutes(town, :work, :home) == 6 and minutes(town, :home, :work) == 20
  expect minutes(town, :work, :center(west)) == 1 and minutes(town, :center(west), :work) == 25
  expect minutes(town, :center(east), :center(west)) == 11
  expect minutes(town, :center(west), :center(east)) == 15
}

test "a place that can't be reached or left is refused" {
  var town = commuter_street()
  town.roads[1].is_one_way = true
  expect DriveTimes.new(town) fails :no_route(east_end, west_end)

  town = commuter_street()
  town.households[0].home = -1
  expect DriveTimes.new(town) fails :no_route(-1, west_end)

  town.centers = []
  expect DriveTimes.new(town) fails :no_route(-1, office)
}

test "a drive of over a week is no route" {
  var town = commuter_street()
  town.roads[1].seconds = 7 * 24 * 60 * minute
  expect DriveTimes.new(town) fails :no_route(east_end, west_end)
}

test "roads that nobody needs may be cut off" {
  var town = commuter_street()
  town.roads.push(Road { from: 1, to: 2, seconds: 0 })
  expect minutes(town, :center(east), :home) == 10
}

test "a town at one junction needs no roads" {
  var town = street([1, 1, 1], [])
  town.roads = []
  for edit center in town.centers { center.junction = home }
  expect minutes(town, :home, :center(east)) == 0
}
