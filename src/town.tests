import ./samples { street }

test "a sound town and an empty one are accepted" {
  street([1, 1, 1], [0, 4]).check()
  Town { roads: [], centers: [], shop_types: [], shops: [], households: [] }.check()
}

test "a shop needs a center and a type" {
  var town = street([1, 1, 1], [])
  town.shops[3].shop_type = 3
  expect town.check() fails :unknown_shop_type(3)
  town.shops[1].center = 2
  expect town.check() fails :unknown_center(1)
}

test "a household needs a rate for each shop type" {
  expect street([1, 1], []).check() fails :wrong_number_of_rates(0)
  expect street([1, 1, 1, 1], []).check() fails :wrong_number_of_rates(0)
}

test "a household's habits are for different shops that exist" {
  expect street([1, 1, 1], [5]).check() fails :unknown_shop(0, 5)
  expect street([1, 1, 1], [2, 0, 2]).check() fails :repeated_habit(0, 2)
}

test "a proposed shop needs them too, though it starts closed" {
  var town = street([1, 1, 1], [])
  id = each(0..town.shops.size)
  town.shops[id].is_open = false
  town.check()
  town.shops[id].shop_type = 3
  expect town.check() fails :unknown_shop_type(id)
  town.shops[id].center = 2
  expect town.check() fails :unknown_center(id)
}

test "a refusal names the household that's at fault" {
  var town = street([1, 1, 1], [0])
  town.households += street([1, 1, 1], [0, 5]).households
  expect town.check() fails :unknown_shop(1, 5)
  town.households[1].habits[1].shop = 0
  expect town.check() fails :repeated_habit(1, 0)
  town.households[1].errands_per_year = []
  expect town.check() fails :wrong_number_of_rates(1)
}
