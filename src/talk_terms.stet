// The terms in which claims say what neighbors tell each other, and two lemmas about them. None of
// this runs.

part of talk

pub spec fn Talk.households_at(self, home: Junction) -> Int {
  @neighborhoods.get(home)?.households else 0
}

pub spec fn Talk.customers_at(self, home: Junction, shop: ShopId) -> Int {
  neighborhood = @neighborhoods.get(home) else return 0
  neighborhood.customers.get(shop) else 0
}

// This week's two draws for the shop come up: one at the chance of talk, and one at the share of
// the neighbors who are its customers.
pub spec fn word_spreads(
  neighbors: Int,
  customers: Int,
  shop: ShopId,
  chance: PerMille,
  week: WeekNumber,
  luck: Luck,
) -> Bool {
  Size.of(neighbors) is some(count)
    and count > 0
    and luck.about(:talk).of(week).of(shop).happens(chance)
    and luck.about(:neighbor).of(week).of(shop).below(count) < customers
}

spec fn households_at(residents: [Resident], home: Junction) -> Int {
  residents.count(resident => resident.household.home == home)
}

spec fn customers_at(residents: [Resident], home: Junction, shop: ShopId) -> Int {
  residents.count(resident => resident.household.home == home and is_customer(resident.trips, shop))
}

// Whether the others at its junction tell it of a shop, going by their trips of the latest week.
pub spec fn hears_from_neighbors(
  resident: Resident,
  shop: ShopId,
  world: World,
  residents: [Resident],
) -> Bool {
  home = resident.household.home
  resident.hears_of(
    shop,
    world,
    households_at(residents, home),
    customers_at(residents, home, shop),
  )
}

spec fn counts(talk: Talk, residents: [Resident]) -> Bool {
  every home: Junction {
    talk.households_at(home) == households_at(residents, home) and every shop: ShopId {
      talk.customers_at(home, shop) == customers_at(residents, home, shop)
    }
  }
}

pub proof fn homes_and_trips_decide_talk(first: [Resident], second: [Resident]) {
  require first.size == second.size
  require every id, resident in first {
    second[id].household == resident.household and second[id].trips == resident.trips
  }

  claim every talk: Talk { counts(talk, first) == counts(talk, second) }
}

// Whatever its luck, a household that didn't go to a shop hears of it only if there's talk, and
// another at its junction made a good visit there.
pub proof fn nobody_hears_from_strangers(
  residents: [Resident],
  id: HouseholdId,
  shop: ShopId,
  world: World,
) {
  require id < residents.size, not is_customer(residents[id].trips, shop)
  require hears_from_neighbors(residents[id], shop, world, residents)
  claim world.behavior.talk_chance > 0
  claim any other, neighbor in residents {
    other != id
      and neighbor.household.home == residents[id].household.home
      and is_customer(neighbor.trips, shop)
  }
}
