// Ends a week for all the households at once, since each may learn from its neighbors' visits.

import ./resident {
  Resident, World, balances_launch, changes_only_news_and_vouchers, keeps_vouchers, learns_of,
}
import ./rules { is_customer }
import ./talk { Talk }
import ./town { Behavior, HouseholdId, Junction, ShopId }

spec fn households_at(residents: [Resident], home: Junction) -> Int {
  residents.count(resident => resident.household.home == home)
}

spec fn customers_at(residents: [Resident], home: Junction, shop: ShopId) -> Int {
  residents.count(resident => resident.household.home == home and is_customer(resident.trips, shop))
}

// Whether the others at its junction tell it of a shop, going by their trips of the latest week.
pub spec fn hears_from_neighbors(
  resident: Resident,
  shop: ShopId,
  world: World,
  residents: [Resident],
) -> Bool {
  home = resident.household.home
  resident.hears_of(
    shop,
    world,
    households_at(residents, home),
    customers_at(residents, home, shop),
  )
}

spec fn counts(talk: Talk, residents: [Resident]) -> Bool {
  every home: Junction {
    talk.households_at(home) == households_at(residents, home) and every shop: ShopId {
      talk.customers_at(home, shop) == customers_at(residents, home, shop)
    }
  }
}

pub fn end_week(edit residents: [Resident], world: World) {
  claim every resident in residents {
    resident.mailbox.is_empty() and resident.wallet.is_valid_in(world.week + 1)
  }

  claim every id, resident in residents {
    every shop: ShopId { balances_launch(shop, (old residents)[id], resident) }
  }

  claim every id, resident in residents {
    keeps_vouchers(world.week, (old residents)[id], resident)
  }

  claim every id, resident in residents {
    changes_only_news_and_vouchers((old residents)[id], resident)
  }

  claim every id, resident in residents {
    every shop: ShopId {
      is_told = hears_from_neighbors(resident, shop, world, residents)
      learns_of(shop, world, is_told, (old residents)[id], resident)
    }
  }

  talk = talk_among(residents, world.behavior)
  for edit resident in residents { resident.end_week(world, talk) }
  proof same_talk(old residents, residents)
  prove every resident in residents {
    every shop: ShopId {
      resident.hears_in(talk, shop, world) == hears_from_neighbors(resident, shop, world, residents)
    }
  }
}

fn talk_among(residents: [Resident], behavior: Behavior) -> Talk {
  claim behavior.talk_chance == 0 or counts(result, residents)

  var talk = Talk.new()
  if behavior.talk_chance == 0 { return talk }
  for at, resident in residents {
    invariant counts(talk, residents[..at])

    talk.add(resident.household.home, resident.trips)
  }

  talk
}

// Talk depends only on where the households live, and on their trips.
proof fn same_talk(first: [Resident], second: [Resident]) {
  require first.size == second.size
  require every id, resident in first {
    second[id].household == resident.household and second[id].trips == resident.trips
  }

  claim every talk: Talk { counts(talk, first) == counts(talk, second) }
}

// Whatever its luck, a household that didn't go to a shop hears of it only if there's talk, and
// another at its junction made a good visit there.
pub proof fn nobody_hears_from_strangers(
  residents: [Resident],
  id: HouseholdId,
  shop: ShopId,
  world: World,
) {
  require id < residents.size, not is_customer(residents[id].trips, shop)
  require hears_from_neighbors(residents[id], shop, world, residents)
  claim world.behavior.talk_chance > 0
  claim any other, neighbor in residents {
    other != id
      and neighbor.household.home == residents[id].household.home
      and is_customer(neighbor.trips, shop)
  }
}
