// Simulates how households combine errands and form habits across shopping centers.

import ./src/backlog { Errand }
import ./src/end_of_week { end_week }
import ./src/habits { follow_visits }
import ./src/launch_balance { launch_adds_up, totals_add_up }
import ./src/luck { Luck }
import ./src/mail { Mailing }
import ./src/report { Week, counts_households, counts_visits, sum_up }
import ./src/resident {
  Resident, World, ending_undoes_nothing, errand_counts_add_up, errands_come_up_and_wait,
  is_same_household, is_sent, keeps_vouchers, learns_of, makes_lawful_trips, plans_well,
}
import ./src/roads { DriveTimes }
import ./src/rules { satisfies_errands_once, tries_again_only_next_door }
import ./src/talk { hears_from_neighbors }
import ./src/town { BadTown, Behavior, Habit, HouseholdId, Shop, ShopId, Town }
import ./src/trips { Trip }
import ./src/vouchers { Voucher }

// A town and its households, as they are between one week and the next.
pub type Simulation { world: World, residents: List<Resident> }
  claim @world.town.is_sound()

// Starts before week 0, with no errands waiting. The same arguments and calls always give the same
// results, which is why this and `run_week` may use no clock, file or other port.
export fn Simulation.new(town: Town, behavior: Behavior, seed: u64) -> Simulation fails BadTown
    uses nothing {
  claim if town.is_sound() { succeeds or fails :no_route(_, _) } else { fails }
  claim if succeeds {
    result.world.town == town
      and result.world.behavior == behavior
      and result.world.week == 0
      and result.residents.size == town.households.size
      and every id, resident in result.residents {
        resident.is_new(town.households[id], Luck.new(seed, id))
      }
  }

  town.check()
  drive_times = DriveTimes.new(town)
  residents = List.filled_by(
    town.households.size,
    id => Resident.new(town.households[id], Luck.new(seed, id)),
  )
  Simulation { world: World { town, behavior, drive_times, week: 0 }, residents }
}

// Lets every household live one week, and delivers the mail at its end. Returns each shop's visits,
// missed second visits, learners and vouchers, and the unmet errands by type.
export fn Simulation.run_week(edit self) -> Week uses nothing {
  claim @residents.size == (old @residents).size
  claim @world.week == old @world.week + 1 and result.number == old @world.week
  claim identical(@world, World { ..old @world, week: @world.week })
  claim every id, resident in @residents { is_same_household((old @residents)[id], resident) }
  claim every id, resident in @residents {
    makes_lawful_trips(@world.town, (old @residents)[id], resident)
  }

  claim every id, resident in @residents {
    satisfies_errands_once((old @residents)[id].backlog, resident.trips, resident.backlog)
  }

  claim every resident in @residents {
    tries_again_only_next_door(resident.trips, @world.town, @world.behavior)
  }

  claim every id, resident in @residents {
    errands_come_up_and_wait(old @world, (old @residents)[id], resident)
  }

  claim every id, resident in @residents {
    errand_counts_add_up(old @world.week, (old @residents)[id], resident)
  }

  claim every id, resident in @residents {
    every shop: ShopId {
      is_told = hears_from_neighbors(resident, shop, old @world, @residents)
      learns_of(shop, old @world, is_told, (old @residents)[id], resident)
    }
  }

  claim every id, resident in @residents {
    follow_visits((old @residents)[id].habits, resident.habits, resident.trips, @world.town.shops)
  }

  claim every id, resident in @residents { plans_well(old @world, (old @residents)[id], resident) }

  claim every id, resident in @residents {
    keeps_vouchers(old @world.week, (old @residents)[id], resident)
  }

  claim every resident in @residents { resident.wallet.is_valid_in(@world.week) }
  claim every resident in @residents { resident.mailbox.is_empty() }
  claim every resident in @residents { resident.has_timed_trips(old @world) }
  claim result.shops.size == @world.town.shops.size and counts_visits(result.shops, @residents)
  claim result.shop_types.size == @world.town.shop_types.size
  claim counts_households(result, @residents)
  claim every id, shop in result.shops { launch_adds_up(shop, id, old @residents) }

  for edit resident in @residents { resident.live_week(@world) }
  spec lived = @residents
  end_week(edit @residents, @world)
  prove every id, resident in @residents {
    before = (old @residents)[id]
    plans_well(@world, before, resident)
      and resident.has_timed_trips(@world)
      and follow_visits(before.habits, resident.habits, resident.trips, @world.town.shops)
  } by {
    ending_undoes_nothing(@world, (old @residents)[id], lived[id], resident)
  }

  week = sum_up(@world.week, @world.town, @residents)
  prove every id, shop in week.shops { launch_adds_up(shop, id, old @residents) } by {
    totals_add_up(id, old @residents, @residents)
  }

  @world.week += 1
  week
}

// A separate copy, for trying another proposal from the same past. Both go on to meet the same
// luck, so any difference between them comes from the shops that were opened or closed, and the
// mailings that were sent.
export fn Simulation.fork(self) -> Simulation {
  claim identical(result, self)

  self
}

// Opens a shop from the next week on. It tells nobody.
export fn Simulation.open_shop(edit self, shop: ShopId) {
  require shop < @world.town.shops.size, "the town has no such shop"
  claim only_sets_open(old self, self, shop, true)

  @world.town.shops[shop].is_open = true
}

// Closes a shop from the next week on. Its customers keep their unmet errands, and remember it.
export fn Simulation.close_shop(edit self, shop: ShopId) {
  require shop < @world.town.shops.size, "the town has no such shop"
  claim only_sets_open(old self, self, shop, false)

  @world.town.shops[shop].is_open = false
}

// The shop is now open, or closed, and all else is as it was, including the rest of that shop.
spec fn only_sets_open(before: Simulation, after: Simulation, shop: ShopId, is_open: Bool) -> Bool {
  shops = after.world.town.shops
  world = World { ..before.world, town: Town { ..before.world.town, shops } }
  identical(after.world, world)
    and identical(after.residents, before.residents)
    and shops.size == before.world.town.shops.size
    and every id, was in before.world.town.shops {
      shops[id] == if id == shop { Shop { ..was, is_open } } else { was }
    }
}

// Sends a mailing, which arrives at the end of the next week that's run.
export fn Simulation.send_mailing(edit self, mailing: Mailing) {
  require mailing.shop < @world.town.shops.size, "the town has no such shop"
  require mailing.households.all(id => id < @residents.size), "the town has no such household"
  claim identical(@world, old @world) and @residents.size == (old @residents).size
  claim every id, resident in @residents {
    before = (old @residents)[id]
    if mailing.households.has(id) {
      is_sent(mailing, @world.week, before, resident)
    } else {
      identical(resident, before)
    }
  }

  recipients = Set.of(mailing.households)
  for listed in recipients {
    invariant @residents.size == (old @residents).size and every id, resident in @residents {
      before = (old @residents)[id]
      if mailing.households.has(id) and not _rest.has(id) {
        is_sent(mailing, @world.week, before, resident)
      } else {
        identical(resident, before)
      }
    }

    @residents[listed].send(mailing, @world.week)
  }
}

// A household's trips in the latest week.
export fn Simulation.trips(self, household: HouseholdId) -> List<Trip> {
  require household < @residents.size, "the town has no such household"
  claim result == @residents[household].trips

  @residents[household].trips
}

// A household's unmet errands, oldest first.
export fn Simulation.waiting_errands(self, household: HouseholdId) -> List<Errand> {
  require household < @residents.size, "the town has no such household"
  claim result == @residents[household].backlog.waiting

  @residents[household].backlog.waiting
}

// The shops that a household knows about, in the order that it learned of them.
export fn Simulation.habits(self, household: HouseholdId) -> List<Habit> {
  require household < @residents.size, "the town has no such household"
  claim @residents[household].habits.are(result)

  @residents[household].habits.list()
}

// The vouchers that a household holds, in the town's order of shops.
export fn Simulation.vouchers(self, household: HouseholdId) -> List<Voucher> {
  require household < @residents.size, "the town has no such household"
  claim every voucher: Voucher {
    result.has(voucher) == (@residents[household].wallet.held.get(voucher.shop) == voucher)
  }

  @residents[household].wallet.list()
}
