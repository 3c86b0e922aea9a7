// Adds up a week for the caller.

import ./awareness { Source }
import ./backlog { Backlog, WeekNumber }
import ./habits { Habits }
import ./planner { Missed }
import ./resident { Resident }
import ./rules { has_one_main_purpose }
import ./town { ShopId, Town }
import ./trips { Reason, Trip, Visit }
import ./vouchers { VoucherEvent, Wallet }

// One shop's week.
pub data ShopWeek {
  // Every visit, good or wasted. It's the sum of the next three.
  visits: Int = 0,
  // Trips that were made for this shop.
  main_visits: Int = 0,
  // Side stops by households that would have picked this shop anyway.
  own_choice_visits: Int = 0,
  // Side stops and second visits that it gained only because another shop drew the trip.
  drawn_visits: Int = 0,
  // The drawn visits, by the shop that drew the trip.
  drawn_by: Map<ShopId, Int> = Map(),
  // The visits that didn't satisfy their errand.
  wasted_visits: Int = 0,
  // The second visits that households would have made to it, had there been time. They aren't
  // visits, so no other count has them.
  missed_second_visits: Int = 0,
  // The households that know about it at the end of the week.
  known_by: Int = 0,
  // The households that learned of it this week. Each counts under the first of these that applies.
  learned_by_travel: Int = 0,
  learned_from_neighbors: Int = 0,
  learned_by_mail: Int = 0,
  // Its vouchers that arrived this week.
  vouchers_received: Int = 0,
  // Those that a good visit used up.
  vouchers_used: Int = 0,
  // Those that ran out, or were replaced by newer ones.
  vouchers_lapsed: Int = 0,
  // Those that households hold at the end of the week.
  vouchers_held: Int = 0,
}

// One shop type's unmet demand in a week, over all the households.
pub data ShopTypeWeek {
  // The errands that are still unmet at the end of the week.
  waiting_errands: Int = 0,
  // The errands that fell in this week and never came up, as too many were waiting already.
  held_back_errands: Int = 0,
}

pub data Week {
  number: WeekNumber,
  // One for each of the town's shops, in the same order.
  shops: List<ShopWeek>,
  // One for each of the town's shop types, in the same order, whether or not it has a shop.
  shop_types: List<ShopTypeWeek>,
  trips: Int,
  // The errands that are still unmet at the end of the week.
  waiting_errands: Int,
}

// A kind of visit that a shop's week has a count of.
spec type Kind = made_for(Reason) | wasted | drawn_by(ShopId)

spec fn is_of_kind(visit: Visit, trip: Trip, kind: Kind) -> Bool {
  match kind {
    :made_for(reason) => visit.reason == reason
    :wasted => visit.outcome is :wasted
    :drawn_by(shop) => visit.reason is :drawn
      and any main in trip.visits { main.reason is :main_purpose and main.shop == shop }
  }
}

// How many of these visits, which belong to this trip, are to this shop and of this kind.
spec fn visits_to(visits: [Visit], trip: Trip, shop: Int, kind: Kind) -> Int {
  visits.count(visit => visit.shop == shop and is_of_kind(visit, trip, kind))
}

spec fn household_visits(trips: [Trip], shop: Int, kind: Kind) -> Int {
  trips.sum(trip => visits_to(trip.visits, trip, shop, kind))
}

spec fn town_visits(residents: [Resident], shop: Int, kind: Kind) -> Int {
  residents.sum(resident => household_visits(resident.trips, shop, kind))
}

spec fn ShopWeek.counted(self, kind: Kind) -> Int {
  match kind {
    :made_for(:main_purpose) => @main_visits
    :made_for(:own_choice) => @own_choice_visits
    :made_for(:drawn) => @drawn_visits
    :wasted => @wasted_visits
    :drawn_by(shop) => @drawn_by.get(shop) else 0
  }
}

spec fn ShopWeek.adds_up(self) -> Bool {
  @visits == @main_visits + @own_choice_visits + @drawn_visits
    and @drawn_by.values().sum() == @drawn_visits
}

// Each shop has exactly the visits that the households made to it, of each kind.
pub spec fn counts_visits(shops: [ShopWeek], residents: [Resident]) -> Bool {
  every id, shop in shops {
    shop.adds_up() and every kind: Kind { shop.counted(kind) == town_visits(residents, id, kind) }
  }
}

// The rest of the week's numbers are those of the households, as the week left them.
pub spec fn counts_households(week: Week, residents: [Resident]) -> Bool {
  week.trips == residents.sum(resident => resident.trips.size)
    and week.waiting_errands == residents.sum(resident => resident.backlog.waiting.size)
    and counts_missed(week.shops, residents)
    and counts_knowers(week.shops, residents)
    and counts_learners(week.shops, residents)
    and counts_vouchers(week.shops, residents)
    and counts_errands(week.shop_types, residents)
}

spec fn counts_errands(shop_types: [ShopTypeWeek], residents: [Resident]) -> Bool {
  every id, shop_type in shop_types {
    shop_type.waiting_errands == residents.sum(resident => resident.backlog.waiting_for(id))
      and shop_type.held_back_errands
        == residents.sum(resident => resident.backlog.held_back.get(id) else 0)
  }
}

spec fn counts_missed(shops: [ShopWeek], residents: [Resident]) -> Bool {
  every id, shop in shops {
    shop.missed_second_visits == residents.sum(resident => resident.missed.values().count_of(id))
  }
}

spec fn counts_knowers(shops: [ShopWeek], residents: [Resident]) -> Bool {
  every id, shop in shops {
    shop.known_by == residents.count(resident => resident.habits.strengths.has(id))
  }
}

pub spec fn ShopWeek.learners(self, source: Source) -> Int {
  match source {
    :travel => @learned_by_travel
    :neighbors => @learned_from_neighbors
    :mail => @learned_by_mail
  }
}

pub spec fn town_learners(residents: [Resident], shop: Int, source: Source) -> Int {
  residents.count(resident => resident.learned.get(shop) == source)
}

spec fn counts_learners(shops: [ShopWeek], residents: [Resident]) -> Bool {
  every id, shop in shops {
    every source: Source {
      shop.learners(source) == town_learners(residents, id, source)
    }
  }
}

pub spec fn ShopWeek.vouchers(self, event: VoucherEvent) -> Int {
  match event {
    :received => @vouchers_received
    :used => @vouchers_used
    :lapsed => @vouchers_lapsed
  }
}

pub spec fn town_vouchers(residents: [Resident], shop: Int, event: VoucherEvent) -> Int {
  residents.sum(resident => resident.wallet.count(shop, event))
}

pub spec fn holders(residents: [Resident], shop: Int) -> Int {
  residents.count(resident => resident.wallet.held.has(shop))
}

spec fn counts_vouchers(shops: [ShopWeek], residents: [Resident]) -> Bool {
  every id, shop in shops {
    shop.vouchers_held == holders(residents, id)
      and every event: VoucherEvent { shop.vouchers(event) == town_vouchers(residents, id, event) }
  }
}

pub fn sum_up(number: WeekNumber, town: Town, residents: [Resident]) -> Week {
  proved require every resident in residents {
    every trip in resident.trips { has_one_main_purpose(trip) }
  }

  claim result.number == number
  claim result.shops.size == town.shops.size and counts_visits(result.shops, residents)
  claim result.shop_types.size == town.shop_types.size and counts_households(result, residents)

  var shops = List.filled(town.shops.size, ShopWeek {})
  var shop_types = List.filled(town.shop_types.size, ShopTypeWeek {})
  for at, resident in residents {
    invariant shops.size == town.shops.size and counts_visits(shops, residents[..at])
    invariant counts_missed(shops, residents[..at])
    invariant counts_knowers(shops, residents[..at])
    invariant counts_learners(shops, residents[..at])
    invariant counts_vouchers(shops, residents[..at])
    invariant counts_errands(shop_types, residents[..at])

    for done, trip in resident.trips {
      invariant every id, shop in shops {
        shop.adds_up() and every kind: Kind {
          shop.counted(kind)
            == town_visits(residents[..at], id, kind)
              + household_visits(resident.trips[..done], id, kind)
        }
      }

      count_visits(edit shops, trip)
    }

    count_missed(edit shops, resident.missed)
    count_known_shops(edit shops, resident.habits)
    count_learners(edit shops, resident.learned)
    count_vouchers(edit shops, resident.wallet)
    count_errands(edit shop_types, resident.backlog)
  }

  Week {
    number,
    shops,
    shop_types,
    trips: residents.sum(resident => resident.trips.size),
    waiting_errands: residents.sum(resident => resident.backlog.waiting.size),
  }
}

fn count_errands(edit shop_types: [ShopTypeWeek], backlog: Backlog) {
  claim every id, shop_type in shop_types {
    was = (old shop_types)[id]
    shop_type.waiting_errands == was.waiting_errands + backlog.waiting_for(id)
      and shop_type.held_back_errands == was.held_back_errands + (backlog.held_back.get(id) else 0)
  }

  for errand in backlog.waiting { shop_types[errand.shop_type].waiting_errands += 1 }
  for id, count in backlog.held_back { shop_types[id].held_back_errands += count }
}

fn count_missed(edit shops: [ShopWeek], missed: Missed) {
  claim every id, shop in shops {
    shop.missed_second_visits == (old shops)[id].missed_second_visits + missed.values().count_of(id)
  }

  for rival in missed.values() { shops[rival].missed_second_visits += 1 }
}

fn count_known_shops(edit shops: [ShopWeek], habits: Habits) {
  claim every id, shop in shops {
    shop.known_by == (old shops)[id].known_by + Int(habits.strengths.has(id))
  }

  for known, _ in habits.strengths {
    invariant every id, shop in shops {
      shop.known_by
        == (old shops)[id].known_by + Int(habits.strengths.has(id) and not _rest.has(id))
    }

    shops[known].known_by += 1
  }
}

fn count_learners(edit shops: [ShopWeek], learned: Map<ShopId, Source>) {
  claim every id, shop in shops {
    every source: Source {
      shop.learners(source) == (old shops)[id].learners(source) + Int(learned.get(id) == source)
    }
  }

  for known, how in learned {
    invariant every id, shop in shops {
      every source: Source {
        shop.learners(source)
          == (old shops)[id].learners(source) + Int(learned.get(id) == source and not _rest.has(id))
      }
    }

    match how {
      :travel => shops[known].learned_by_travel += 1
      :neighbors => shops[known].learned_from_neighbors += 1
      :mail => shops[known].learned_by_mail += 1
    }
  }
}

fn count_vouchers(edit shops: [ShopWeek], wallet: Wallet) {
  claim every id, shop in shops {
    was = (old shops)[id]
    shop.vouchers_held == was.vouchers_held + Int(wallet.held.has(id))
      and every event: VoucherEvent {
        shop.vouchers(event) == was.vouchers(event) + wallet.count(id, event)
      }
  }

  for held, _ in wallet.held {
    invariant every id, shop in shops {
      shop.vouchers_held
        == (old shops)[id].vouchers_held + Int(wallet.held.has(id) and not _rest.has(id))
    }

    shops[held].vouchers_held += 1
  }

  for at, (issuer, happened) in wallet.events {
    invariant every id, shop in shops {
      every event: VoucherEvent {
        shop.vouchers(event) - (old shops)[id].vouchers(event)
          == wallet.events[..at].count(each => each.0 == id and each.1 == event)
      }
    }

    match happened {
      :received => shops[issuer].vouchers_received += 1
      :used => shops[issuer].vouchers_used += 1
      :lapsed => shops[issuer].vouchers_lapsed += 1
    }
  }
}

fn count_visits(edit shops: [ShopWeek], trip: Trip) {
  proved require has_one_main_purpose(trip)
  claim adds_visits(old shops, trip.visits, trip, shops)

  main_shop = trip.main_visit().shop
  for at, visit in trip.visits {
    invariant adds_visits(old shops, trip.visits[..at], trip, shops)

    shops[visit.shop].count(visit, main_shop)
  }
}

spec fn adds_visits(before: [ShopWeek], visits: [Visit], trip: Trip, after: [ShopWeek]) -> Bool {
  after.size == before.size and every id, shop in after {
    (if before[id].adds_up() { shop.adds_up() }) and every kind: Kind {
      shop.counted(kind) == before[id].counted(kind) + visits_to(visits, trip, id, kind)
    }
  }
}

fn ShopWeek.count(edit self, visit: Visit, main_shop: ShopId) {
  claim if (old self).adds_up() { @adds_up() }
  claim every kind: Kind {
    @counted(kind) - (old self).counted(kind) == Int(match kind {
      :made_for(reason) => visit.reason == reason
      :wasted => visit.outcome is :wasted
      :drawn_by(shop) => visit.reason is :drawn and shop == main_shop
    })
  }

  @visits += 1
  if visit.outcome is :wasted { @wasted_visits += 1 }
  match visit.reason {
    :main_purpose => @main_visits += 1
    :own_choice => @own_choice_visits += 1
    :drawn => {
      @drawn_visits += 1
      @drawn_by[main_shop] = (@drawn_by.get(main_shop) else 0) + 1
    }
  }
}
