// The terms in which claims say what a week does to a household, and one lemma about them. None of
// this runs.

part of resident

// It's as the caller described it, and has had no errands or trips yet.
pub spec fn Resident.is_new(self, household: Household, luck: Luck) -> Bool {
  @household == household
    and @habits.are(household.habits)
    and @backlog.waiting.is_empty()
    and @backlog.next_id == 0
    and @trips.is_empty()
    and @wallet.held.is_empty()
    and @mailbox.is_empty()
    and @luck == luck
}

// Each trip has one main purpose and goes only to open shops that it knew, and they all fit in its
// allowance.
pub spec fn makes_lawful_trips(town: Town, before: Resident, after: Resident) -> Bool {
  (every trip in after.trips {
    rules.is_to_open_known_shops(trip, town, before.habits) and rules.has_one_main_purpose(trip)
  }) and rules.total_seconds(after.trips) <= before.household.allowance_seconds
}

// What the caller said of it is unchanged, and so is its luck.
pub spec fn is_same_household(before: Resident, after: Resident) -> Bool {
  after.household == before.household and after.luck == before.luck
}

// The week's errands came up, whichever shops were open, and each waits unless it was satisfied.
pub spec fn errands_come_up_and_wait(world: World, before: Resident, after: Resident) -> Bool {
  builds_up(
    before.backlog, after.planned_for, world.town.shop_types, before.household.errands_per_year,
    world.week, before.luck,
  ) and rules.leaves_the_rest_waiting(after.planned_for, after.trips, after.backlog)
}

// For each type, the errands that fell equal the good visits, plus those held back, plus the change
// in those waiting.
pub spec fn errand_counts_add_up(week: Int, before: Resident, after: Resident) -> Bool {
  opaque

  every id, per_year in before.household.errands_per_year {
    after.backlog.held_back.get(id) is some(held_back)
      and errands_in(week, id, per_year, before.luck)
        == good_visits(after.trips, id)
          + held_back
          + after.backlog.waiting_for(id)
          - before.backlog.waiting_for(id)
  }
}

// Each trip's time is that of its whole route.
pub spec fn Resident.has_timed_trips(self, world: World) -> Bool {
  opaque

  world.drive_times.find_around(@household) is some(around)
    and every trip in @trips { trip.is_timed(world.town, around) }
}

// It knows a shop if it did before, or if this week's commute and trips showed it, its neighbors
// told of it, or a letter did. The first of those gets the credit.
pub spec fn learns_of(
  shop: ShopId,
  world: World,
  is_told: Bool,
  before: Resident,
  after: Resident,
) -> Bool {
  opaque

  around = world.drive_times.find_around(after.household) else return false
  outings = Outings {
    town: world.town,
    around,
    commute: after.household.commute,
    trips: after.trips,
  }

  is_known = before.habits.strengths.has(shop)
  source: Source? = if is_known or shop >= world.town.shops.size {
    none
  } else if outings.show_shop(shop, world.behavior, world.week, after.luck) {
    :travel
  } else if is_told {
    :neighbors
  } else if any letter in before.mailbox { letter.shop == shop } {
    :mail
  } else {
    none
  }

  after.learned.get(shop) == source
    and after.habits.strengths.has(shop) == (is_known or source is not none)
}

// Whether its neighbors tell it of a shop, given the households and the customers at its junction.
pub spec fn Resident.hears_of(
  self,
  shop: ShopId,
  world: World,
  households: Int,
  customers: Int,
) -> Bool {
  word_spreads(households - 1, customers, shop, world.behavior.talk_chance, world.week, @luck)
}

pub spec fn Resident.hears_in(self, talk: Talk, shop: ShopId, world: World) -> Bool {
  home = @household.home
  @hears_of(shop, world, talk.households_at(home), talk.customers_at(home, shop))
}

// Its vouchers followed from the week's trips, and from the letters that were on their way.
pub spec fn keeps_vouchers(week: WeekNumber, before: Resident, after: Resident) -> Bool {
  every shop: ShopId {
    accounts_for_vouchers(shop, week, after.trips, before.mailbox, before.wallet, after.wallet)
  }
}

// Its vouchers for this shop add up, and it counts as a learner just if it has come to know it.
pub spec fn balances_launch(shop: ShopId, before: Resident, after: Resident) -> Bool {
  balances(shop, before.wallet, after.wallet)
    and Int(after.learned.has(shop))
      == Int(after.habits.strengths.has(shop)) - Int(before.habits.strengths.has(shop))
}

// It went out for the errands that were due, while it had the time, each time to its best shop. It
// kept to that plan, apart from trying next door.
pub spec fn plans_well(world: World, before: Resident, after: Resident) -> Bool {
  opaque

  around = world.drive_times.find_around(before.household) else return false
  planner = Planner {
    town: world.town,
    behavior: world.behavior,
    household: before.household,
    around,
    habits: before.habits,
    wallet: before.wallet,
    backlog: after.planned_for,
    week: world.week,
    luck: before.luck,
  }

  planner.leads_well(after.planned)
    and planner.tries_due_errands(after.planned_for.waiting, after.planned)
    and planner.misses_no_stop(after.planned_for.waiting, after.planned)
    and planner.follows_plan(after.planned, after.trips, after.missed)
}

// The end of a week leaves its errands and trips alone, and the strength of every habit.
pub spec fn changes_only_news_and_vouchers(lived: Resident, after: Resident) -> Bool {
  identical(after, Resident {
    ..lived,
    habits: after.habits,
    wallet: after.wallet,
    learned: after.learned,
    mailbox: after.mailbox,
  }) and every shop: ShopId { after.habits.toward(shop) == lived.habits.toward(shop) }
}

// So what was true once its trips were made still is.
pub proof fn ending_undoes_nothing(
  world: World,
  before: Resident,
  lived: Resident,
  after: Resident,
) {
  require changes_only_news_and_vouchers(lived, after)
  claim if plans_well(world, before, lived) { plans_well(world, before, after) }
  claim if lived.has_timed_trips(world) { after.has_timed_trips(world) }
  claim if follow_visits(before.habits, lived.habits, lived.trips, world.town.shops) {
    follow_visits(before.habits, after.habits, after.trips, world.town.shops)
  }
}

// It has one more letter if it reads this mailing, and all else is as it was.
pub spec fn is_sent(mailing: Mailing, week: WeekNumber, before: Resident, after: Resident) -> Bool {
  opaque

  letter = Letter { shop: mailing.shop, voucher: mailing.voucher }
  is_read = reads_mail(before.luck, week, mailing.read_chance)
  after.mailbox == (if is_read { before.mailbox + [letter] } else { before.mailbox })
    and identical(after, Resident { ..before, mailbox: after.mailbox })
}
