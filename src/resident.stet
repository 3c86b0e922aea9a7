// A household as it changes from week to week.

import ./attribution { mark_drawn_visits }
import ./awareness { Source, Travels }
import ./backlog { Backlog, Errand, WeekNumber, builds_up, errands_in }
import ./balance { good_visits, good_visits_settle_errands }
import ./contacts { Outings }
import ./habits { Habits, follow_visits }
import ./luck { Luck }
import ./mail { Letter, Mailing }
import ./planner { Planner, credit_changes_no_plan }
import ./roads { DriveTimes }
import ./rules
import ./talk { Talk }
import ./town { Behavior, Household, ShopId, Town }
import ./trips { Trip }
import ./vouchers { Wallet }

// All that a week depends on, apart from the household itself.
pub data World { town: Town, behavior: Behavior, drive_times: DriveTimes, week: WeekNumber }

pub type Resident {
  pub readonly household: Household,
  pub readonly backlog: Backlog,
  pub readonly habits: Habits,
  pub readonly wallet: Wallet,
  // The trips of the latest week.
  pub readonly trips: List<Trip>,
  // The shops that it learned of in the latest week, and how.
  pub readonly learned: Map<ShopId, Source>,
  // The letters that it will read at the end of the next week, in the order sent.
  mailbox: List<Letter>,
  luck: Luck,
  // What the latest trips were planned for: the backlog once that week's errands had come up.
  planned_for: ProofOnly<Backlog>,
}

pub fn Resident.new(household: Household, luck: Luck) -> Resident {
  Resident {
    household,
    backlog: Backlog.new(),
    habits: Habits.new(household.habits),
    wallet: Wallet.new(),
    trips: [],
    learned: Map(),
    mailbox: [],
    luck,
    planned_for: proof_only(Backlog.new()),
  }
}

// It's as the caller described it, and has had no errands or trips yet.
pub spec fn Resident.is_new(self, household: Household, luck: Luck) -> Bool {
  @household == household
    and @habits.are(household.habits)
    and @backlog.waiting.is_empty()
    and @backlog.next_id == 0
    and @trips.is_empty()
    and @luck == luck
}

// A week that took the household from `before` to `after` kept the rules.
pub spec fn keeps_rules(town: Town, before: Resident, after: Resident) -> Bool {
  (every trip in after.trips {
    rules.is_to_open_known_shops(trip, town, before.habits) and rules.has_one_main_purpose(trip)
  })
    and rules.total_seconds(after.trips) <= before.household.allowance_seconds
    and rules.satisfies_errands_once(before.backlog, after.trips, after.backlog)
    and rules.keeps_unmet_errands(before.backlog, after.trips, after.backlog)
    and after.household == before.household
    and after.luck == before.luck
}

// The week's errands came up, whichever shops were open, and each waits unless it was satisfied.
pub spec fn accounts_for_errands(world: World, before: Resident, after: Resident) -> Bool {
  builds_up(
    before.backlog, after.planned_for, world.town.shop_types, before.household.errands_per_year,
    world.week, before.luck,
  ) and rules.leaves_the_rest_waiting(after.planned_for, after.trips, after.backlog)
}

// For each type, the errands that fell equal the good visits, plus those held back, plus the change
// in those waiting.
pub spec fn balances_errands(week: Int, before: Resident, after: Resident) -> Bool {
  opaque

  every id, per_year in before.household.errands_per_year {
    after.backlog.held_back.get(id) is some(held_back)
      and errands_in(week, id, per_year, before.luck)
        == good_visits(after.trips, id)
          + held_back
          + after.backlog.waiting_for(id)
          - before.backlog.waiting_for(id)
  }
}

// Each trip's time is that of its whole route.
pub spec fn Resident.has_timed_trips(self, world: World) -> Bool {
  world.drive_times.find_around(@household) is some(around)
    and every trip in @trips { trip.is_timed(world.town, around) }
}

// It knows the shops that it knew, those that this week's commute and trips showed it, and no
// others.
pub spec fn learns_by_travel(world: World, before: Resident, after: Resident) -> Bool {
  opaque

  around = world.drive_times.find_around(after.household) else return false
  outings = Outings {
    town: world.town,
    around,
    commute: after.household.commute,
    trips: after.trips,
  }

  every shop: ShopId {
    after.habits.strengths.has(shop)
      == (before.habits.strengths.has(shop)
        or outings.show_shop(shop, world.behavior, world.week, after.luck))
  }
}

// It went out for the errands that were due, while it had the time, each time to its best shop.
pub spec fn plans_well(world: World, before: Resident, after: Resident) -> Bool {
  around = world.drive_times.find_around(before.household) else return false
  planner = Planner {
    town: world.town,
    behavior: world.behavior,
    household: before.household,
    around,
    habits: before.habits,
    wallet: before.wallet,
    backlog: after.planned_for,
    week: world.week,
    luck: before.luck,
  }

  planner.leads_well(after.trips)
    and planner.tries_due_errands(after.planned_for.waiting, after.trips)
    and planner.misses_no_stop(after.planned_for.waiting, after.trips)
}

// Sends it a copy that arrives at the end of this week. One that it won't read needn't be kept.
pub fn Resident.send(edit self, mailing: Mailing, week: WeekNumber) {
  if not mailing.is_read(week, @luck) { return }
  @mailbox.push(Letter { shop: mailing.shop, voucher: mailing.voucher })
}

// Makes the week's trips. What it learns has to wait for `end_week`, when its neighbors have too.
pub fn Resident.live_week(edit self, world: World) {
  claim keeps_rules(world.town, old self, self)
  claim accounts_for_errands(world, old self, self)
  claim balances_errands(world.week, old self, self)
  claim follow_visits(old @habits, @habits, @trips, world.town.shops)
  claim plans_well(world, old self, self)
  claim @has_timed_trips(world)

  @backlog.build_up(world.town.shop_types, @household.errands_per_year, world.week, @luck)
  @planned_for = proof_only(@backlog)
  planner = Planner {
    town: world.town,
    behavior: world.behavior,
    household: @household,
    around: world.drive_times.around(@household),
    habits: @habits,
    wallet: @wallet,
    backlog: @backlog,
    week: world.week,
    luck: @luck,
  }

  @trips = planner.make_trips(@backlog.waiting)
  spec planned = @trips
  mark_drawn_visits(edit @trips, planner, @backlog.waiting)
  proof credit_changes_no_plan(planner, @backlog.waiting, planned, @trips)
  @backlog.settle(satisfied_errands(@trips))
  proof good_visits_settle_errands(@planned_for, @trips, @backlog)
  @habits.remember_trips(@trips, world.town.shops, world.behavior)
}

// Learns of new shops, and sees to its vouchers and its mail.
pub fn Resident.end_week(edit self, world: World, talk: Talk) {
  @learn_of_shops(world, talk)
  @wallet.end_week(world.week, @trips, @mailbox)
  @mailbox = []
}

// One pass covers every source, so that a week's new shops are known in the town's order.
fn Resident.learn_of_shops(edit self, world: World, talk: Talk) {
  claim learns_by_travel(world, old self, self)
  claim every shop: ShopId { @habits.toward(shop) == (old @habits).toward(shop) }

  around = world.drive_times.around(@household)
  travels = Travels.new(world.town, around, @household.commute, @trips)
  mailed = Set.of(@mailbox.map(letter => letter.shop))
  spec outings = Outings { town: world.town, around, commute: @household.commute, trips: @trips }
  @learned = Map()
  for id in 0..world.town.shops.size {
    invariant every shop: ShopId {
      @habits.strengths.has(shop)
        == ((old @habits).strengths.has(shop)
          or (shop < id and outings.show_shop(shop, world.behavior, world.week, @luck)))
    }

    if @habits.knows(id) { continue }
    source: Source = if travels.notices(world.town, world.behavior, id, world.week, @luck) {
      :travel
    } else if talk.reaches(@household.home, id, world.behavior.talk_chance, world.week, @luck) {
      :neighbors
    } else if mailed.has(id) {
      :mail
    } else {
      continue
    }

    @habits.learn_of(id)
    @learned[id] = source
  }
}

fn satisfied_errands(trips: [Trip]) -> List<Errand> {
  claim every errand: Errand { result.has(errand) == rules.is_satisfied(errand, trips) }

  var errands = List<Errand>()
  for trip in trips {
    for visit in trip.visits {
      if visit.outcome is :good { errands.push(visit.errand) }
    }
  }

  errands
}
