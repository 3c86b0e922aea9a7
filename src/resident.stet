// A household as it changes from week to week.

import ./attribution { mark_drawn_visits }
import ./awareness { Source, Travels }
import ./backlog { Backlog, Errand, WeekNumber, builds_up, errands_in }
import ./balance { good_visits, good_visits_settle_errands }
import ./contacts { Outings }
import ./habits { Habits, follow_visits }
import ./luck { Luck }
import ./mail { Letter, Mailing, reads_mail }
import ./planner { Missed, Planner, credit_changes_no_plan, second_visits_keep_rules }
import ./roads { DriveTimes }
import ./rules
import ./talk { Talk, word_spreads }
import ./town { Behavior, Household, ShopId, Town }
import ./trips { Trip }
import ./vouchers { Wallet, accounts_for_vouchers, balances }

// All that a week depends on, apart from the household itself.
pub data World { town: Town, behavior: Behavior, drive_times: DriveTimes, week: WeekNumber }

pub type Resident {
  pub readonly household: Household,
  pub readonly backlog: Backlog,
  pub readonly habits: Habits,
  pub readonly wallet: Wallet,
  // The trips of the latest week.
  pub readonly trips: List<Trip>,
  // The second visits that it had no time for in the latest week.
  pub readonly missed: Missed,
  // The shops that it learned of in the latest week, and how.
  pub readonly learned: Map<ShopId, Source>,
  // The letters that it will read at the end of the next week, in the order sent.
  pub readonly mailbox: List<Letter>,
  luck: Luck,
  // What the latest trips were planned for: the backlog once that week's errands had come up.
  planned_for: ProofOnly<Backlog>,
  // The latest trips as they were planned and marked, before any second visits.
  planned: ProofOnly<List<Trip>>,
}

pub fn Resident.new(household: Household, luck: Luck) -> Resident {
  Resident {
    household,
    backlog: Backlog.new(),
    habits: Habits.new(household.habits),
    wallet: Wallet.new(),
    trips: [],
    missed: Missed(),
    learned: Map(),
    mailbox: [],
    luck,
    planned_for: proof_only(Backlog.new()),
    planned: proof_only([]),
  }
}

// It's as the caller described it, and has had no errands or trips yet.
pub spec fn Resident.is_new(self, household: Household, luck: Luck) -> Bool {
  @household == household
    and @habits.are(household.habits)
    and @backlog.waiting.is_empty()
    and @backlog.next_id == 0
    and @trips.is_empty()
    and @wallet.held.is_empty()
    and @mailbox.is_empty()
    and @luck == luck
}

// A week that took the household from `before` to `after` kept the rules.
pub spec fn keeps_rules(town: Town, before: Resident, after: Resident) -> Bool {
  (every trip in after.trips {
    rules.is_to_open_known_shops(trip, town, before.habits) and rules.has_one_main_purpose(trip)
  })
    and rules.total_seconds(after.trips) <= before.household.allowance_seconds
    and rules.satisfies_errands_once(before.backlog, after.trips, after.backlog)
    and after.household == before.household
    and after.luck == before.luck
}

// The week's errands came up, whichever shops were open, and each waits unless it was satisfied.
pub spec fn accounts_for_errands(world: World, before: Resident, after: Resident) -> Bool {
  builds_up(
    before.backlog, after.planned_for, world.town.shop_types, before.household.errands_per_year,
    world.week, before.luck,
  ) and rules.leaves_the_rest_waiting(after.planned_for, after.trips, after.backlog)
}

// For each type, the errands that fell equal the good visits, plus those held back, plus the change
// in those waiting.
pub spec fn balances_errands(week: Int, before: Resident, after: Resident) -> Bool {
  opaque

  every id, per_year in before.household.errands_per_year {
    after.backlog.held_back.get(id) is some(held_back)
      and errands_in(week, id, per_year, before.luck)
        == good_visits(after.trips, id)
          + held_back
          + after.backlog.waiting_for(id)
          - before.backlog.waiting_for(id)
  }
}

// Each trip's time is that of its whole route.
pub spec fn Resident.has_timed_trips(self, world: World) -> Bool {
  opaque

  world.drive_times.find_around(@household) is some(around)
    and every trip in @trips { trip.is_timed(world.town, around) }
}

// It knows a shop if it did before, or if this week's commute and trips showed it, its neighbors
// told of it, or a letter did. The first of those gets the credit.
pub spec fn learns_of(
  shop: ShopId,
  world: World,
  is_told: Bool,
  before: Resident,
  after: Resident,
) -> Bool {
  opaque

  around = world.drive_times.find_around(after.household) else return false
  outings = Outings {
    town: world.town,
    around,
    commute: after.household.commute,
    trips: after.trips,
  }

  is_known = before.habits.strengths.has(shop)
  source: Source? = if is_known or shop >= world.town.shops.size {
    none
  } else if outings.show_shop(shop, world.behavior, world.week, after.luck) {
    :travel
  } else if is_told {
    :neighbors
  } else if any letter in before.mailbox { letter.shop == shop } {
    :mail
  } else {
    none
  }

  after.learned.get(shop) == source
    and after.habits.strengths.has(shop) == (is_known or source is not none)
}

// Whether its neighbors tell it of a shop, given the households and the customers at its junction.
pub spec fn Resident.hears_of(
  self,
  shop: ShopId,
  world: World,
  households: Int,
  customers: Int,
) -> Bool {
  word_spreads(households - 1, customers, shop, world.behavior.talk_chance, world.week, @luck)
}

pub spec fn Resident.hears_in(self, talk: Talk, shop: ShopId, world: World) -> Bool {
  home = @household.home
  @hears_of(shop, world, talk.households_at(home), talk.customers_at(home, shop))
}

// Its vouchers followed from the week's trips, and from the letters that were on their way.
pub spec fn keeps_vouchers(week: WeekNumber, before: Resident, after: Resident) -> Bool {
  every shop: ShopId {
    accounts_for_vouchers(shop, week, after.trips, before.mailbox, before.wallet, after.wallet)
  }
}

// Its vouchers for this shop add up, and it counts as a learner just if it has come to know it.
pub spec fn balances_launch(shop: ShopId, before: Resident, after: Resident) -> Bool {
  balances(shop, before.wallet, after.wallet)
    and Int(after.learned.has(shop))
      == Int(after.habits.strengths.has(shop)) - Int(before.habits.strengths.has(shop))
}

// It went out for the errands that were due, while it had the time, each time to its best shop. It
// kept to that plan, apart from trying next door.
pub spec fn plans_well(world: World, before: Resident, after: Resident) -> Bool {
  opaque

  around = world.drive_times.find_around(before.household) else return false
  planner = Planner {
    town: world.town,
    behavior: world.behavior,
    household: before.household,
    around,
    habits: before.habits,
    wallet: before.wallet,
    backlog: after.planned_for,
    week: world.week,
    luck: before.luck,
  }

  planner.leads_well(after.planned)
    and planner.tries_due_errands(after.planned_for.waiting, after.planned)
    and planner.misses_no_stop(after.planned_for.waiting, after.planned)
    and planner.follows_plan(after.planned, after.trips, after.missed)
}

// The end of a week leaves its errands and trips alone, and the strength of every habit.
pub spec fn keeps_its_week(lived: Resident, after: Resident) -> Bool {
  identical(after, Resident {
    ..lived,
    habits: after.habits,
    wallet: after.wallet,
    learned: after.learned,
    mailbox: after.mailbox,
  }) and every shop: ShopId { after.habits.toward(shop) == lived.habits.toward(shop) }
}

// So what was true once its trips were made still is.
pub proof fn ending_undoes_nothing(
  world: World,
  before: Resident,
  lived: Resident,
  after: Resident,
) {
  require keeps_its_week(lived, after)
  claim if plans_well(world, before, lived) { plans_well(world, before, after) }
  claim if lived.has_timed_trips(world) { after.has_timed_trips(world) }
  claim if follow_visits(before.habits, lived.habits, lived.trips, world.town.shops) {
    follow_visits(before.habits, after.habits, after.trips, world.town.shops)
  }
}

// It has one more letter if it reads this mailing, and all else is as it was.
pub spec fn is_sent(mailing: Mailing, week: WeekNumber, before: Resident, after: Resident) -> Bool {
  opaque

  letter = Letter { shop: mailing.shop, voucher: mailing.voucher }
  is_read = reads_mail(before.luck, week, mailing.read_chance)
  after.mailbox == (if is_read { before.mailbox + [letter] } else { before.mailbox })
    and identical(after, Resident { ..before, mailbox: after.mailbox })
}

// Sends it a copy that arrives at the end of this week. One that it won't read needn't be kept.
pub fn Resident.send(edit self, mailing: Mailing, week: WeekNumber) {
  claim is_sent(mailing, week, old self, self)

  if not mailing.is_read(week, @luck) { return }
  @mailbox.push(Letter { shop: mailing.shop, voucher: mailing.voucher })
}

// Makes the week's trips. What it learns has to wait for `end_week`, when its neighbors have too.
pub fn Resident.live_week(edit self, world: World) {
  claim keeps_rules(world.town, old self, self)
  claim rules.tries_again_only_next_door(@trips, world.town, world.behavior)
  claim accounts_for_errands(world, old self, self)
  claim balances_errands(world.week, old self, self)
  claim follow_visits(old @habits, @habits, @trips, world.town.shops)
  claim every shop: ShopId {
    @habits.strengths.has(shop) == (old @habits).strengths.has(shop)
  }

  claim plans_well(world, old self, self)
  claim @has_timed_trips(world)

  @backlog.build_up(world.town.shop_types, @household.errands_per_year, world.week, @luck)
  @planned_for = proof_only(@backlog)
  planner = Planner {
    town: world.town,
    behavior: world.behavior,
    household: @household,
    around: world.drive_times.around(@household),
    habits: @habits,
    wallet: @wallet,
    backlog: @backlog,
    week: world.week,
    luck: @luck,
  }

  @trips = planner.make_trips(@backlog.waiting)
  spec planned = @trips
  mark_drawn_visits(edit @trips, planner, @backlog.waiting)
  proof credit_changes_no_plan(planner, @backlog.waiting, planned, @trips)
  @planned = proof_only(@trips)
  @missed = planner.try_next_door(edit @trips)
  proof second_visits_keep_rules(planner, @backlog.waiting, @planned, @trips, @missed)
  @backlog.settle(satisfied_errands(@trips))
  proof good_visits_settle_errands(@planned_for, @trips, @backlog)
  @habits.remember_trips(@trips, world.town.shops, world.behavior)
}

// Learns of new shops, and sees to its vouchers and its mail.
pub fn Resident.end_week(edit self, world: World, talk: Talk) {
  claim every shop: ShopId {
    learns_of(shop, world, @hears_in(talk, shop, world), old self, self)
  }

  claim keeps_vouchers(world.week, old self, self)
  claim every shop: ShopId { balances_launch(shop, old self, self) }
  claim @wallet.is_valid_in(world.week + 1)
  claim keeps_its_week(old self, self)
  claim @mailbox.is_empty()

  @learn_of_shops(world, talk)
  @wallet.end_week(world.week, @trips, @mailbox)
  @mailbox = []
}

// One pass covers every source, so that a week's new shops are known in the town's order.
fn Resident.learn_of_shops(edit self, world: World, talk: Talk) {
  claim every shop: ShopId {
    learns_of(shop, world, @hears_in(talk, shop, world), old self, self)
  }

  claim every shop: ShopId { @habits.toward(shop) == (old @habits).toward(shop) }

  around = world.drive_times.around(@household)
  travels = Travels.new(world.town, around, @household.commute, @trips)
  mailed = Set.of(@mailbox.map(letter => letter.shop))

  // Most weeks have neither, and looking up each unknown shop in both would slow them down.
  has_talk = world.behavior.talk_chance > 0
  has_mail = not mailed.is_empty()
  @learned = Map()
  for id in 0..world.town.shops.size {
    invariant every shop: ShopId {
      if shop < id {
        learns_of(shop, world, @hears_in(talk, shop, world), old self, self)
      } else {
        @habits.strengths.has(shop) == (old @habits).strengths.has(shop) and not @learned.has(shop)
      }
    }

    if @habits.knows(id) { continue }
    source: Source = if travels.notices(world.town, world.behavior, id, world.week, @luck) {
      :travel
    } else if has_talk
        and talk.reaches(@household.home, id, world.behavior.talk_chance, world.week, @luck) {
      :neighbors
    } else if has_mail and mailed.has(id) {
      :mail
    } else {
      continue
    }

    @habits.learn_of(id)
    @learned[id] = source
  }
}

fn satisfied_errands(trips: [Trip]) -> List<Errand> {
  claim every errand: Errand { result.has(errand) == rules.is_satisfied(errand, trips) }

  var errands = List<Errand>()
  for trip in trips {
    for visit in trip.visits {
      if visit.outcome is :good { errands.push(visit.errand) }
    }
  }

  errands
}
