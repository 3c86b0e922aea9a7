// A household as it changes from week to week.

part resident_terms

import ./attribution { mark_drawn_visits }
import ./awareness { Source, Travels }
import ./backlog { Backlog, Errand, WeekNumber, builds_up, errands_in }
import ./balance { good_visits, good_visits_settle_errands }
import ./contacts { Outings }
import ./habits { Habits, follow_visits }
import ./luck { Luck }
import ./mail { Letter, Mailing, reads_mail }
import ./planner { Missed, Planner, credit_changes_no_plan, second_visits_keep_rules }
import ./roads { DriveTimes }
import ./rules
import ./talk { Talk, word_spreads }
import ./town { Behavior, Household, ShopId, Town }
import ./trips { Trip }
import ./vouchers { Wallet, accounts_for_vouchers, balances }

// All that a week depends on, apart from the household itself.
pub data World { town: Town, behavior: Behavior, drive_times: DriveTimes, week: WeekNumber }

pub type Resident {
  pub readonly household: Household,
  pub readonly backlog: Backlog,
  pub readonly habits: Habits,
  pub readonly wallet: Wallet,
  // The trips of the latest week.
  pub readonly trips: List<Trip>,
  // The second visits that it had no time for in the latest week.
  pub readonly missed: Missed,
  // The shops that it learned of in the latest week, and how.
  pub readonly learned: Map<ShopId, Source>,
  // The letters that it will read at the end of the next week, in the order sent.
  pub readonly mailbox: List<Letter>,
  luck: Luck,
  // What the latest trips were planned for: the backlog once that week's errands had come up.
  planned_for: ProofOnly<Backlog>,
  // The latest trips as they were planned and marked, before any second visits.
  planned: ProofOnly<List<Trip>>,
}

pub fn Resident.new(household: Household, luck: Luck) -> Resident {
  Resident {
    household,
    backlog: Backlog.new(),
    habits: Habits.new(household.habits),
    wallet: Wallet.new(),
    trips: [],
    missed: Missed(),
    learned: Map(),
    mailbox: [],
    luck,
    planned_for: proof_only(Backlog.new()),
    planned: proof_only([]),
  }
}

// Makes the week's trips. What it learns has to wait for `end_week`, when its neighbors have too.
pub fn Resident.live_week(edit self, world: World) {
  claim is_same_household(old self, self), makes_lawful_trips(world.town, old self, self)
  claim rules.satisfies_errands_once(old @backlog, @trips, @backlog)
  claim rules.tries_again_only_next_door(@trips, world.town, world.behavior)
  claim errands_come_up_and_wait(world, old self, self)
  claim errand_counts_add_up(world.week, old self, self)
  claim follow_visits(old @habits, @habits, @trips, world.town.shops)
  claim every shop: ShopId {
    @habits.strengths.has(shop) == (old @habits).strengths.has(shop)
  }

  claim plans_well(world, old self, self)
  claim @has_timed_trips(world)

  @backlog.build_up(world.town.shop_types, @household.errands_per_year, world.week, @luck)
  @planned_for = proof_only(@backlog)
  planner = Planner {
    town: world.town,
    behavior: world.behavior,
    household: @household,
    around: world.drive_times.around(@household),
    habits: @habits,
    wallet: @wallet,
    backlog: @backlog,
    week: world.week,
    luck: @luck,
  }

  @trips = planner.make_trips(@backlog.waiting)
  spec planned = @trips
  mark_drawn_visits(edit @trips, planner, @backlog.waiting)
  proof credit_changes_no_plan(planner, @backlog.waiting, planned, @trips)
  @planned = proof_only(@trips)
  @missed = planner.try_next_door(edit @trips)
  proof second_visits_keep_rules(planner, @backlog.waiting, @planned, @trips, @missed)
  @backlog.settle(satisfied_errands(@trips))
  proof good_visits_settle_errands(@planned_for, @trips, @backlog)
  @habits.remember_trips(@trips, world.town.shops, world.behavior)
}

fn satisfied_errands(trips: [Trip]) -> List<Errand> {
  claim every errand: Errand { result.has(errand) == rules.is_satisfied(errand, trips) }

  var errands = List<Errand>()
  for trip in trips {
    for visit in trip.visits {
      if visit.outcome is :good { errands.push(visit.errand) }
    }
  }

  errands
}

// Learns of new shops, and sees to its vouchers and its mail.
pub fn Resident.end_week(edit self, world: World, talk: Talk) {
  claim every shop: ShopId {
    learns_of(shop, world, @hears_in(talk, shop, world), old self, self)
  }

  claim keeps_vouchers(world.week, old self, self)
  claim every shop: ShopId { balances_launch(shop, old self, self) }
  claim @wallet.is_valid_in(world.week + 1)
  claim changes_only_news_and_vouchers(old self, self)
  claim @mailbox.is_empty()

  @learn_of_shops(world, talk)
  @wallet.end_week(world.week, @trips, @mailbox)
  @mailbox = []
}

// One pass covers every source, so that a week's new shops are known in the town's order.
fn Resident.learn_of_shops(edit self, world: World, talk: Talk) {
  claim every shop: ShopId {
    learns_of(shop, world, @hears_in(talk, shop, world), old self, self)
  }

  claim every shop: ShopId { @habits.toward(shop) == (old @habits).toward(shop) }

  around = world.drive_times.around(@household)
  travels = Travels.new(world.town, around, @household.commute, @trips)
  mailed = Set.of(@mailbox.map(letter => letter.shop))

  // Most weeks have neither, and looking up each unknown shop in both would slow them down.
  has_talk = world.behavior.talk_chance > 0
  has_mail = not mailed.is_empty()
  @learned = Map()
  for id in 0..world.town.shops.size {
    invariant every shop: ShopId {
      if shop < id {
        learns_of(shop, world, @hears_in(talk, shop, world), old self, self)
      } else {
        @habits.strengths.has(shop) == (old @habits).strengths.has(shop) and not @learned.has(shop)
      }
    }

    if @habits.knows(id) { continue }
    source: Source = if travels.notices(world.town, world.behavior, id, world.week, @luck) {
      :travel
    } else if has_talk
        and talk.reaches(@household.home, id, world.behavior.talk_chance, world.week, @luck) {
      :neighbors
    } else if has_mail and mailed.has(id) {
      :mail
    } else {
      continue
    }

    @habits.learn_of(id)
    @learned[id] = source
  }
}

// Sends it a copy that arrives at the end of this week. One that it won't read needn't be kept.
pub fn Resident.send(edit self, mailing: Mailing, week: WeekNumber) {
  claim is_sent(mailing, week, old self, self)

  if not mailing.is_read(week, @luck) { return }
  @mailbox.push(Letter { shop: mailing.shop, voucher: mailing.voucher })
}
