// A slow, plain version of a household's week, which tries every route and times each from scratch.
// It shares only the data types and the dice with the library.

import /src/awareness { Source }
import /src/backlog { Errand }
import /src/luck { Luck }
import /src/mail { Mailing }
import /src/town { Behavior, Habit, Household, Town }
import /src/trips { Reason, Start, Trip, Visit }
import /src/vouchers { Voucher }

pub const junction_count = 7

// Floyd and Warshall's quickest drives, between junctions that are numbered from 0.
pub fn all_drives(town: Town) -> List<List<Int>> {
  var drives = List.filled(junction_count, List.filled(junction_count, 1_000_000_000))
  for at in 0..junction_count { drives[at][at] = 0 }
  for road in town.roads {
    drives[road.from][road.to] = min(drives[road.from][road.to], road.seconds)
    if road.is_one_way { continue }
    drives[road.to][road.from] = min(drives[road.to][road.from], road.seconds)
  }

  for via in 0..junction_count {
    for from in 0..junction_count {
      for to in 0..junction_count {
        drives[from][to] = min(drives[from][to], drives[from][via] + drives[via][to])
      }
    }
  }

  drives
}

pub data Model {
  town: Town,
  behavior: Behavior,
  drives: List<List<Int>>,
  household: Household,
  luck: Luck,
  habits: List<Habit>,
  week: Size = 0,
  next_id: Size = 0,
  waiting: List<Errand> = [],
  // The type of each errand that was held back this week.
  held_back: List<Size> = [],
  trips: List<Trip> = [],
  // The shop of each second visit that it had no time for this week.
  missed: List<Size> = [],
  // The mailings that list this household, and haven't arrived yet.
  mail: List<Mailing> = [],
  learned: List<(Size, Source)> = [],
  vouchers: List<Voucher> = [],
  // The vouchers that came and went this week.
  received: List<Voucher> = [],
  used: List<Voucher> = [],
  lapsed: List<Voucher> = [],
}

pub fn Model.live_week(edit self) {
  @raise_errands()
  @plan_trips()
  @trips = @trips.map(trip => @credited(trip))
  if @behavior.tries_next_door { @try_next_door() }
  for visit in @visits() {
    if visit.outcome is :good { @waiting.retain(errand => errand != visit.errand) }
    @update_habits(visit)
  }
}

// This comes once every household has lived its week.
pub fn Model.end_week(edit self, neighbors: [Model]) {
  @learn_of_shops(neighbors)
  @update_vouchers()
  @mail = []
  @week += 1
}

fn Model.mail_read(self) -> List<Mailing> {
  @mail.filter(mailing => @luck.about(:mail).of(@week).below(1000) < mailing.read_chance)
}

fn Model.good_shops(self) -> List<Size> {
  @visits().filter(visit => visit.outcome is :good).map(visit => visit.shop)
}

fn Model.shops_heard_of(self, neighbors: [Model]) -> List<Size> {
  neighbors.flat_map(neighbor => neighbor.good_shops()).filter(shop => {
    customers = neighbors.count(neighbor => neighbor.good_shops().has(shop))
    @luck.about(:talk).of(@week).of(shop).below(1000) < @behavior.talk_chance
      and @luck.about(:neighbor).of(@week).of(shop).below(neighbors.size) < customers
  })
}

fn Model.update_vouchers(edit self) {
  @used = @vouchers.filter(voucher => @good_shops().has(voucher.shop))
  @received = @mail_read().filter_map(mailing => mailing.voucher.map(offer => Voucher {
    shop: mailing.shop,
    worth_seconds: offer.worth_seconds,
    last_week: @week + offer.weeks,
  }))

  unused = @vouchers.filter(voucher => not @used.has(voucher)) + @received
  @vouchers = []
  @lapsed = []
  for at, voucher in unused {
    if voucher.last_week == @week or unused[at + 1..].any(newer => newer.shop == voucher.shop) {
      @lapsed.push(voucher)
    } else {
      @vouchers.push(voucher)
    }
  }
}

fn Model.learn_of_shops(edit self, neighbors: [Model]) {
  news = @noticed_shops().map(id => (id, Source.travel))
    + @shops_heard_of(neighbors).map(id => (id, Source.neighbors))
    + @mail_read().map(mailing => (mailing.shop, Source.mail))
  @learned = []
  for (shop, source) in news.sorted_by(each => each.0) {
    if @habits.any(habit => habit.shop == shop) { continue }
    @habits.push(Habit { shop, strength: 0 })
    @learned.push((shop, source))
  }
}

// Opens the shops in a copy of the household's world, a pull at a time from the most to the least.
// Each time, a fresh plan is taken if it tries every due errand that the last plan did. Otherwise
// the new shops' errands are fitted around that one.
fn Model.plan_trips(edit self) {
  var other = Model { ..self, trips: [] }
  pulls = Set.of(@town.shop_types.map(shop_type => shop_type.pull)).keys().sorted()
  for pull in pulls.reversed() {
    for id, edit shop in other.town.shops {
      shop.is_open = @town.shops[id].is_open and @town.shop_types[shop.shop_type].pull >= pull
    }

    var fresh = Model { ..other, trips: [] }
    fresh.add_trips()
    if fresh.untried().any(errand => @is_due(errand) and not other.untried().has(errand)) {
      other.add_stops_with(pull)
      other.add_trips()
    } else {
      other = fresh
    }
  }

  @trips = other.trips
}

fn Model.is_due(self, errand: Errand) -> Bool {
  shop_type = @town.shop_types[errand.shop_type]
  shop_type.pull > 0 and errand.raised_week + shop_type.patience_weeks <= @week
}

fn Model.untried(self) -> List<Errand> {
  tried = @visits().map(visit => visit.errand)
  @waiting
    .filter(errand => not tried.has(errand))
    .sorted_by(
      errand => (255 - @town.shop_types[errand.shop_type].pull, errand.shop_type, errand.id)
    )
}

fn Model.add_stops_with(edit self, pull: u8) {
  for at in 0..@trips.size {
    offered = @untried().filter(errand => @town.shop_types[errand.shop_type].pull == pull)
    @trips[at] = @with_side_stops(@trips[at], at, offered, @trips[..at] + @trips[at + 1..])
  }
}

fn Model.add_trips(edit self) {
  while @untried().first_where(errand => @can_lead(errand)) is some(main) {
    own_trip = @alone(main, @trips.size, @trips) else panic("it can lead a trip")
    @trips = @with_stop(main, own_trip) else (@trips + [@chain(main, own_trip)])
  }

  while @untried().filter_map(errand => @with_late_stop(errand)).first() is some(trips) {
    @trips = trips
  }
}

fn Model.with_late_stop(self, errand: Errand) -> List<Trip>? {
  if @is_due(errand) { @with_stop(errand, none) } else { none }
}

// The week's trips with this errand on the first that has room for it, and that suits it as well as
// any trip of its own.
fn Model.with_stop(self, errand: Errand, own_trip: Option?) -> List<Trip>? {
  for at, trip in @trips {
    if trip.visits.any(visit => visit.errand.shop_type == errand.shop_type) { continue }
    others = @trips[..at] + @trips[at + 1..]
    side = @side_stop(trip, errand, others) else continue
    if own_trip is some(option) and option.score > side.score { continue }
    alone = best(@options(Trip { ..trip, visits: [], seconds: 0 }, errand, others))
    reason: Reason = if alone?.shop == side.shop { :own_choice } else { :drawn }
    return @trips[..at] + [@extended(trip, side.leg, side.shop, errand, reason)] + @trips[at + 1..]
  }

  none
}

// Closes the main shop in a copy of the household's world, and sees which side stops survive.
fn Model.credited(self, take trip: Trip) -> Trip {
  var other = copy self
  for visit in trip.visits {
    if visit.reason is :main_purpose { other.town.shops[visit.shop].is_open = false }
  }

  other.plan_trips()
  for edit visit in trip.visits {
    shops = other.visits().filter(each => each.errand == visit.errand).map(each => each.shop)
    can_wait =
      visit.errand.raised_week + @town.shop_types[visit.errand.shop_type].patience_weeks > @week
    survives = shops.has(visit.shop) or (shops.is_empty() and can_wait)
    if visit.reason is :own_choice and not survives { visit.reason = :drawn }
  }

  trip
}

// Takes the earliest wasted visit of most pull, until none is left, and tries every way to add its
// errand to its trip again.
fn Model.try_next_door(edit self) {
  @missed = []
  var left = @visits().filter(visit => visit.outcome is :wasted)
  while left.find_where(visit => left.all(other => @pull(other) <= @pull(visit))) is some(at) {
    wasted = left.remove(at)
    number = @trips.find_where(trip => trip.visits.has(wasted)) else panic("it's on a trip")
    trip = @trips[number]
    if @next_door(wasted, trip, @trips[..number] + @trips[number + 1..]) is some(rival) {
      @trips[number] = @extended(trip, rival.leg, rival.shop, wasted.errand, :drawn)
    } else if @with_ample_time().next_door(wasted, trip, []) is some(rival) {
      @missed.push(rival.shop)
    }
  }
}

fn Model.next_door(self, wasted: Visit, trip: Trip, others: [Trip]) -> Option? {
  best(@options(trip, wasted.errand, others).filter(option => {
    trip.visits.get(option.leg - 1) == wasted
      and option.shop != wasted.shop
      and @town.shops[option.shop].center == @town.shops[wasted.shop].center
  }))
}

fn Model.with_ample_time(self) -> Model {
  Model { ..self, household: Household { ..@household, allowance_seconds: 7 * 24 * 3600 } }
}

fn Model.pull(self, visit: Visit) -> u8 { @town.shop_types[visit.errand.shop_type].pull }

fn Model.visits(self) -> List<Visit> { @trips.flat_map(trip => trip.visits) }

fn Model.raise_errands(edit self) {
  @held_back = []
  for shop_type in 0..@town.shop_types.size {
    rate = Int(@household.errands_per_year[shop_type])
    head_start = @luck.about(:first_errand).of(shop_type).below(52)
    pile_weeks = Int(@town.shop_types[shop_type].patience_weeks) + 2
    for _ in (head_start + @week * rate) / 52..(head_start + (@week + 1) * rate) / 52 {
      if @waiting.count(errand => errand.shop_type == shop_type) * 52 < pile_weeks * rate {
        @waiting.push(Errand { id: @next_id, shop_type, raised_week: @week })
      } else {
        @held_back.push(shop_type)
      }

      @next_id += 1
    }
  }
}

fn Model.can_lead(self, errand: Errand) -> Bool {
  @is_due(errand) and @alone(errand, @trips.size, @trips) is not none
}

fn Model.chain(self, main: Errand, first: Option) -> Trip {
  trip = @extended(@empty_trip(@trips.size), first.leg, first.shop, main, :main_purpose)
  @with_side_stops(trip, @trips.size, @untried(), @trips)
}

// The week's trip with this number, once the oldest errand of each other type has been offered it.
fn Model.with_side_stops(
  self,
  take trip: Trip,
  number: Size,
  untried: [Errand],
  others: [Trip],
) -> Trip {
  for errand in untried {
    is_oldest =
      not untried.any(other => other.shop_type == errand.shop_type and other.id < errand.id)
    if trip.visits.any(visit => visit.errand.shop_type == errand.shop_type) or not is_oldest {
      continue
    }

    side = @side_stop(trip, errand, others) else continue
    later = @alone(errand, number + 1, others + [trip])
    if later is some(option) and option.score > side.score { continue }
    is_own_choice = @alone(errand, number, others)?.shop == side.shop
    trip =
      @extended(trip, side.leg, side.shop, errand, if is_own_choice { :own_choice } else { :drawn })
  }

  trip
}

data Option { shop: Size, leg: Size, detour: Int, score: Int }

fn best(options: [Option]) -> Option? { options.sorted_by(option => -option.score).first() }

fn Model.side_stop(self, trip: Trip, errand: Errand, others: [Trip]) -> Option? {
  best(@options(trip, errand, others).filter(option => option.detour <= @behavior.detour_seconds))
}

fn Model.alone(self, errand: Errand, number: Size, others: [Trip]) -> Option? {
  if @town.shop_types[errand.shop_type].pull == 0 { return none }
  best(@options(@empty_trip(number), errand, others))
}

fn Model.empty_trip(self, number: Size) -> Trip {
  start: Start = if number < (@household.commute?.errand_days else 0) { :work } else { :home }
  Trip { start, visits: [], seconds: 0 }
}

fn Model.options(self, trip: Trip, errand: Errand, others: [Trip]) -> List<Option> {
  var options = List<Option>()
  for habit in @habits {
    shop = @town.shops[habit.shop]
    if not shop.is_open or shop.shop_type != errand.shop_type { continue }
    whim = @luck.about(:whim).of(@week).of(errand.id).of(habit.shop).whim(@behavior.whim_seconds)
    appeal = shop.appeal_seconds + @voucher_worth(habit.shop, errand, trip)
    worth = appeal + @behavior.habit_seconds * habit.strength / 1000 + whim
    for leg in 0..=trip.visits.size {
      seconds = @extended(trip, leg, habit.shop, errand, :drawn).seconds
      if others.sum(each => each.seconds) + seconds > @household.allowance_seconds { continue }
      detour = seconds - trip.seconds - @town.shop_types[shop.shop_type].visit_seconds
      options.push(Option { shop: habit.shop, leg, detour, score: worth - detour })
    }
  }

  options
}

fn Model.voucher_worth(self, shop: Size, errand: Errand, trip: Trip) -> Int {
  if @waiting.any(other => other.shop_type == errand.shop_type and other.id < errand.id) {
    return 0
  }

  // A trip with no stops yet would be the errand's own, which has to wait until it's due.
  due = errand.raised_week + @town.shop_types[errand.shop_type].patience_weeks
  week = if trip.visits.is_empty() { max(@week, due) } else { @week }
  @vouchers
    .filter(voucher => voucher.shop == shop and week <= voucher.last_week)
    .sum(voucher => Int(voucher.worth_seconds))
}

fn Model.extended(
  self,
  take trip: Trip,
  leg: Size,
  shop: Size,
  errand: Errand,
  reason: Reason,
) -> Trip {
  roll = @luck.about(:outcome).of(@week).of(errand.id).of(shop).below(1000)
  is_wasted = roll >= @town.shops[shop].reliability
  trip.visits.insert(leg, Visit {
    shop,
    errand,
    reason,
    outcome: if is_wasted { :wasted } else { :good },
  })

  trip.seconds =
    trip.visits.sum(visit => Int(@town.shop_types[visit.errand.shop_type].visit_seconds))
  for drive in @drives_of(trip) {
    trip.seconds += @drives[drive.from][drive.to]
    if drive.parks is some(center) { trip.seconds += @town.centers[center].parking_seconds }
  }

  trip.seconds -= @drives[@origin(trip)][@household.home]
  trip
}

fn Model.origin(self, trip: Trip) -> Int {
  if trip.start is :work and @household.commute is some(commute) {
    commute.workplace
  } else {
    @household.home
  }
}

// A drive between junctions, with the centers that it leaves and parks at.
data Drive { from: Int, to: Int, leaves: Size? = none, parks: Size? = none }

fn Model.drives_of(self, trip: Trip) -> List<Drive> {
  var centers = trip.visits.map(visit => @town.shops[visit.shop].center)
  centers.dedup()
  var drives = List<Drive>(), from = @origin(trip), leaves: Size? = none
  for center in centers {
    drives.push(Drive { from, to: @town.centers[center].junction, leaves, parks: center })
    from = @town.centers[center].junction
    leaves = center
  }

  drives + [Drive { from, to: @household.home, leaves }]
}

fn Model.update_habits(edit self, visit: Visit) {
  kept = 1000 - @behavior.good_visit_gain
  for edit habit in @habits {
    if habit.shop == visit.shop and visit.outcome is :good {
      habit.strength = 1000 - (1000 - habit.strength) * kept / 1000
    } else if habit.shop == visit.shop {
      habit.strength = (1000 + habit.strength) * (1000 - @behavior.wasted_visit_loss) / 1000 - 1000
    } else if visit.outcome is :good
        and @town.shops[habit.shop].shop_type == visit.errand.shop_type {
      habit.strength = habit.strength * kept / 1000
    }
  }
}

fn Model.noticed_shops(self) -> List<Size> {
  var drives = @trips.flat_map(trip => @drives_of(trip)), noticed = List<Size>()
  if @household.commute is some(commute) {
    for day in 0..commute.days {
      drives.push(Drive { from: @household.home, to: commute.workplace })
      if day < commute.errand_days and day < @trips.size { continue }
      drives.push(Drive { from: commute.workplace, to: @household.home })
    }
  }

  for id, shop in @town.shops {
    if not shop.is_open { continue }
    center = @town.centers[shop.center]
    var is_noticed = false
    for stop in 0..drives.count(drive => drive.parks == shop.center) {
      is_noticed |= @luck.about(:on_foot)
        .of(@week)
        .of(id)
        .of(stop)
        .happens(@behavior.notice_on_foot)
    }

    for pass in 0..drives.count(drive => @passes(drive, shop.center)) {
      is_noticed |= @luck.about(:passing).of(@week).of(id).of(pass).happens(center.notice_passing)
    }

    if is_noticed { noticed.push(id) }
  }

  noticed
}

fn Model.passes(self, drive: Drive, id: Size) -> Bool {
  center = @town.centers[id]
  by_way_of = @drives[drive.from][center.junction] + @drives[center.junction][drive.to]
  drive.leaves != id
    and drive.parks != id
    and by_way_of <= @drives[drive.from][drive.to] + center.sight_seconds
}
