// Turns one household's waiting errands into a week's trips.

part good_plans, good_second_visits, most_pull_first, next_door

import ./backlog { Backlog, Errand, WeekNumber }
import ./habits { Habits }
import ./luck { Luck }
import ./roads { Surroundings }
import ./rules
import ./town { Behavior, Household, ShopId, ShopType, ShopTypeId, Strength, Town }
import ./trips { Reason, Start, Trip, Visit, seconds_inside, visit_seconds }
import ./vouchers { Wallet }

// What a household goes by as it plans a week.
pub data Planner {
  town: read Town,
  behavior: Behavior,
  household: read Household,
  around: Surroundings,
  habits: read Habits,
  wallet: read Wallet,
  // All that's waiting this week, even while only some of it is being planned.
  backlog: read Backlog,
  week: WeekNumber,
  luck: Luck,
  // A shop to plan without, as if it were closed.
  avoided: ShopId? = none,
}

// Each errand that's due leads a trip, if there's a shop for it and time to go, and others join it.
// An errand gets one try in a week, and one that's due never loses it to errands with less pull.
pub fn Planner.make_trips(self, waiting: [Errand]) -> List<Trip> {
  claim every trip in result { rules.is_to_open_known_shops(trip, @town, @habits) }
  claim every trip in result { rules.has_one_main_purpose(trip) }
  claim every trip in result {
    every visit in trip.visits { waiting.has(visit.errand) }
  }

  claim every trip in result { trip.is_timed(@town, @around) }
  claim rules.total_seconds(result) <= @household.allowance_seconds
  claim every id: Size { rules.tries(result, id) <= 1 }
  claim @leads_well(result), @tries_due_errands(waiting, result)
  claim @misses_no_stop(waiting, result)

  errands = @with_a_shop(waiting)
  plan = @plan(errands)
  prove every errand in waiting {
    if not errands.has(errand) { @is_seen_to(errand, plan.trips) }
  } by {
    prove @has_nowhere_to_go(errand, 0, @left_after(plan.trips[..0]))
  }

  plan.trips
}

// A week's trips so far, the ids of the errands that they try, and the time that they leave.
data Plan { trips: List<Trip>, tried: Set<Size>, seconds_left: Int }

// A first plan that misses a due errand is set against the week without the errands of least pull.
// That goes one call deeper for each different pull, of which there are at most 256.
fn Planner.plan(self, errands: [Errand]) -> Plan {
  claim @is_sound(errands, result)
  claim @tries_due_errands(errands, result.trips), @misses_no_stop(errands, result.trips)

  first = @first_plan(errands)
  if not @misses_one(errands, first) { return first }
  @reconcile(errands, first, @plan(@without_least(errands)))
}

// Plans a trip at a time, each with its side stops.
fn Planner.first_plan(self, errands: [Errand]) -> Plan {
  claim @is_sound(errands, result)
  claim @tries_due_errands(errands, result.trips), @misses_no_stop(errands, result.trips)

  var plan = Plan { trips: [], tried: Set(), seconds_left: @household.allowance_seconds }
  @add_trips(edit plan, errands)
  plan
}

// Whether the plan leaves one of these errands untried though it's due.
fn Planner.misses_one(self, errands: [Errand], plan: Plan) -> Bool {
  claim result != @tries_all_due(errands, plan)

  errands.any(errand => @is_due(errand) and not plan.tried.has(errand.id))
}

// Keeps the first plan, unless it misses a due errand that's tried in the plan without the errands
// of least pull. Then those errands only get the time that the other plan leaves.
fn Planner.reconcile(self, errands: [Errand], take first: Plan, take without: Plan) -> Plan {
  proved require @is_sound(errands, first), @is_sound(errands, without)
  proved require @tries_due_errands(errands, first.trips), @misses_no_stop(errands, first.trips)
  claim @is_sound(errands, result)
  claim @tries_due_errands(errands, result.trips), @misses_no_stop(errands, result.trips)
  claim @keeps_tries(errands, (old without).tried, result)

  if not @misses_one(errands.filter(errand => without.tried.has(errand.id)), first) { return first }

  @offer_trips(edit without, errands)
  @add_trips(edit without, errands)
  without
}

fn Planner.least_pull(self, errands: [Errand]) -> u8 {
  claim every errand in errands { result <= @pull_of(errand) }
  claim any errand in errands { result == @pull_of(errand) }

  errands.map(errand => @type_of(errand).pull).min() else panic("there are errands")
}

fn Planner.without_least(self, errands: [Errand]) -> List<Errand> {
  claim result == @with_pull_from(@least_pull(errands) + 1, errands)

  least = @least_pull(errands)
  errands.filter(errand => @type_of(errand).pull > least)
}

// Lets the errands of least pull join the trips that were planned without them, as side stops.
fn Planner.offer_trips(self, edit plan: Plan, errands: [Errand]) {
  proved require @is_sound(errands, plan)
  claim @is_sound(errands, plan)
  claim every id in old plan.tried { plan.tried.has(id) }

  least = @least_pull(errands)
  agenda = @agenda(errands.filter(errand => @type_of(errand).pull == least))
  for number in 0..plan.trips.size {
    invariant @is_sound(errands, plan)

    spec before = plan.trips
    edit trip = plan.trips[number]
    slot = Slot { number, seconds_left: plan.seconds_left + trip.seconds }
    @add_side_stops(edit trip, edit plan.tried, agenda, slot)
    plan.seconds_left = slot.seconds_left - trip.seconds
    proof one_longer_trip(self, before, plan.trips, number)
  }
}

// These errands in the order that they get their turns.
fn Planner.agenda(self, errands: [Errand]) -> List<Errand> {
  errands.sorted_by(errand => (-Int(@type_of(errand).pull), errand.shop_type))
}

// Adds a trip for each untried errand that's due, while there's time, and then the late stops. An
// errand joins an earlier trip instead if that suits it as well, since the trip that it passed up a
// stop for may have lost its time or its errand day.
fn Planner.add_trips(self, edit plan: Plan, errands: [Errand]) {
  proved require @is_sound(errands, plan)
  claim @is_sound(errands, plan)
  claim @tries_due_errands(errands, plan.trips), @misses_no_stop(errands, plan.trips)
  claim every id in old plan.tried { plan.tried.has(id) }

  agenda = @agenda(errands)
  for at, errand in agenda {
    invariant @is_sound(agenda, plan)

    // A later trip or stop never undoes an earlier errand's turn.
    invariant @tries_due_errands(agenda[..at], plan.trips)

    if plan.tried.has(errand.id) or not @is_due(errand) { continue }

    slot = Slot { number: plan.trips.size, seconds_left: plan.seconds_left }
    choice = @choose_alone(errand, slot) else continue
    if @find_stop(plan.trips, errand, plan.seconds_left, choice.score) is some(stop) {
      @add_late_stop(edit plan, agenda, stop)
      continue
    }

    var trip = @new_trip(plan, errand, choice)
    plan.tried.add(errand.id)
    @add_side_stops(edit trip, edit plan.tried, agenda, slot)

    prove @is_well_led(trip, plan.trips.size, plan.seconds_left)
    prove @is_seen_to(errand, plan.trips + [trip])
    proof one_more_trip(self, plan.trips, trip)
    plan.seconds_left -= trip.seconds
    plan.trips.push(trip)
  }

  @add_late_stops(edit plan, agenda)
}

// Starts the plan's next trip. Every trip begins here, so none is made where a side stop would do.
fn Planner.new_trip(self, plan: Plan, errand: Errand, choice: Choice) -> Trip {
  spec score = @score(@search_alone(errand, plan.trips.size, plan.seconds_left), choice.shop, 0)
  proved require every trip in plan.trips {
    @has_only_worse_stops(trip, errand, plan.seconds_left, score)
  }

  var trip =
    Trip.empty(@start_of(Slot { number: plan.trips.size, seconds_left: plan.seconds_left }))
  trip.add(@town, @around, choice.leg, @visit(choice.shop, errand, :main_purpose))
  trip
}

// A trip's place in the week: how many came before it, and the time that they left.
data Slot { number: Size, seconds_left: Int }

fn Planner.type_of(self, errand: Errand) -> ShopType { @town.shop_types[errand.shop_type] }

pub fn Planner.is_due(self, errand: Errand) -> Bool { errand.is_due(@type_of(errand), @week) }

// The errands for which the household knows an open shop, however far away.
fn Planner.with_a_shop(self, errands: [Errand]) -> List<Errand> {
  claim result == errands.filter(errand => @can_be_served(errand))

  errands.filter(errand => @has_a_shop(errand))
}

fn Planner.has_a_shop(self, errand: Errand) -> Bool {
  claim result == @can_be_served(errand)

  @habits.strengths.any((id, _) => @is_open_for(id, errand))
}

fn Planner.is_open_for(self, id: ShopId, errand: Errand) -> Bool {
  shop = @town.shops[id]
  shop.shop_type == errand.shop_type and shop.is_open and id != @avoided
}

// Offers the trip to the oldest untried errand of each other type, whether or not it's due.
fn Planner.add_side_stops(
  self,
  edit trip: Trip,
  edit tried: Set<Size>,
  agenda: [Errand],
  slot: Slot,
) {
  proved require rules.is_to_open_known_shops(trip, @town, @habits),
    rules.has_one_main_purpose(trip)
  proved require trip.is_timed(@town, @around), trip.seconds <= slot.seconds_left
  claim rules.is_to_open_known_shops(trip, @town, @habits), rules.has_one_main_purpose(trip)
  claim trip.is_timed(@town, @around), trip.seconds <= slot.seconds_left
  claim every visit in trip.visits { (old trip).visits.has(visit) or agenda.has(visit.errand) }
  claim every visit in trip.visits {
    if visit.reason is :main_purpose { (old trip).visits.has(visit) }
  }

  claim trip.start == old trip.start, trip.seconds >= old trip.seconds
  claim every id in old tried { tried.has(id) }
  claim every id: Size {
    rules.visits_for(trip, id) - rules.visits_for(old trip, id)
      == Int(tried.has(id)) - Int((old tried).has(id))
  }

  var offered_types = trip.visits.map(visit => visit.errand.shop_type)
  for errand in agenda {
    if offered_types.has(errand.shop_type) or tried.has(errand.id) { continue }
    offered_types.push(errand.shop_type)

    choice = @choose_side_stop(trip, errand, slot) else continue
    @add_side_stop(edit trip, errand, choice, slot)
    tried.add(errand.id)
  }
}

fn Planner.add_side_stop(self, edit trip: Trip, errand: Errand, choice: Choice, slot: Slot) {
  spec was = old trip
  claim if rules.is_to_open_known_shops(was, @town, @habits) and @can_serve(choice.shop, errand) {
    rules.is_to_open_known_shops(trip, @town, @habits)
  }

  claim if rules.has_one_main_purpose(was) { rules.has_one_main_purpose(trip) }
  claim if was.is_timed(@town, @around) { trip.is_timed(@town, @around) }
  claim trip.start == was.start, trip.seconds >= was.seconds
  claim trip.seconds == was.seconds + was.added_seconds(@town, @around, choice.leg, choice.shop)
  claim every visit in trip.visits {
    was.visits.has(visit) or (visit.errand == errand and visit.reason is not :main_purpose)
  }

  claim every id: Size {
    rules.visits_for(trip, id) == rules.visits_for(was, id) + Int(id == errand.id)
  }

  reason = @reason_for_side_stop(choice.shop, errand, slot)
  trip.add(@town, @around, choice.leg, @visit(choice.shop, errand, reason))
}

// Gives the time that's left to the due errands that got no trip, as side stops. Such an errand may
// have passed up a stop, for a trip of its own whose time then went to others.
fn Planner.add_late_stops(self, edit plan: Plan, agenda: [Errand]) {
  proved require @is_sound(agenda, plan), @tries_due_errands(agenda, plan.trips)
  claim @is_sound(agenda, plan), @tries_due_errands(agenda, plan.trips)
  claim @misses_no_stop(agenda, plan.trips)
  claim every id in old plan.tried { plan.tried.has(id) }

  loop {
    stop = @find_late_stop(plan.trips, agenda, plan.tried, plan.seconds_left) else return
    @add_late_stop(edit plan, agenda, stop)
  }
}

// A side stop that's added to a trip which is already planned.
data LateStop { errand: Errand, trip_number: Size, choice: Choice }

fn Planner.add_late_stop(self, edit plan: Plan, agenda: [Errand], stop: LateStop) {
  proved require @is_sound(agenda, plan), @can_take(plan.trips, stop, plan.seconds_left)
  proved require agenda.has(stop.errand), not plan.tried.has(stop.errand.id)
  claim @is_sound(agenda, plan), @is_seen_to(stop.errand, plan.trips)
  claim every errand: Errand {
    if @is_seen_to(errand, old plan.trips) { @is_seen_to(errand, plan.trips) }
  }

  claim every id in old plan.tried { plan.tried.has(id) }

  edit trip = plan.trips[stop.trip_number]
  slot = Slot { number: stop.trip_number, seconds_left: plan.seconds_left + trip.seconds }
  @add_side_stop(edit trip, stop.errand, stop.choice, slot)
  plan.tried.add(stop.errand.id)
  plan.seconds_left = slot.seconds_left - trip.seconds
  proof one_longer_trip(self, old plan.trips, plan.trips, stop.trip_number)
}

// The first untried errand that's due and that some trip can take in, and the first such trip.
fn Planner.find_late_stop(
  self,
  trips: [Trip],
  agenda: [Errand],
  tried: Set<Size>,
  seconds_left: Int,
) -> LateStop? {
  claim if result is some(stop) {
    agenda.has(stop.errand)
      and not tried.has(stop.errand.id)
      and @can_take(trips, stop, seconds_left)
  }

  claim if result is none {
    every errand in agenda {
      if @calls_for_a_trip(errand) and not tried.has(errand.id) {
        @fits_no_trip(errand, trips, seconds_left)
      }
    }
  }

  var offered_types = List<ShopTypeId>()
  for errand in agenda {
    invariant every other: Errand {
      if offered_types.has(other.shop_type) { @fits_no_trip(other, trips, seconds_left) }
    }

    if offered_types.has(errand.shop_type) or tried.has(errand.id) or not @is_due(errand) {
      continue
    }

    offered_types.push(errand.shop_type)
    if @find_stop(trips, errand, seconds_left, none) is some(stop) { return stop }
  }

  none
}

// The errand's best stop on the first trip that can take it in. If it could make a trip of its own,
// the stop has to score at least as much.
fn Planner.find_stop(
  self,
  trips: [Trip],
  errand: Errand,
  seconds_left: Int,
  own_score: Int?,
) -> LateStop? {
  claim if result is some(stop) {
    stop.errand == errand and @can_take(trips, stop, seconds_left)
  }

  claim if result is none and own_score is none { @fits_no_trip(errand, trips, seconds_left) }
  claim if result is none and own_score is some(score) {
    every trip in trips { @has_only_worse_stops(trip, errand, seconds_left, score) }
  }

  for trip_number, trip in trips {
    if trip.visits.any(visit => visit.errand.shop_type == errand.shop_type) { continue }
    choice = @choose(trip, errand, seconds_left, @behavior.detour_seconds) else continue
    if own_score is some(score) and score > choice.score { continue }
    return LateStop { errand, trip_number, choice }
  }

  none
}

// The best side stop for an errand, unless the household would rather make another trip for it, as
// it may to stay with its usual shop.
fn Planner.choose_side_stop(self, trip: Trip, errand: Errand, slot: Slot) -> Choice? {
  next_slot = Slot { number: slot.number + 1, seconds_left: slot.seconds_left - trip.seconds }
  choice = try @choose(trip, errand, next_slot.seconds_left, @behavior.detour_seconds)
  if @choose_alone(errand, next_slot) is some(later) and later.score > choice.score { return none }
  choice
}

// Asks where the household would have gone, had this errand taken the place of the whole trip.
fn Planner.reason_for_side_stop(self, shop: ShopId, errand: Errand, slot: Slot) -> Reason {
  if @choose_alone(errand, slot) is some(alone) and alone.shop == shop {
    :own_choice
  } else {
    :drawn
  }
}

// The best shop for a trip that's made for this errand alone, if it's ever worth one.
fn Planner.choose_alone(self, errand: Errand, slot: Slot) -> Choice? {
  claim if result is some(choice) {
    @is_best_alone(errand, choice.shop, slot.number, slot.seconds_left)
      and choice.score
        == @score(@search_alone(errand, slot.number, slot.seconds_left), choice.shop, 0)
  }

  claim if result is none and @calls_for_a_trip(errand) {
    @has_nowhere_to_go(errand, slot.number, slot.seconds_left)
  }

  if @type_of(errand).pull == 0 { return none }
  @choose(Trip.empty(@start_of(slot)), errand, slot.seconds_left, slot.seconds_left)
}

// Going on the way home from work is never slower, so the week's first trips do.
fn Planner.start_of(self, slot: Slot) -> Start {
  if @household.commute is some(commute) and slot.number < commute.errand_days {
    :work
  } else {
    :home
  }
}

// A shop to add to a trip, and the leg to add it in.
data Choice { shop: ShopId, leg: Size, score: Int }

// The best way to add an errand to a trip, in no more than `spare_seconds`. A tie goes to the shop
// that the household has known the longest, and then to the earliest leg.
fn Planner.choose(
  self,
  trip: Trip,
  errand: Errand,
  spare_seconds: Int,
  max_detour: Int,
) -> Choice? {
  spec search = Search { trip, errand, spare_seconds, max_detour }
  claim @is_option_or_none(search, result)
  claim every id: ShopId {
    every leg: Size { @is_no_worse(search, result, id, leg) }
  }

  is_own_trip = trip.visits.is_empty()
  var best: Choice? = none
  for id, strength in @habits.strengths {
    invariant @is_option_or_none(search, best)
    invariant every done: ShopId {
      every leg: Size { _rest.has(done) or @is_no_worse(search, best, done, leg) }
    }

    if not @is_open_for(id, errand) { continue }

    spec earlier = best
    for leg in 0..trip.visits.size + 1 {
      invariant @is_option_or_none(search, best)
      invariant if earlier is some(first) { best is some(choice) and choice.score >= first.score }
      invariant every done in 0..leg { @is_no_worse(search, best, id, done) }

      detour = trip.detour(@town, @around, leg, id)
      if detour > max_detour or detour + visit_seconds(@town, id) > spare_seconds { continue }

      score = @attraction(id, strength, errand, is_own_trip) - detour
      if best is some(other) and other.score >= score { continue }
      best = Choice { shop: id, leg, score }
    }
  }

  best
}

// How much travel this shop is worth for this errand, this week.
fn Planner.attraction(
  self,
  shop: ShopId,
  strength: Strength,
  errand: Errand,
  is_own_trip: Bool,
) -> Int {
  whim = @luck.about(:whim).of(@week).of(errand.id).of(shop).whim(@behavior.whim_seconds)
  @appeal(shop, errand, is_own_trip) + strength * @behavior.habit_seconds / 1000 + whim
}

// A voucher adds to its shop's appeal for just one errand in a week. A trip of that errand's own
// has to wait until it's due, and the voucher may have lapsed by then.
fn Planner.appeal(self, shop: ShopId, errand: Errand, is_own_trip: Bool) -> Int {
  usual = @town.shops[shop].appeal_seconds
  voucher = @wallet.held.get(shop) else return usual
  due_week = errand.raised_week + @type_of(errand).patience_weeks
  if is_own_trip and due_week > voucher.last_week { return usual }
  if @backlog.is_oldest(errand) { usual + voucher.worth_seconds } else { usual }
}

// The outcome is drawn here, but nothing looks at it until the whole week is planned.
fn Planner.visit(self, shop: ShopId, errand: Errand, reason: Reason) -> Visit {
  luck = @luck.about(:outcome).of(@week).of(errand.id).of(shop)
  is_good = luck.happens(@town.shops[shop].reliability)
  Visit { shop, errand, reason, outcome: if is_good { :good } else { :wasted } }
}
