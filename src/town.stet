// What the caller supplies: roads, centers, shops and invented households.

// A length of time, up to the week that's simulated in one step.
pub type Seconds = Int where 0 <= it <= 7 * 24 * 3600

// A chance or a share, in thousandths.
pub type PerMille = Int where 0 <= it <= 1000

// A point on the map, by whatever number the caller's map gives it.
pub type Junction = Int

// Positions in the town's lists.
pub type CenterId = Size
pub type ShopTypeId = Size
pub type ShopId = Size
pub type HouseholdId = Size

pub data Road { from: Junction, to: Junction, seconds: Seconds, is_one_way: Bool = false }

pub data Center {
  junction: Junction,
  // The time to park and walk in. It's spent once for a run of stops at this center.
  parking_seconds: Seconds,
  // A drive passes this center if going by way of it would take no more than this much longer. At
  // 0, it has to be on a quickest route.
  sight_seconds: Seconds,
  // The chance, on each pass, of noticing each of its open shops.
  notice_passing: PerMille,
}

pub data ShopType {
  // The time spent in the shop.
  visit_seconds: Seconds,
  // Errands with more pull are planned first. One with none is never worth a trip of its own.
  pull: u8,
  // How long an errand waits for a trip to join, before it's worth one of its own.
  patience_weeks: u8,
}

pub data Shop {
  center: CenterId,
  shop_type: ShopTypeId,
  // How much extra travel its range, prices or name are worth to a household.
  appeal_seconds: Seconds,
  // The chance that a visit satisfies its errand. Otherwise the visit is wasted.
  reliability: PerMille,
  // A proposed shop is listed from the start, and is closed until its opening day.
  is_open: Bool,
}

pub type Days = Int where 0 <= it <= 7

pub data Commute {
  workplace: Junction,
  // Days at work in a week.
  days: Days,
  // On how many of those days the household may run errands on the way home.
  errand_days: Days,
} where errand_days <= days

// How a household feels about a shop: 1000 is a settled habit, 0 is indifference, and -1000 counts
// as much against the shop. It still goes there if it knows no better one of that type.
pub type Strength = Int where -1000 <= it <= 1000

pub data Habit { shop: ShopId, strength: Strength }

pub data Household {
  home: Junction,
  commute: Commute?,
  // The time that it has each week for driving, parking and shopping.
  allowance_seconds: Seconds,
  // How many errands it has in 52 weeks, for each of the town's shop types in turn.
  errands_per_year: List<u16>,
  // The shops that it knows about at the start.
  habits: List<Habit>,
}

pub data Town {
  roads: List<Road>,
  centers: List<Center>,
  shop_types: List<ShopType>,
  shops: List<Shop>,
  households: List<Household>,
}

// Why a town can't be simulated.
pub type BadTown =
  | unknown_center(shop: ShopId)
  | unknown_shop_type(shop: ShopId)
  | wrong_number_of_rates(household: HouseholdId)
  | unknown_shop(household: HouseholdId, shop: ShopId)
  | repeated_habit(household: HouseholdId, shop: ShopId)
  // No drive of a week or less leads from one of these junctions to the other.
  | no_route(from: Junction, to: Junction)

BadTown is Shown {
  fn text(self) -> Text {
    match self {
      :unknown_center(shop) => "shop {shop} is in a center that the town doesn't have"
      :unknown_shop_type(shop) => "shop {shop} is of a type that the town doesn't have"
      :wrong_number_of_rates(household) =>
        "household {household} needs one number in errands_per_year for each shop type"
      :unknown_shop(household, shop) =>
        "household {household} has a habit for shop {shop}, which the town doesn't have"
      :repeated_habit(household, shop) => "household {household} has two habits for shop {shop}"
      :no_route(from, to) => "junction {to} can't be reached from junction {from} within a week"
    }
  }
}

// Every id in the town refers to something, even in a shop that's closed.
pub spec fn Town.is_sound(self) -> Bool {
  (every shop in @shops {
    shop.center < @centers.size and shop.shop_type < @shop_types.size
  }) and every household in @households { @suits(household) }
}

spec fn Town.suits(self, household: Household) -> Bool {
  household.errands_per_year.size == @shop_types.size and every at, habit in household.habits {
    habit.shop < @shops.size
      and every earlier in 0..at { household.habits[earlier].shop != habit.shop }
  }
}

// Fails unless every id in the town refers to something.
pub fn Town.check(self) fails BadTown {
  claim succeeds == @is_sound()

  for id, shop in @shops {
    if shop.center >= @centers.size { fail :unknown_center(id) }
    if shop.shop_type >= @shop_types.size { fail :unknown_shop_type(id) }
  }

  for id, household in @households {
    if household.errands_per_year.size != @shop_types.size { fail :wrong_number_of_rates(id) }
    var known = Set<ShopId>()
    for at, habit in household.habits {
      invariant every shop in known {
        any earlier in 0..at { household.habits[earlier].shop == shop }
      }

      if habit.shop >= @shops.size { fail :unknown_shop(id, habit.shop) }
      if known.has(habit.shop) { fail :repeated_habit(id, habit.shop) }
      known.add(habit.shop)
    }
  }
}

// How all the households weigh their choices. Each consideration is put as a time, so that it can
// be set against the time that a trip takes.
pub data Behavior {
  // How much extra travel a settled habit is worth.
  habit_seconds: Seconds = 600,
  // How much chance sways each choice. Of two shops, one that's better by this much is picked 73%
  // of the time. At 0, the better one always is.
  whim_seconds: Seconds = 120,
  // The most driving and parking that a side stop may add to a trip.
  detour_seconds: Seconds = 300,
  // How far a good visit moves its shop's habit toward 1000, and those of its rivals toward 0.
  good_visit_gain: PerMille = 100,
  // How far a wasted visit moves its shop's habit toward -1000.
  wasted_visit_loss: PerMille = 150,
  // The chance, on each stop at a center, of noticing each of its other open shops.
  notice_on_foot: PerMille = 250,
  // The chance of hearing of a shop in a week when all of a household's neighbors made a good visit
  // there. If only a share of them did, it's that share of this. Neighbors have the same `home`.
  talk_chance: PerMille = 0,
  // Whether a wasted visit leads straight to a second one, at another shop of its type in the same
  // center. Second visits share the time that the week's others leave, with most pull first.
  tries_next_door: Bool = false,
}
