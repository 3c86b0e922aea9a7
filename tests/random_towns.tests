// Draws random towns, behaviors and mailings. against_model.tests runs them beside the model, and
// random_rules.tests checks rules on them without it.

import random { Rng }
import /errands { Simulation }
import /src/mail { Mailing, Offer }
import /src/town { Behavior, Center, Commute, Habit, Household, Road, Shop, ShopType, Town }
import ./model { junction_count }

// A town and a behavior that were drawn from a seed. A test goes on drawing from `rng`.
pub data Trial { seed: u64, rng: Rng, town: Town, behavior: Behavior }

// Its households don't talk or try next door.
pub fn draw(seed: u64, draw_town: fn(edit Rng) -> Town) -> Trial {
  var rng = random.new(seed)
  town = draw_town(edit rng)
  behavior = random_behavior(edit rng)
  Trial { seed, rng, town, behavior }
}

pub fn with_talk(take trial: Trial) -> Trial {
  trial.behavior.talk_chance = chance(edit trial.rng)
  trial
}

pub fn trying_next_door(take trial: Trial, is_on: Bool = true) -> Trial {
  trial.behavior.tries_next_door = is_on
  trial
}

pub fn simulation_of(trial: Trial) -> Simulation {
  Simulation.new(trial.town, trial.behavior, trial.seed)
}

// Times are a few whole minutes, including none, so that ties and exact fits are common.
fn minutes(edit rng: Rng, most: Int) -> Int { 60 * rng.between(0, most) }

fn chance(edit rng: Rng) -> Int { [0, 50, 300, 800, 1000, 1000][rng.below(6)] }

pub fn random_town(edit rng: Rng) -> Town {
  // The first roads make a ring, so every junction can be reached.
  roads = List.filled_by(junction_count + rng.below(5), at => Road {
    from: at % junction_count,
    to: if at < junction_count { (at + 1) % junction_count } else { rng.below(junction_count) },
    seconds: minutes(edit rng, 5),
    is_one_way: rng.chance(0.3),
  })

  centers = List.filled_by(rng.between(1, 4), _ => Center {
    junction: rng.below(junction_count),
    parking_seconds: minutes(edit rng, 3),
    sight_seconds: minutes(edit rng, 2),
    notice_passing: chance(edit rng),
  })

  shop_types = List.filled_by(rng.between(1, 5), _ => ShopType {
    visit_seconds: minutes(edit rng, 10),
    pull: u8(rng.below(4)),
    patience_weeks: u8(rng.below(3)),
  })

  shops = List.filled_by(rng.between(1, 14), _ => Shop {
    center: rng.below(centers.size),
    shop_type: rng.below(shop_types.size),
    appeal_seconds: minutes(edit rng, 4),
    reliability: chance(edit rng),
    is_open: rng.chance(0.8),
  })

  households = List.filled_by(3, _ => random_household(edit rng, shop_types.size, shops.size))
  Town { roads, centers, shop_types, shops, households }
}

// Some of its shops are worth a long drive.
pub fn town_of_uneven_appeal(edit rng: Rng) -> Town {
  var town = random_town(edit rng)
  for edit shop in town.shops { shop.appeal_seconds = minutes(edit rng, 30) }
  town
}

// Its six households live at three junctions, so most have neighbors.
pub fn crowded_town(edit rng: Rng) -> Town {
  var town = random_town(edit rng)
  town.households += List.filled_by(
    3,
    _ => random_household(edit rng, town.shop_types.size, town.shops.size),
  )
  for edit household in town.households { household.home = rng.below(3) }
  town
}

// Half of its shops are given a rival next door, which most households know.
pub fn town_of_rivals(edit rng: Rng) -> Town {
  var town = crowded_town(edit rng)
  for shop in copy town.shops {
    if rng.chance(0.5) { continue }
    for edit household in town.households {
      if rng.chance(0.7) {
        household.habits.push(Habit { shop: town.shops.size, strength: 0 })
      }
    }

    town.shops.push(Shop { ..shop, reliability: chance(edit rng) })
  }

  town
}

fn random_household(edit rng: Rng, type_count: Size, shop_count: Size) -> Household {
  days = rng.between(0, 7)
  commute = Commute {
    workplace: rng.below(junction_count),
    days,
    errand_days: rng.between(0, days),
  }

  known = rng.sample(List.filled_by(shop_count, id => id), rng.between(0, shop_count))
  Household {
    home: rng.below(junction_count),
    commute: if rng.chance(0.6) { commute } else { none },
    allowance_seconds: minutes(edit rng, 120),
    errands_per_year: List.filled_by(type_count, _ => u16(rng.below(160))),
    habits: known.map(shop => Habit { shop, strength: 500 * rng.between(-2, 2) }),
  }
}

fn random_behavior(edit rng: Rng) -> Behavior {
  Behavior {
    habit_seconds: minutes(edit rng, 10),
    whim_seconds: minutes(edit rng, 2),
    detour_seconds: minutes(edit rng, 12),
    good_visit_gain: chance(edit rng),
    wasted_visit_loss: chance(edit rng),
    notice_on_foot: chance(edit rng),
  }
}

// It may list a household twice, or none at all.
pub fn random_mailing(edit rng: Rng, town: Town) -> Mailing {
  offer = Offer { worth_seconds: minutes(edit rng, 15), weeks: rng.between(1, 4) }
  Mailing {
    shop: rng.below(town.shops.size),
    households: List.filled_by(rng.below(6), _ => rng.below(town.households.size)),
    read_chance: chance(edit rng),
    voucher: if rng.chance(0.7) { offer } else { none },
  }
}
