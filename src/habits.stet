// The shops that a household knows about, and how it feels about each.

import ./town { Behavior, Habit, PerMille, Shop, ShopId, Strength }
import ./trips { Trip, Visit }

pub type Habits {
  // In the order that the household learned of the shops.
  pub readonly strengths: Map<ShopId, Strength>,
}

pub fn Habits.new(habits: [Habit]) -> Habits {
  Habits { strengths: Map.of(habits, habit => (habit.shop, habit.strength)) }
}

// The household has just these habits, in this order, and knows no other shops.
pub spec fn Habits.are(self, habits: [Habit]) -> Bool {
  @strengths.size == habits.size and every at, entry in @strengths.entry_list() {
    entry.key == habits[at].shop and entry.value == habits[at].strength
  }
}

pub fn Habits.knows(self, shop: ShopId) -> Bool { @strengths.has(shop) }

pub fn Habits.learn_of(edit self, shop: ShopId) {
  require not @knows(shop)

  @strengths[shop] = 0
}

pub fn Habits.list(self) -> List<Habit> {
  @strengths.map((shop, strength) => Habit { shop, strength })
}

// A shop that the household doesn't know counts as one that it's indifferent to.
pub spec fn Habits.toward(self, shop: Int) -> Int { @strengths.get(shop) else 0 }

// A habit only grows by a good visit to a shop of its type. It only fades by a wasted visit to its
// own shop, or by a good one to a rival.
pub spec fn follow_visits(before: Habits, after: Habits, trips: [Trip], shops: [Shop]) -> Bool {
  opaque

  every id: ShopId {
    (after.toward(id) <= before.toward(id) or any trip in trips {
      any visit in trip.visits { is_good_for_type(visit, id, shops) }
    })
      and (after.toward(id) >= before.toward(id) or any trip in trips {
        any visit in trip.visits { counts_against(visit, id, shops) }
      })
  }
}

spec fn is_good_for_type(visit: Visit, id: Int, shops: [Shop]) -> Bool {
  visit.outcome is :good and shops.get(id)?.shop_type == visit.errand.shop_type
}

spec fn counts_against(visit: Visit, id: Int, shops: [Shop]) -> Bool {
  if visit.shop == id { visit.outcome is :wasted } else { is_good_for_type(visit, id, shops) }
}

pub fn Habits.remember_trips(edit self, trips: [Trip], shops: [Shop], behavior: Behavior) {
  claim every shop: ShopId { @strengths.has(shop) == (old @strengths).has(shop) }
  claim follow_visits(old self, self, trips, shops)

  for trip in trips {
    for visit in trip.visits { @remember(visit, shops, behavior) }
  }
}

// A good visit builds a habit at the expense of the other shops of its type, and a wasted one wears
// it down. Time alone changes nothing, so a yearly errand keeps its habit as a weekly one does.
fn Habits.remember(edit self, visit: Visit, shops: [Shop], behavior: Behavior) {
  claim every shop: ShopId { @strengths.has(shop) == (old @strengths).has(shop) }
  claim every id: ShopId {
    (@toward(id) <= (old self).toward(id) or is_good_for_type(visit, id, shops))
      and (@toward(id) >= (old self).toward(id) or counts_against(visit, id, shops))
  }

  match visit.outcome {
    :good => {
      for id, edit strength in @strengths {
        if shops[id].shop_type != visit.errand.shop_type { continue }
        strength =
          moved(strength, if id == visit.shop { 1000 } else { 0 }, behavior.good_visit_gain)
      }
    }
    :wasted =>
      @strengths[visit.shop] = moved(@strengths[visit.shop], -1000, behavior.wasted_visit_loss)
  }
}

// Goes this share of the way to the target. It rounds toward the target, so that it gets there.
fn moved(strength: Strength, target: Strength, share: PerMille) -> Strength {
  claim min(strength, target) <= result <= max(strength, target)

  target + (strength - target) * (1000 - share) / 1000
}
