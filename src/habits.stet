// The shops that a household knows about, and how it feels about each.

import ./town { Habit, ShopId, Strength }

pub type Habits {
  // In the order that the household learned of the shops.
  pub readonly strengths: Map<ShopId, Strength>,
}

pub fn Habits.new(habits: [Habit]) -> Habits {
  Habits { strengths: Map.of(habits, habit => (habit.shop, habit.strength)) }
}
