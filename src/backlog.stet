// A household's errands, from the week that each comes up until it's satisfied.

import ./luck { Luck }
import ./town { ShopType, ShopTypeId }

// Weeks are numbered from 0.
pub type WeekNumber = Size

pub data Errand {
  // No two errands of one household ever have the same id.
  id: Size,
  shop_type: ShopTypeId,
  raised_week: WeekNumber,
}

// Whether the errand is worth a trip of its own by this week.
pub fn Errand.is_due(self, shop_type: ShopType, week: WeekNumber) -> Bool {
  shop_type.pull > 0 and week - @raised_week >= shop_type.patience_weeks
}

pub type Backlog {
  // Oldest first.
  pub readonly waiting: List<Errand>,
  pub readonly next_id: Size,
}
  claim every errand in @waiting { errand.id < @next_id }
  claim every later in 0..@waiting.size {
    every earlier in 0..later { @waiting[earlier].id < @waiting[later].id }
  }
  // An errand that's over never comes back.
  claim every method {
    every id: Int {
      if (old self).is_over(id) { @is_over(id) }
    }
  }

// An errand is over once it has come up and is no longer waiting.
pub spec fn Backlog.is_over(self, id: Int) -> Bool {
  id < @next_id and every errand in @waiting { errand.id != id }
}

pub fn Backlog.new() -> Backlog { Backlog { waiting: [], next_id: 0 } }

const weeks_per_year = 52

// Adds the errands that come up this week. They come at even intervals, which start at a different
// point for each household and type.
pub fn Backlog.build_up(
  edit self,
  shop_types: [ShopType],
  errands_per_year: [u16],
  week: WeekNumber,
  luck: Luck,
) {
  claim every errand in old @waiting { @waiting.has(errand) }

  for type_id, per_year in errands_per_year {
    head_start = luck.about(:first_errand).of(type_id).below(weeks_per_year)
    count = (head_start + week % weeks_per_year * per_year) % weeks_per_year + per_year
    @raise(type_id, week, count / weeks_per_year, most_waiting(shop_types[type_id], per_year))
  }
}

// The most errands of a type that pile up: those of this week, of the weeks of patience, and of one
// week more, so that a single wasted visit doesn't cost the household an errand.
fn most_waiting(shop_type: ShopType, per_year: u16) -> Int {
  ((Int(shop_type.patience_weeks) + 2) * per_year).ceil_div(weeks_per_year)
}

fn Backlog.raise(edit self, shop_type: ShopTypeId, week: WeekNumber, count: Size, limit: Int) {
  room = limit - @waiting.count(errand => errand.shop_type == shop_type)
  for offset in 0..min(count, room) {
    @waiting.push(Errand { id: @next_id + offset, shop_type, raised_week: week })
  }

  // An errand with no room still uses up its id. Luck goes by id, so the later errands then meet
  // the same luck under every proposal.
  @next_id += count
}

// Removes the errands that have been satisfied.
pub fn Backlog.settle(edit self, satisfied: [Errand]) {
  claim every errand in old @waiting {
    if satisfied.has(errand) { @is_over(errand.id) } else { @waiting.has(errand) }
  }

  @waiting.retain(errand => not satisfied.has(errand))
}
