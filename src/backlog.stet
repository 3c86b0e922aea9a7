// A household's errands, from the week that each comes up until it's satisfied.

import ./luck { Luck }
import ./town { ShopType, ShopTypeId }

// Weeks are numbered from 0.
pub type WeekNumber = Size

pub data Errand {
  // No two errands of one household ever have the same id.
  id: Size,
  shop_type: ShopTypeId,
  raised_week: WeekNumber,
}

// The week in which its patience runs out.
pub fn Errand.due_week(self, shop_type: ShopType) -> Int { @raised_week + shop_type.patience_weeks }

// Whether the errand is worth a trip of its own by this week.
pub fn Errand.is_due(self, shop_type: ShopType, week: WeekNumber) -> Bool {
  shop_type.pull > 0 and @due_week(shop_type) <= week
}

pub type Backlog {
  // Oldest first.
  pub readonly waiting: List<Errand>,
  pub readonly next_id: Size,
  // For each shop type, the errands that fell in the latest week and had no room to wait.
  pub readonly held_back: List<Size>,
}
  claim every errand in @waiting { errand.id < @next_id }
  claim every later in 0..@waiting.size {
    every earlier in 0..later { @waiting[earlier].id < @waiting[later].id }
  }
  // An errand that's over never comes back.
  claim every method {
    every id: Int {
      if (old self).is_over(id) { @is_over(id) }
    }
  }

// An errand is over once it has come up and is no longer waiting.
pub spec fn Backlog.is_over(self, id: Int) -> Bool {
  id < @next_id and every errand in @waiting { errand.id != id }
}

pub fn Backlog.new() -> Backlog { Backlog { waiting: [], next_id: 0, held_back: [] } }

// Whether this is the one that has waited longest, of those of its type.
pub fn Backlog.is_oldest(self, errand: Errand) -> Bool {
  claim result == @has_none_before(errand)

  @waiting.first_where(other => other.shop_type == errand.shop_type) == errand
}

// The errand is waiting, and none of its type that came up before it still is.
pub spec fn Backlog.has_none_before(self, errand: Errand) -> Bool {
  opaque

  @waiting.has(errand) and every other in @waiting {
    if other.shop_type == errand.shop_type { errand.id <= other.id }
  }
}

const weeks_per_year = 52

// How many errands of one type have fallen to a household in its first `weeks` weeks.
spec fn errands_in_first(weeks: Int, per_year: Int, head_start: Int) -> Int {
  (head_start + weeks * per_year) / 52
}

// How many fall in this week, whether or not there's room for them.
pub spec fn errands_in(week: Int, shop_type: ShopTypeId, per_year: Int, luck: Luck) -> Int {
  head_start = luck.about(:first_errand).of(shop_type).below(52)
  errands_in_first(week + 1, per_year, head_start) - errands_in_first(week, per_year, head_start)
}

// Any 52 weeks in a row have exactly the yearly number, so the rate never drifts in a long study.
pub proof fn a_year_has_its_errands(
  first_week: Size,
  shop_type: ShopTypeId,
  per_year: u16,
  luck: Luck,
) {
  claim range_list(first_week, first_week + 52)
      .sum(week => errands_in(week, shop_type, per_year, luck))
    == per_year

  errands_add_up(first_week, first_week + 52, shop_type, per_year, luck)
}

proof fn errands_add_up(from: Int, to: Int, shop_type: ShopTypeId, per_year: u16, luck: Luck) {
  require 0 <= from <= to
  decreases to - from

  spec head_start = luck.about(:first_errand).of(shop_type).below(52)
  claim range_list(from, to).sum(week => errands_in(week, shop_type, per_year, luck))
    == errands_in_first(to, per_year, head_start) - errands_in_first(from, per_year, head_start)

  if from < to { errands_add_up(from, to - 1, shop_type, per_year, luck) }
}

pub spec fn Backlog.waiting_for(self, shop_type: Int) -> Int {
  @waiting.count(errand => errand.shop_type == shop_type)
}

// Each errand that falls in this week has come up, unless the household already had as many of its
// type as fall in its patience and two weeks more. Then it's counted as held back. No shop has any
// say in that.
pub spec fn builds_up(
  before: Backlog,
  after: Backlog,
  shop_types: [ShopType],
  errands_per_year: [u16],
  week: Int,
  luck: Luck,
) -> Bool {
  opaque

  only_adds(before, after, errands_per_year.size, week)
    and after.next_id
      == before.next_id + range_list(0, errands_per_year.size)
        .sum(id => errands_in(week, id, errands_per_year[id], luck))
    and after.held_back.size == errands_per_year.size
    and every id, per_year in errands_per_year {
      id < shop_types.size
        and after.waiting_for(id) == topped_up(
          before.waiting_for(id),
          errands_in(week, id, per_year, luck),
          shop_types[id].patience_weeks,
          per_year,
        )
        and after.held_back[id] + after.waiting_for(id) - before.waiting_for(id)
          == errands_in(week, id, per_year, luck)
    }
}

spec fn topped_up(waiting: Int, falling: Int, patience_weeks: Int, per_year: Int) -> Int {
  most = ((patience_weeks + 2) * per_year + 51) / 52
  max(waiting, min(waiting + falling, most))
}

// The errands that were waiting still are, and any after them are this week's, and of these types.
spec fn only_adds(before: Backlog, after: Backlog, type_count: Int, week: Int) -> Bool {
  before.waiting.is_prefix_of(after.waiting)
    and every errand in after.waiting[before.waiting.size..] {
      errand.raised_week == week and errand.shop_type < type_count
    }
}

// Adds the errands that come up this week. They come at even intervals, which start at a different
// point for each household and type.
pub fn Backlog.build_up(
  edit self,
  shop_types: [ShopType],
  errands_per_year: [u16],
  week: WeekNumber,
  luck: Luck,
) {
  claim every errand in old @waiting { @waiting.has(errand) }
  claim builds_up(old self, self, shop_types, errands_per_year, week, luck)

  @held_back.clear()
  for type_id, per_year in errands_per_year {
    invariant builds_up(old self, self, shop_types, errands_per_year[..type_id], week, luck)
    invariant every later: Size {
      if later >= type_id { @waiting_for(later) == (old self).waiting_for(later) }
    }

    head_start = luck.about(:first_errand).of(type_id).below(weeks_per_year)
    count = (head_start + week % weeks_per_year * per_year) % weeks_per_year + per_year
    prove count / weeks_per_year == errands_in(week, type_id, per_year, luck)
    held_back =
      @raise(type_id, week, count / weeks_per_year, most_waiting(shop_types[type_id], per_year))
    @held_back.push(held_back)
  }
}

// The most errands of a type that pile up: those of this week, of the weeks of patience, and of one
// week more, so that a single wasted visit doesn't cost the household an errand.
fn most_waiting(shop_type: ShopType, per_year: u16) -> Int {
  ((Int(shop_type.patience_weeks) + 2) * per_year).ceil_div(weeks_per_year)
}

// Returns how many of the errands it had no room for.
fn Backlog.raise(
  edit self,
  shop_type: ShopTypeId,
  week: WeekNumber,
  count: Size,
  limit: Int,
) -> Size {
  claim result + @waiting_for(shop_type) - (old self).waiting_for(shop_type) == count
  claim @next_id == old @next_id + count
  claim (old @waiting).is_prefix_of(@waiting)
  claim every errand in @waiting[(old @waiting).size..] {
    errand.raised_week == week and errand.shop_type == shop_type
  }

  claim every id: Size {
    was = (old self).waiting_for(id)
    @waiting_for(id) == if id == shop_type { max(was, min(was + count, limit)) } else { was }
  }

  room = limit - @waiting.count(errand => errand.shop_type == shop_type)
  raised = max(0, min(count, room))
  for offset in 0..raised {
    @waiting.push(Errand { id: @next_id + offset, shop_type, raised_week: week })
  }

  // An errand with no room still uses up its id. Luck goes by id, so the later errands then meet
  // the same luck under every proposal.
  @next_id += count
  count - raised
}

// Removes the errands that have been satisfied.
pub fn Backlog.settle(edit self, satisfied: [Errand]) {
  claim every errand in old @waiting {
    if satisfied.has(errand) { @is_over(errand.id) } else { @waiting.has(errand) }
  }

  @waiting.retain(errand => not satisfied.has(errand))
}
