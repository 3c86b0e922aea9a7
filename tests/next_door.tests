// Rival shops that stand side by side, in a town that's small enough to work out by hand.

import /src/mail { Mailing, Offer }
import /src/samples { minute }
import /src/town { Behavior, Center, Habit, Household, Town }
import ./kit {
  add_shops, cafes, first_routes, grocers, pharmacies, routes, set_errands, start, strengths,
  town_with_centers, unobservant, with_households,
}

// Grocers.
const a = 0
const b = 1
const c = 2

// Pharmacies.
const p = 3
const q = 4

// Cafes.
const x = 5
const y = 6

const switch_off = unobservant
const switch_on = Behavior { ..switch_off, tries_next_door: true }

// One center is 5 minutes from home. Every visit to grocer A is wasted, and none to B or C. The
// household needs groceries once a week. It has a settled habit for A, and also knows B.
fn three_grocers() -> Town {
  var town = town_with_centers([5])
  add_shops(edit town, grocers, [0, 0, 0])
  town.shops[a].reliability = 0
  town.households[0].habits = [Habit { shop: a, strength: 1000 }, Habit { shop: b, strength: 0 }]
  town
}

// The center also has the pharmacies and the cafes, and the household has a weekly errand for one
// of those pairs. Its habit is for the first of the pair, where every visit is wasted.
fn with_errand_for(usual: Size, rival: Size) -> Town {
  var town = three_grocers()
  add_shops(edit town, pharmacies, [0, 0], errands_per_year: 0)
  add_shops(edit town, cafes, [0, 0], errands_per_year: 0)
  set_errands(edit town, usual, per_year: 52)
  town.shops[usual].reliability = 0
  town.households[0].habits = three_grocers().households[0].habits
    + [Habit { shop: usual, strength: 1000 }, Habit { shop: rival, strength: 0 }]
  town
}

fn with_medicine() -> Town { with_errand_for(p, q) }

// Coffee is never worth a trip.
fn with_coffee(allowance_minutes: Int) -> Town {
  var town = with_errand_for(x, y)
  town.households[0].allowance_seconds = allowance_minutes * minute
  town
}

test "a wasted visit leads next door, and the shop that failed gets the credit" {
  var simulation = start(three_grocers(), switch_on)
  week = simulation.run_week()
  expect routes(simulation) == [(72, [a, b])]
  expect simulation.trips(0)[0].visits.map(visit => visit.reason) == [:main_purpose, :drawn]
  expect week.shops[b].visits == 1 and week.shops[b].drawn_by == Map.of_pairs([(a, 1)])
  expect week.waiting_errands == 0 and strengths(simulation) == [630, 100]
}

test "with the switch off, as it is by default, the errand waits" {
  var simulation = start(three_grocers(), switch_off)
  expect simulation.run_week().waiting_errands == 1
  expect routes(simulation) == [(42, [a])] and strengths(simulation) == [700, 0]
}

test "a second visit takes a wasted one, and an open, known rival in the very same center" {
  var town = three_grocers()
  match each(0..4) {
    0 => town.shops[a].reliability = 1000
    1 => town.shops[b].is_open = false
    2 => town.households[0].habits.truncate(1)
    else => {
      town.centers.push(town.centers[0])
      town.shops[b].center = 1
    }
  }

  expect first_routes(town, switch_on) == [(42, [a])]
}

test "another center isn't next door, even if it takes no time to get there" {
  var town = three_grocers()
  town.centers.push(Center { ..town.centers[0], parking_seconds: 0 })
  town.shops[b].center = 1
  expect first_routes(town, switch_on) == [(42, [a])]
}

test "the best rival gets the visit, or else the one known longest, and there's no third try" {
  var town = three_grocers()
  town.households[0].habits.insert(1, Habit { shop: c, strength: 0 })
  expect first_routes(town, switch_on) == [(72, [a, c])]
  town.shops[b].appeal_seconds = 1
  expect first_routes(town, switch_on) == [(72, [a, b])]

  town.shops[b].reliability = 0
  var simulation = start(town, switch_on)
  week = simulation.run_week()
  expect routes(simulation) == [(72, [a, b])]
  expect week.shops[c].visits == 0 and week.waiting_errands == 1
  expect strengths(simulation) == [700, 0, -150]
}

test "a voucher sways the second visit, which uses it" {
  var simulation = start(three_grocers(), switch_on)
  voucher = Offer { worth_seconds: 2 * minute, weeks: 4 }
  simulation.send_mailing(Mailing { shop: c, households: [0], read_chance: 1000, voucher })
  _ = simulation.run_week()
  expect routes(simulation) == [(72, [a, b])]
  expect simulation.run_week().shops[c].vouchers_used == 1
  expect routes(simulation) == [(72, [a, c])] and simulation.vouchers(0).is_empty()
}

test "a wasted side stop leads next door too, and keeps its own mark" {
  var town = with_medicine()
  town.shops[a].reliability = 1000
  var simulation = start(town, switch_on), without = start(town, switch_off)
  shops = simulation.run_week().shops
  expect routes(simulation) == [(62, [p, q, a])]
  expect shops[p].own_choice_visits == 1 and without.run_week().shops[p].own_choice_visits == 1
  expect shops[q].visits == 1 and shops[q].drawn_by == Map.of_pairs([(a, 1)])
}

test "each of a week's errands gets its own second visit" {
  var town = three_grocers()
  town.households[0].errands_per_year = [104]
  var simulation = start(town, switch_on)
  rival = simulation.run_week().shops[b]
  expect routes(simulation) == [(72, [a, b]), (72, [a, b])]
  expect rival.visits == 2 and rival.drawn_by == Map.of_pairs([(a, 2)])
  expect strengths(simulation) == [346, 190]
}

test "a good second visit is talked about" {
  var town = three_grocers()
  town.households.push(Household { ..town.households[0], errands_per_year: [0], habits: [] })
  var simulation = start(town, Behavior { ..switch_on, talk_chance: 1000 })
  expect simulation.run_week().shops.map(each => each.learned_from_neighbors) == [0, 1, 0]
  expect simulation.habits(1) == [Habit { shop: b, strength: 0 }]
}

test "of 10,000 households, just those whose visit was wasted go next door" {
  var town = three_grocers()
  for id in [a, b] { town.shops[id].reliability = 800 }
  town = with_households(town, 10_000)
  var simulation = start(town, switch_on), without = start(town, switch_off)
  week = simulation.run_week()
  wasted = without.run_week().shops[a].wasted_visits
  expect week.shops[a].visits == 10_000 and week.shops[a].wasted_visits == wasted
  expect week.shops[b].visits == wasted
  expect 320 <= week.waiting_errands <= 480
}

test "a second visit may use the very last second of the allowance, and no more" {
  var town = three_grocers()
  town.households[0].allowance_seconds = 72 * minute
  expect first_routes(town, switch_on) == [(72, [a, b])]
  town.households[0].allowance_seconds -= 1
  expect first_routes(town, switch_on) == [(42, [a])]
}

test "a second visit never takes a later trip's time, and an earlier one comes first" {
  var town = three_grocers()
  town.households[0].errands_per_year = [104]
  town.households[0].allowance_seconds = 114 * minute - 1
  expect first_routes(town, switch_on) == [(42, [a]), (42, [a])]
  town.households[0].allowance_seconds += 1
  expect first_routes(town, switch_on) == [(72, [a, b]), (42, [a])]
}

test "the time that's left goes to the second visits with most pull that fit" {
  var town = with_medicine()
  town.households[0].allowance_seconds = 92 * minute
  expect first_routes(town, switch_on) == [(92, [p, q, a, b])]
  town.households[0].allowance_seconds -= 1
  expect first_routes(town, switch_on) == [(82, [p, a, b])]

  // Now groceries are the side stop and come first, but medicine has more pull.
  town.shop_types[1].pull = 10
  town.households[0].allowance_seconds = each(62, 91) * minute
  expect first_routes(town, switch_on) == [(62, [a, p, q])]
}

test "a second try for groceries comes before one for coffee, which gets any time that it can't use" {
  expect first_routes(with_coffee(61), switch_on) == [(52, [x, a])]
  expect first_routes(with_coffee(each(62, 81)), switch_on) == [(62, [x, y, a])]
  expect first_routes(with_coffee(each(82, 91)), switch_on) == [(82, [x, a, b])]
  expect first_routes(with_coffee(92), switch_on) == [(92, [x, y, a, b])]
}

test "between equal pulls, the earlier visit gets its second try" {
  var town = with_coffee(82)
  town.shop_types[town.shops[x].shop_type].pull = 9
  expect first_routes(town, switch_on) == [(62, [x, y, a])]
}

test "a later trip's groceries come before an earlier trip's coffee" {
  var town = with_coffee(52 + 42 + 2 * 30)
  town.households[0].errands_per_year[0] = 104
  expect first_routes(town, switch_on) == [(82, [x, a, b]), (72, [a, b])]
}

// The shop of each second visit that was missed in the first week.
fn first_missed(town: Town) -> List<Size> {
  var simulation = start(town, switch_on), missed = List<Size>()
  for id, each in simulation.run_week().shops { missed.grow_by(each.missed_second_visits, id) }
  missed
}

test "a second visit that there's no time for is counted as missed" {
  expect first_missed(with_coffee(61)) == [b, y]
  expect first_missed(with_coffee(each(62, 81))) == [b]
  expect first_missed(with_coffee(each(82, 91))) == [y]
  expect first_missed(with_coffee(92)).is_empty()
}

test "between equal pulls the later one is missed, and with the switch off none is" {
  var town = with_coffee(82)
  town.shop_types[town.shops[x].shop_type].pull = 9
  expect first_missed(town) == [b]

  var simulation = start(with_coffee(82), switch_off)
  expect simulation.run_week().shops.all(each => each.missed_second_visits == 0)
  expect routes(simulation) == [(52, [x, a])]
}

test "each errand's missed visit counts at just the shop that it would have picked, if any" {
  var town = three_grocers()
  town.households[0].errands_per_year = [104]
  town.households[0].allowance_seconds = 2 * 42 * minute
  town.households[0].habits.insert(1, Habit { shop: c, strength: 0 })
  expect first_missed(town) == [c, c]
  town.shops[b].appeal_seconds = 1
  expect first_missed(town) == [b, b]
  for id in [b, c] { town.shops[id].is_open = false }
  expect first_missed(town).is_empty()
}

test "a missed visit changes nothing else, and is counted only in its week" {
  var simulation = start(with_coffee(61), switch_on), without = start(with_coffee(61), switch_off)
  var week = simulation.run_week()
  for id in [b, y] { week.shops[id].missed_second_visits -= 1 }
  expect week == without.run_week() and simulation.habits(0) == without.habits(0)

  for id in [a, x] { simulation.close_shop(id) }
  expect simulation.run_week().shops.all(each => each.missed_second_visits == 0)
}

test "of 10,000 households, the report shows those whose coffee left no time to go next door" {
  var town = with_coffee(72)
  for id in [a, b] { town.shops[id].reliability = 800 }
  town.shops[x].reliability = 1000
  town.shops.truncate(y)
  town.households[0].habits = [a, b, x].map(id => Habit { shop: id, strength: 1000 * Int(id == a) })
  town = with_households(town, 10_000)
  var simulation = start(town, switch_on), without_cafe = start(town, switch_on)
  without_cafe.close_shop(x)

  busy = simulation.run_week().shops
  wasted = busy[a].wasted_visits
  expect 1800 <= wasted <= 2200
  expect (busy[b].visits, busy[b].missed_second_visits) == (0, wasted)
  rival = without_cafe.run_week().shops[b]
  expect (rival.visits, rival.missed_second_visits) == (wasted, 0)
}
