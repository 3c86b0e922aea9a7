// Proves that a week's report of vouchers and learners adds up. None of this runs.

import ./report { ShopWeek, holders, town_learners, town_vouchers }
import ./resident { Resident, balances_launch }
import ./town { ShopId }

// A shop's report accounts for all that's changed since the households were as in `before`.
pub spec fn launch_adds_up(shop: ShopWeek, id: ShopId, before: [Resident]) -> Bool {
  shop.vouchers_received
      == shop.vouchers_used + shop.vouchers_lapsed + shop.vouchers_held - holders(before, id)
    and shop.learned_by_travel + shop.learned_from_neighbors + shop.learned_by_mail
      == shop.known_by - knowers(before, id)
}

spec fn knowers(residents: [Resident], shop: ShopId) -> Int {
  residents.count(resident => resident.habits.strengths.has(shop))
}

// What holds of each household holds of their sum.
pub proof fn totals_add_up(shop: ShopId, before: [Resident], after: [Resident]) {
  require before.size == after.size
  require every id, resident in after { balances_launch(shop, before[id], resident) }
  claim town_vouchers(after, shop, :received)
    == town_vouchers(after, shop, :used)
      + town_vouchers(after, shop, :lapsed)
      + holders(after, shop)
      - holders(before, shop)
  claim town_learners(after, shop, :travel)
      + town_learners(after, shop, :neighbors)
      + town_learners(after, shop, :mail)
    == knowers(after, shop) - knowers(before, shop)

  if not after.is_empty() {
    totals_add_up(shop, before[..before.size - 1], after[..after.size - 1])
  }
}
