// Ends a week for all the households at once: they learn of shops, see to their vouchers and read
// their mail. It has to wait until all have made their trips, since neighbors talk about those.

import ./resident {
  Resident, World, balances_launch, changes_only_news_and_vouchers, keeps_vouchers, learns_of,
}
import ./talk { hears_from_neighbors, homes_and_trips_decide_talk, talk_among }
import ./town { ShopId }

pub fn end_week(edit residents: [Resident], world: World) {
  claim every resident in residents {
    resident.mailbox.is_empty() and resident.wallet.is_valid_in(world.week + 1)
  }

  claim every id, resident in residents {
    every shop: ShopId { balances_launch(shop, (old residents)[id], resident) }
  }

  claim every id, resident in residents {
    keeps_vouchers(world.week, (old residents)[id], resident)
  }

  claim every id, resident in residents {
    changes_only_news_and_vouchers((old residents)[id], resident)
  }

  claim every id, resident in residents {
    every shop: ShopId {
      is_told = hears_from_neighbors(resident, shop, world, residents)
      learns_of(shop, world, is_told, (old residents)[id], resident)
    }
  }

  talk = talk_among(residents, world.behavior)
  for edit resident in residents { resident.end_week(world, talk) }
  proof homes_and_trips_decide_talk(old residents, residents)
  prove every resident in residents {
    every shop: ShopId {
      resident.hears_in(talk, shop, world) == hears_from_neighbors(resident, shop, world, residents)
    }
  }
}
