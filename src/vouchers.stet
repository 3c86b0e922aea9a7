// A household's vouchers, from the week that each arrives until it's used or lapses.

import ./backlog { WeekNumber }
import ./mail { Letter }
import ./town { Seconds, ShopId }
import ./trips { Trip, has_good_visit }

pub data Voucher {
  shop: ShopId,
  // How much extra travel it's worth.
  worth_seconds: Seconds,
  // It lapses at the end of this week, unless it's been used.
  last_week: Int,
}

pub type VoucherEvent = received | used | lapsed

pub type Wallet {
  pub readonly held: Map<ShopId, Voucher>,
  // What happened to each shop's vouchers in the latest week.
  pub readonly events: List<(ShopId, VoucherEvent)>,
}

pub fn Wallet.new() -> Wallet { Wallet { held: Map(), events: [] } }

// In the town's order of shops.
pub fn Wallet.list(self) -> List<Voucher> { @held.values().sorted_by(voucher => voucher.shop) }

// Gives up the vouchers that this week used or outlasted, and then takes in those of its letters.
pub fn Wallet.end_week(edit self, week: WeekNumber, trips: [Trip], letters: [Letter]) {
  @events = []
  for shop in @held.keys() { @settle(shop, week, trips) }
  for letter in letters { @receive(letter, week) }
}

fn Wallet.settle(edit self, shop: ShopId, week: WeekNumber, trips: [Trip]) {
  is_used = has_good_visit(trips, shop)
  if not is_used and @held[shop].last_week > week { return }
  @held.swap_remove(shop)
  @events.push((shop, if is_used { :used } else { :lapsed }))
}

fn Wallet.receive(edit self, letter: Letter, week: WeekNumber) {
  offer = letter.voucher else return
  shop = letter.shop
  if @held.has(shop) { @events.push((shop, :lapsed)) }
  @held[shop] = Voucher { shop, worth_seconds: offer.worth_seconds, last_week: week + offer.weeks }
  @events.push((shop, :received))
}
