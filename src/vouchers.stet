// A household's vouchers, from the week that each arrives until it's used or lapses.

import ./backlog { WeekNumber }
import ./mail { Letter }
import ./rules { is_customer }
import ./town { Seconds, ShopId }
import ./trips { Trip, has_good_visit }

pub data Voucher {
  shop: ShopId,
  // How much extra travel it's worth.
  worth_seconds: Seconds,
  // It lapses at the end of this week, unless it's been used.
  last_week: Int,
}

pub type VoucherEvent = received | used | lapsed

pub type Wallet {
  pub readonly held: Map<ShopId, Voucher>,
  // What happened to each shop's vouchers in the latest week.
  pub readonly events: List<(ShopId, VoucherEvent)>,
}
  claim every shop, voucher in @held { voucher.shop == shop }

pub fn Wallet.new() -> Wallet { Wallet { held: Map(), events: [] } }

// In the town's order of shops.
pub fn Wallet.list(self) -> List<Voucher> {
  claim result.size == @held.size
  claim every voucher: Voucher { result.has(voucher) == (@held.get(voucher.shop) == voucher) }

  @held.values().sorted_by(voucher => voucher.shop)
}

// It holds no voucher whose last week is over by then.
pub spec fn Wallet.is_valid_in(self, week: Int) -> Bool {
  opaque

  every _, voucher in @held { voucher.last_week >= week }
}

pub spec fn Wallet.count(self, shop: Int, event: VoucherEvent) -> Int {
  @events.count(each => each.0 == shop and each.1 == event)
}

// The shop's vouchers that were received, less those that were used, that lapsed or that are held.
spec fn Wallet.unexplained(self, shop: Int) -> Int {
  @count(shop, :received) - @count(shop, :used) - @count(shop, :lapsed) - Int(@held.has(shop))
}

// The voucher that was held for a shop, unless this week's trips used it or it was in its last
// week.
spec fn outlasting(before: Wallet, shop: ShopId, week: Int, trips: [Trip]) -> Voucher? {
  voucher = try before.held.get(shop)
  if is_customer(trips, shop) or voucher.last_week <= week { none } else { voucher }
}

// The voucher in the last of these letters that has one for this shop.
spec fn newest(letters: [Letter], shop: ShopId, week: WeekNumber) -> Voucher? {
  claim if result is some(voucher) { voucher.last_week > week }

  letter = try letters.last()
  if letter.shop == shop and letter.voucher is some(offer) {
    Voucher { shop, worth_seconds: offer.worth_seconds, last_week: week + offer.weeks }
  } else {
    newest(letters[..letters.size - 1], shop, week)
  }
}

spec fn vouchers_in(letters: [Letter], shop: ShopId) -> Int {
  letters.count(letter => letter.shop == shop and letter.voucher is not none)
}

// What a week with these trips and letters does to a household's vouchers for one shop.
pub spec fn accounts_for_vouchers(
  shop: ShopId,
  week: WeekNumber,
  trips: [Trip],
  letters: [Letter],
  before: Wallet,
  after: Wallet,
) -> Bool {
  opaque

  after.held.get(shop) == (newest(letters, shop, week) else outlasting(before, shop, week, trips))
    and after.count(shop, :received) == vouchers_in(letters, shop)
    and after.count(shop, :used) == Int(before.held.has(shop) and is_customer(trips, shop))
    and balances(shop, before, after)
}

// Those received equal those used, plus those lapsed, plus the change in those held.
pub spec fn balances(shop: Int, before: Wallet, after: Wallet) -> Bool {
  after.unexplained(shop) == -Int(before.held.has(shop))
}

// Gives up the vouchers that this week used or outlasted, and then takes in those of its letters.
pub fn Wallet.end_week(edit self, week: WeekNumber, trips: [Trip], letters: [Letter]) {
  claim @is_valid_in(week + 1)
  claim every shop: ShopId {
    accounts_for_vouchers(shop, week, trips, letters, old self, self)
  }

  @events = []
  shops = @held.keys()
  for at, next in shops {
    invariant every shop: ShopId {
      if shops[..at].has(shop) {
        accounts_for_vouchers(shop, week, trips, [], old self, self)
      } else {
        @held.get(shop) == (old @held).get(shop)
          and every event: VoucherEvent { @count(shop, event) == 0 }
      }
    }

    @settle(next, week, trips)
  }

  for at, letter in letters {
    invariant every shop: ShopId {
      accounts_for_vouchers(shop, week, trips, letters[..at], old self, self)
    }

    @receive(letter, week)
  }
}

fn Wallet.settle(edit self, shop: ShopId, week: WeekNumber, trips: [Trip]) {
  is_used = has_good_visit(trips, shop)
  if not is_used and @held[shop].last_week > week { return }
  @held.swap_remove(shop)
  @events.push((shop, if is_used { :used } else { :lapsed }))
}

fn Wallet.receive(edit self, letter: Letter, week: WeekNumber) {
  offer = letter.voucher else return
  shop = letter.shop
  if @held.has(shop) { @events.push((shop, :lapsed)) }
  @held[shop] = Voucher { shop, worth_seconds: offer.worth_seconds, last_week: week + offer.weeks }
  @events.push((shop, :received))
}
