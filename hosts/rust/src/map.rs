//! The site team's map: an invented town with three centers, and a proposal for a fourth.
use stet_errands::{Center, Commute, Habit, Household, Road, Shop, ShopType, Town};

const MINUTE: i64 = 60;

/// The streets make a square grid, with a fast road across the middle each way.
const GRID: i64 = 13;
const MIDDLE: i64 = GRID / 2;

fn junction(x: i64, y: i64) -> i64 {
    y * GRID + x
}

/// Name, minutes in the shop, pull, weeks of patience, and errands in a year.
const SHOP_TYPES: [(&str, i64, u8, u8, u16); 6] = [
    ("supermarket", 35, 9, 0, 70),
    ("hardware", 20, 7, 2, 10),
    ("barber", 30, 6, 1, 9),
    ("pharmacy", 8, 5, 1, 20),
    ("bakery", 5, 2, 1, 40),
    ("cafe", 10, 0, 0, 40),
];

/// Name, place on the grid, minutes to park, and shops by type.
const CENTERS: [(&str, (i64, i64), i64, &[usize]); 4] = [
    ("Old Town", (MIDDLE, MIDDLE), 4, &[0, 2, 3, 4, 5]),
    ("Westgate", (1, MIDDLE), 2, &[0, 1, 3, 5]),
    ("Hill Parade", (9, 10), 1, &[2, 3, 4]),
    ("Millbrook", (10, MIDDLE), 2, &[0, 1, 2, 3, 4, 5]),
];

/// The center that isn't built yet.
pub const PROPOSED: usize = 3;

const WORKPLACES: [(i64, i64); 3] = [(MIDDLE, 5), (0, 5), (12, 7)];

pub fn shop_name(shop: &Shop) -> String {
    format!("{} {}", CENTERS[shop.center].0, SHOP_TYPES[shop.shop_type].0)
}

pub fn town(household_count: usize) -> Town {
    let shops = shops();
    Town {
        roads: roads(),
        centers: Vec::from(CENTERS.map(|(_, (x, y), parking, _)| Center {
            junction: junction(x, y),
            parking_seconds: parking * MINUTE,
            sight_seconds: 0,
            notice_passing: 10,
        })),
        shop_types: Vec::from(SHOP_TYPES.map(|(_, minutes, pull, patience_weeks, _)| ShopType {
            visit_seconds: minutes * MINUTE,
            pull,
            patience_weeks,
        })),
        households: (0..household_count).map(|id| household(id, &shops)).collect(),
        shops,
    }
}

fn roads() -> Vec<Road> {
    let mut roads = Vec::new();
    for line in 0..GRID {
        let seconds = if line == MIDDLE { 40 } else { 75 };
        for at in 1..GRID {
            roads.push(Road::with_defaults(junction(at - 1, line), junction(at, line), seconds));
            roads.push(Road::with_defaults(junction(line, at - 1), junction(line, at), seconds));
        }
    }
    roads
}

fn shops() -> Vec<Shop> {
    let mut shops = Vec::new();
    for (center, (_, _, _, types)) in CENTERS.iter().enumerate() {
        shops.extend(types.iter().map(|&shop_type| Shop {
            center,
            shop_type,
            appeal_seconds: 0,
            reliability: 950,
            is_open: center != PROPOSED,
        }));
    }
    shops
}

/// Households live at every junction in turn, and three in four commute. They start out knowing
/// every open shop and preferring none, so the study gives them a year to form their habits.
fn household(id: usize, shops: &[Shop]) -> Household {
    let number = id as i64;
    Household {
        home: number % (GRID * GRID),
        commute: WORKPLACES.get(id % 4).map(|&(x, y)| Commute {
            workplace: junction(x, y),
            days: 5,
            errand_days: number % 3,
        }),
        allowance_seconds: (120 + 30 * (number % 5)) * MINUTE,
        errands_per_year: SHOP_TYPES.iter().map(|&(.., per_year)| per_year).collect(),
        habits: (0..shops.len())
            .filter(|&shop| shops[shop].is_open)
            .map(|shop| Habit { shop, strength: 0 })
            .collect(),
    }
}
