//! The ends of every range, and a large town, run without a panic or an overflow.
use site_study::map;
use stet_errands::{Behavior, Habit, Shop, ShopType, Simulation};

const WEEK: i64 = 7 * 24 * 3600;

#[test]
fn the_largest_numbers_are_handled() {
    let behavior = Behavior {
        habit_seconds: WEEK,
        whim_seconds: WEEK,
        detour_seconds: WEEK,
        good_visit_gain: 1000,
        wasted_visit_loss: 1000,
        notice_on_foot: 1000,
        talk_chance: 1000,
    };
    for seconds in [0, WEEK / 2, WEEK] {
        let mut town = map::town(1);
        town.households[0].allowance_seconds = WEEK;
        town.households[0].errands_per_year.fill(u16::MAX);
        for shop in &mut town.shops {
            shop.appeal_seconds = WEEK;
        }
        for center in &mut town.centers {
            (center.parking_seconds, center.sight_seconds) = (seconds, WEEK);
        }
        for shop_type in &mut town.shop_types {
            (shop_type.pull, shop_type.patience_weeks) = (u8::MAX, u8::MAX);
        }
        town.shop_types[0].patience_weeks = 0;

        let mut simulation = Simulation::new(&town, &behavior, u64::MAX).unwrap();
        for _ in 0..3 {
            assert_eq!(simulation.run_week().unwrap().trips > 0, seconds < WEEK);
            let trips = simulation.trips(0).unwrap();
            assert!(trips.iter().map(|trip| trip.seconds).sum::<i64>() <= WEEK);
        }
    }
}

#[test]
fn a_hundred_thousand_households_live_a_month() {
    let town = map::town(100_000);
    let mut simulation = Simulation::new(&town, &Behavior::with_defaults(), 1).unwrap();
    for _ in 0..4 {
        let week = simulation.run_week().unwrap();
        assert!(week.trips >= 100_000);
        assert_eq!(week.shops.iter().map(|shop| shop.main_visits).sum::<i64>(), week.trips);
    }
}

/// A week that's short of time is planned again for each different pull, one call deeper each time.
#[test]
fn a_busy_household_has_errands_of_every_pull() {
    let mut town = map::town(1);
    town.shop_types =
        (0..=u8::MAX).map(|pull| ShopType { visit_seconds: 60, pull, patience_weeks: 0 }).collect();
    town.shops = (0..256).map(|shop_type| Shop { shop_type, ..town.shops[0] }).collect();
    town.households[0].errands_per_year = vec![104; 256];
    town.households[0].habits = (0..256).map(|shop| Habit { shop, strength: 0 }).collect();

    let week = Simulation::new(&town, &Behavior::with_defaults(), 1).unwrap().run_week().unwrap();
    assert_eq!((week.shops[255].visits, week.shops[0].visits), (2, 0));
}
