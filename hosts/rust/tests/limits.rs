//! The ends of every range, and a large town, run without a panic or an overflow.
use site_study::map;
use stet_errands::{Behavior, Habit, Mailing, Offer, Shop, ShopType, Simulation, Town};

const WEEK: i64 = 7 * 24 * 3600;

#[test]
fn the_largest_numbers_are_handled() {
    let behavior = Behavior {
        habit_seconds: WEEK,
        whim_seconds: WEEK,
        detour_seconds: WEEK,
        good_visit_gain: 1000,
        wasted_visit_loss: 1000,
        notice_on_foot: 1000,
        talk_chance: 1000,
        tries_next_door: true,
    };
    for seconds in [0, WEEK / 2, WEEK] {
        let mut town = map::town(1);
        town.households[0].allowance_seconds = WEEK;
        town.households[0].errands_per_year.fill(u16::MAX);
        for shop in &mut town.shops {
            shop.appeal_seconds = WEEK;
        }
        for center in &mut town.centers {
            (center.parking_seconds, center.sight_seconds) = (seconds, WEEK);
        }
        for shop_type in &mut town.shop_types {
            (shop_type.pull, shop_type.patience_weeks) = (u8::MAX, u8::MAX);
        }
        town.shop_types[0].patience_weeks = 0;

        let mut simulation = Simulation::new(&town, &behavior, u64::MAX).unwrap();
        for _ in 0..3 {
            assert_eq!(simulation.run_week().unwrap().trips > 0, seconds < WEEK);
            let trips = simulation.trips(0).unwrap();
            assert!(trips.iter().map(|trip| trip.seconds).sum::<i64>() <= WEEK);
        }
    }
}

#[test]
fn a_hundred_thousand_households_live_a_month() {
    let town = map::town(100_000);
    let mut simulation = Simulation::new(&town, &Behavior::with_defaults(), 1).unwrap();
    for _ in 0..4 {
        let week = simulation.run_week().unwrap();
        assert!(week.trips >= 100_000);
        assert_eq!(week.shops.iter().map(|shop| shop.main_visits).sum::<i64>(), week.trips);
    }
}

#[test]
fn the_largest_voucher_is_handled() {
    let mut town = map::town(1);
    town.households[0].allowance_seconds = WEEK;
    town.households[0].errands_per_year.fill(u16::MAX);
    for shop in &mut town.shops {
        shop.appeal_seconds = WEEK;
    }
    let mut simulation = Simulation::new(&town, &Behavior::with_defaults(), 1).unwrap();
    simulation.run_week().unwrap();
    for shop in 0..town.shops.len() {
        let voucher = Some(Offer { worth_seconds: WEEK, weeks: 1 << 56 });
        let mailing = Mailing { shop, households: vec![0; 100_000], read_chance: 1000, voucher };
        simulation.send_mailing(&mailing).unwrap();
    }
    assert!(simulation.run_week().unwrap().shops.iter().all(|shop| shop.vouchers_received == 1));
    assert!(simulation.run_week().unwrap().shops.iter().any(|shop| shop.vouchers_used == 1));
    assert_eq!(simulation.vouchers(0).unwrap().last().unwrap().last_week, (1 << 56) + 1);
}

#[test]
fn a_hundred_thousand_neighbors_have_a_launch() {
    let mut town = map::town(100_000);
    for household in &mut town.households {
        household.home = 85;
    }
    let behavior = Behavior { talk_chance: 1000, ..Behavior::with_defaults() };
    let mut simulation = Simulation::new(&town, &behavior, 1).unwrap();
    let shop = town.shops.iter().position(|shop| shop.center == map::PROPOSED).unwrap();
    let voucher = Some(Offer { worth_seconds: WEEK, weeks: 1 });
    let households = (0..100_000).step_by(2).collect();
    simulation.send_mailing(&Mailing { shop, households, read_chance: 1000, voucher }).unwrap();
    assert_eq!(simulation.run_week().unwrap().shops[shop].learned_by_mail, 50_000);

    // Every reader goes, and 95% of the visits are good. So 47.5% of the others should hear.
    simulation.open_shop(shop).unwrap();
    let opening = &simulation.run_week().unwrap().shops[shop];
    assert_eq!(opening.vouchers_used + opening.vouchers_lapsed, 50_000);
    let unaware = 50_000 - opening.learned_by_travel;
    assert!((465..490).contains(&(1000 * opening.learned_from_neighbors / unaware)), "{opening:?}");
}

/// A week that's short of time is planned again for each different pull, one call deeper each time.
#[test]
fn a_busy_household_has_errands_of_every_pull() {
    let mut town = map::town(1);
    town.shop_types =
        (0..=u8::MAX).map(|pull| ShopType { visit_seconds: 60, pull, patience_weeks: 0 }).collect();
    town.shops = (0..256).map(|shop_type| Shop { shop_type, ..town.shops[0] }).collect();
    town.households[0].errands_per_year = vec![104; 256];
    town.households[0].habits = (0..256).map(|shop| Habit { shop, strength: 0 }).collect();

    let week = Simulation::new(&town, &Behavior::with_defaults(), 1).unwrap().run_week().unwrap();
    assert_eq!((week.shops[255].visits, week.shops[0].visits), (2, 0));
}

/// Every shop has a rival next door that every household knows, and every visit is wasted.
fn town_of_empty_shelves(household_count: usize) -> Town {
    let mut town = map::town(household_count);
    town.shops.extend(town.shops.clone());
    for shop in &mut town.shops {
        shop.reliability = 0;
    }
    for household in &mut town.households {
        household.habits = (0..town.shops.len()).map(|shop| Habit { shop, strength: 0 }).collect();
    }
    town
}

/// The first week's visits with the switch off, and with it on.
fn visits_by_switch(town: &Town) -> [i64; 2] {
    [false, true].map(|tries_next_door| {
        let behavior = Behavior { tries_next_door, ..Behavior::with_defaults() };
        let week = Simulation::new(town, &behavior, 1).unwrap().run_week().unwrap();
        week.shops.iter().map(|shop| shop.visits).sum()
    })
}

#[test]
fn a_hundred_thousand_households_try_next_door() {
    let mut town = town_of_empty_shelves(100_000);
    for household in &mut town.households {
        household.allowance_seconds = WEEK;
    }
    let [off, on] = visits_by_switch(&town);
    assert!(off >= 100_000);
    assert_eq!(on, 2 * off);
}

#[test]
fn a_hundred_thousand_busy_households_make_or_miss_every_second_visit() {
    let behavior = Behavior { tries_next_door: true, ..Behavior::with_defaults() };
    let town = town_of_empty_shelves(100_000);
    let week = Simulation::new(&town, &behavior, 1).unwrap().run_week().unwrap();
    let missed: i64 = week.shops.iter().map(|shop| shop.missed_second_visits).sum();
    let [off, on] = visits_by_switch(&town);
    assert!(missed >= 10_000);
    assert_eq!(on + missed, 2 * off);
}

#[test]
fn the_most_errands_all_get_a_second_visit() {
    let mut town = town_of_empty_shelves(1);
    town.households[0].allowance_seconds = WEEK;
    town.households[0].errands_per_year.fill(u16::MAX);
    for shop_type in &mut town.shop_types {
        shop_type.visit_seconds = 0;
    }
    let [off, on] = visits_by_switch(&town);
    assert!(off >= 1000);
    assert_eq!(on, 2 * off);
}
